// Laws about a whole series of calls. This file is only here for its proofs.

import ./patrol { Patrol }
import ./src/address { Address }
import ./src/evidence { Evidence, Update, Verdict }
import ./src/policy { Policy }
import ./src/streak { are_required_days, are_separate_days }

pub data Checked { verdict: Verdict, at: Moment }

// Some check failed at this time, and no check after it showed any sign of success.
spec fn is_unanswered_failure(history: [Checked], time: Moment) -> Bool {
  any i in 0..history.size {
    history[i].verdict is :missing
      and history[i].at == time
      and every later in i..history.size { history[later].verdict is :missing | :unknown(_) }
  }
}

// Gives a new link any history of checks. Returns the failures that the last check marks it dead
// with, if it does.
pub fn marked_dead(history: [Checked], policy: Policy) -> List<Moment>? {
  claim if result is some(times) {
    times.size >= policy.required_days
      and are_separate_days(times)
      and times[times.size - 1] - times[0] >= policy.evidence_span
      and every time in times { is_unanswered_failure(history, time) }
  }

  var evidence = Evidence.new(), marked: List<Moment>? = none
  for done, check in history {
    invariant evidence.standing is :dead
      or every time in evidence.failures.times { is_unanswered_failure(history[..done], time) }
    invariant if marked is some(times) {
      times.size >= policy.required_days
        and are_separate_days(times)
        and times[times.size - 1] - times[0] >= policy.evidence_span
        and every time in times { is_unanswered_failure(history[..done], time) }
    }

    marked = match evidence.record(check.verdict, check.at, policy) {
      some(:mark_dead(times)) => times
      else => none
    }
  }

  marked
}

spec fn is_move_to(verdict: Verdict, url: Str) -> Bool {
  verdict is :moved(destination) and destination.url == url
}

// Some check found this move at this time, and no check after it found anything else.
spec fn is_uncontradicted_move(history: [Checked], url: Str, time: Moment) -> Bool {
  any i in 0..history.size {
    is_move_to(history[i].verdict, url)
      and history[i].at == time
      and every later in i..history.size {
        is_move_to(history[later].verdict, url) or history[later].verdict is :unknown(_)
      }
  }
}

// Gives a new link any history of checks. Returns the update that the last check calls for, if any.
pub fn updated(history: [Checked], policy: Policy) -> Update? {
  claim if result is some(update) {
    are_required_days(update.seen, policy)
      and every time in update.seen { is_uncontradicted_move(history, update.new_url, time) }
  }

  var evidence = Evidence.new(), latest: Update? = none
  for done, check in history {
    invariant every url: Text {
      if evidence.standing is :dead { evidence.sightings(url).is_empty() }
    }

    invariant every url: Text {
      every time in evidence.sightings(url) { is_uncontradicted_move(history[..done], url, time) }
    }

    invariant if latest is some(update) {
      are_required_days(update.seen, policy) and every time in update.seen {
        is_uncontradicted_move(history[..done], update.new_url, time)
      }
    }

    latest = match evidence.record(check.verdict, check.at, policy) {
      some(:update(update)) => update
      else => none
    }
  }

  latest
}

// Saving and restoring keeps all the evidence, and never shortens a site's rest.
pub fn restarted(patrol: Patrol, policy: Policy, now: Moment) -> Patrol {
  claim if succeeds {
    result.follows(policy) and every url: Text {
      result.has_same_evidence(patrol, url) and result.check_of(url) == patrol.check_of(url)
    }
  }

  claim if succeeds {
    every address: Address {
      every time: Moment {
        result.was_served(address, time) == patrol.was_served(address, time)
      }
    }
  }

  claim if succeeds {
    every site: Text {
      if patrol.rests_until(site) is some(before) {
        result.rests_until(site) is some(end) and end >= max(before, now + policy.site_gap)
      }
    }
  }

  Patrol.restore(patrol.save(), policy, now)
}
