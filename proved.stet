// Laws about a whole series of calls. This file is only here for its proofs.

import ./patrol { Fetch, Instruction, Patrol }
import ./src/address { Address }
import ./src/evidence { Evidence, Update, Verdict }
import ./src/findings { Findings, Landing }
import ./src/policy { Policy }
import ./src/questions { Ruling, Settled }
import ./src/response { Response }
import ./src/streak { are_required_days, are_separate_days }
import ./src/walk { is_outcome_of, is_page }

pub data Checked { verdict: Verdict, at: Moment }

// Some check failed at this time, and no check after it showed any sign of success.
spec fn is_unanswered_failure(history: [Checked], time: Moment) -> Bool {
  any i in 0..history.size {
    history[i].verdict is :missing
      and history[i].at == time
      and every later in i..history.size { history[later].verdict is :missing | :unknown(_) }
  }
}

// Gives a new link any history of checks. Returns the failures that the last check marks it dead
// with, if it does.
pub fn marked_dead(history: [Checked], policy: Policy) -> List<Moment>? {
  claim if result is some(times) {
    times.size >= policy.required_days
      and are_separate_days(times)
      and times[times.size - 1] - times[0] >= policy.evidence_span
      and every time in times { is_unanswered_failure(history, time) }
  }

  var evidence = Evidence.new(), marked: List<Moment>? = none
  for done, check in history {
    invariant evidence.standing is not :retired
    invariant evidence.standing is :dead
      or every time in evidence.failures.times { is_unanswered_failure(history[..done], time) }
    invariant if marked is some(times) {
      times.size >= policy.required_days
        and are_separate_days(times)
        and times[times.size - 1] - times[0] >= policy.evidence_span
        and every time in times { is_unanswered_failure(history[..done], time) }
    }

    marked = match evidence.record(check.verdict, check.at, policy) {
      some(:mark_dead(times)) => times
      else => none
    }
  }

  marked
}

spec fn is_move_to(verdict: Verdict, url: Str) -> Bool {
  verdict is :moved(destination) and destination.url == url
}

// Some check found this move at this time, and no check after it found anything else.
spec fn is_uncontradicted_move(history: [Checked], url: Str, time: Moment) -> Bool {
  any i in 0..history.size {
    is_move_to(history[i].verdict, url)
      and history[i].at == time
      and every later in i..history.size {
        is_move_to(history[later].verdict, url) or history[later].verdict is :unknown(_)
      }
  }
}

// Gives a new link any history of checks. Returns the update that the last check calls for, if any.
pub fn updated(history: [Checked], policy: Policy) -> Update? {
  claim if result is some(update) {
    are_required_days(update.seen, policy)
      and every time in update.seen { is_uncontradicted_move(history, update.new_url, time) }
  }

  var evidence = Evidence.new(), latest: Update? = none
  for done, check in history {
    invariant every url: Text {
      if evidence.standing is :dead { evidence.sightings(url).is_empty() }
    }

    invariant every url: Text {
      every time in evidence.sightings(url) { is_uncontradicted_move(history[..done], url, time) }
    }

    invariant if latest is some(update) {
      are_required_days(update.seen, policy) and every time in update.seen {
        is_uncontradicted_move(history[..done], update.new_url, time)
      }
    }

    latest = match evidence.record(check.verdict, check.at, policy) {
      some(:update(update)) => update
      else => none
    }
  }

  latest
}

// Saving and restoring keeps all the evidence and requests, and never shortens a site's rest.
pub fn restarted(patrol: Patrol, policy: Policy, now: Moment) -> Patrol {
  claim if succeeds {
    result.follows(policy) and every url: Text {
      result.has_same_evidence(patrol, url)
        and result.check_of(url) == patrol.check_of(url)
        and result.question_of(url) == patrol.question_of(url)
        and result.request_of(url) == patrol.request_of(url)
    }
  }

  claim if succeeds {
    every address: Address {
      every time: Moment {
        result.was_served(address, time) == patrol.was_served(address, time)
      }
    }
  }

  claim if succeeds {
    every site: Text {
      if patrol.rests_until(site) is some(before) {
        result.rests_until(site) is some(end) and end >= max(before, now + policy.site_gap)
      }
    }
  }

  claim if succeeds {
    result.can_free_each_site()
      and every url: Text { result.keeps_track_of(url) == patrol.has_link(url) }
  }

  Patrol.restore(patrol.save(), policy, now)
}

// What the bot said about one fetch.
pub spec data Report { address: Address, response: Response, at: Moment }

// A patrol that a bot may call in any way and restart at any time, and the history of any one link.
pub type Watched {
  patrol: Patrol,
  policy: Policy,
  url: Text,
  cited: Address,
  // Whether the bot has added the link, and not removed it since.
  is_added: Bool = false,
  // The reports of the fetches that were made for the link's checks.
  reports: ProofOnly<List<Report>> = proof_only([]),
  // Those checks, in the order that they ended.
  checks: ProofOnly<List<Findings>> = proof_only([]),
  // The checks of all the links, and those of this one's that were given up to start again.
  all_checks: ProofOnly<List<Findings>> = proof_only([]),
  // When the link's address gave a page in a fetch for comparison.
  served: ProofOnly<List<Moment>> = proof_only([]),
}
  // The link is never forgotten, and no site is left busy with nothing to report.
  claim if @is_added { @patrol.keeps_track_of(@url) } else { not @patrol.has_link(@url) }
  claim @patrol.can_free_each_site()

  // These tie what the patrol knows to the history.
  claim @patrol.follows(@policy)
  claim if @patrol.check_of(@url) is some(check) { check.cited() == @cited }
  claim if @patrol.findings_of(@url) is some(found) { was_all_reported(found, @reports) }
  claim every found in @checks {
    found.page.walk.start == @cited and was_all_reported(found, @reports)
  }
  claim every time in @patrol.failures_of(@url) { failed_for_good(@checks, time) }
  claim every new_url: Text {
    every time in @patrol.sightings_of(@url, new_url) { found_move(@checks, new_url, time) }
  }
  claim if @patrol.new_url_of(@url) is some(new_url) { still_leads_to(@checks, new_url) }
  claim if @patrol.was_seen_alive(@url) {
    any found in @checks { found.show_alive() }
  }
  claim every time in @served { @patrol.was_served(@cited, time) }
  claim every found in @all_checks {
    if found.show_success_at(@cited) { @patrol.was_served(@cited, found.page.at) }
  }

spec fn was_reported(landing: Landing, reports: [Report]) -> Bool {
  any report in reports {
    report.address == landing.walk.address
      and report.at == landing.at
      and is_outcome_of(landing.outcome, report.response)
  }
}

spec fn was_all_reported(found: Findings, reports: [Report]) -> Bool {
  was_reported(found.page, reports)
    and every control in found.controls { was_reported(control, reports) }
}

// Some check showed a failure at this time, and no check since has shown a success.
spec fn failed_for_good(checks: [Findings], time: Moment) -> Bool {
  any i in 0..checks.size {
    checks[i].show_failure()
      and checks[i].page.at == time
      and every later in i..checks.size { not checks[later].show_success() }
  }
}

spec fn found_move(checks: [Findings], new_url: Str, time: Moment) -> Bool {
  any found in checks { found.show_move_to(new_url) and found.page.at == time }
}

// Some check showed a move to this address, and no check since has ended anywhere else.
spec fn still_leads_to(checks: [Findings], new_url: Str) -> Bool {
  any i in 0..checks.size {
    checks[i].show_move_to(new_url)
      and every later in i..checks.size { not checks[later].show_other_end_than(new_url) }
  }
}

pub fn Watched.new(policy: Policy, url: Str) -> Watched? {
  Watched { patrol: Patrol.new(policy), policy, url, cited: try Address.parse(url) }
}

pub fn Watched.add(edit self, url: Str, due: Moment) -> Bool {
  is_new = @patrol.add(url, due)
  if url == @url { @is_added = true }
  is_new
}

pub fn Watched.remove(edit self, url: Str) -> Bool {
  if url == @url { @is_added = false }
  @patrol.remove(url)
}

pub fn Watched.check_now(edit self, url: Str, now: Moment) -> Bool { @patrol.check_now(url, now) }

pub fn Watched.next_fetch(edit self, now: Moment) -> Fetch? {
  // `new` sees to this. A type's claim can't say it, since parsing isn't proved never to panic.
  require Address.parse(@url) == @cited

  spec before = @patrol.findings_of(@url)
  fetch = @patrol.next_fetch(now)
  @all_checks = proof_only(
    if before is some(found) and @patrol.findings_of(@url) != before {
      @all_checks + [found]
    } else {
      @all_checks
    }
  )

  fetch
}

pub fn Watched.rule(edit self, ruling: Ruling, now: Moment) -> List<Settled> {
  // Only an address that the link's checks found, and haven't contradicted, is ever returned. A
  // check can't show a move to a home page.
  claim if succeeds {
    every done in result {
      if done.link == @url and done.new_url is some(new_url) { still_leads_to(@checks, new_url) }
    }
  }

  @patrol.rule(ruling, now)
}

pub fn Watched.restarted(self, policy: Policy, now: Moment) -> Watched {
  Watched { ..self, patrol: restarted(@patrol, policy, now), policy }
}

pub fn Watched.report(
  edit self,
  ticket: Int,
  response: Response,
  now: Moment,
) -> List<Instruction> {
  // A link is marked dead only after the required failures on separate days, and with no success
  // since the first, whether in one of its checks, in another link's or in a fetch for comparison.
  claim if succeeds {
    every given in result {
      if given.link == @url and given.decision is :mark_dead(times) {
        are_required_days(times, @policy)
          and (every time in times { failed_for_good(@checks, time) })
          and (every time in @served { time < times[0] })
          and every found in @all_checks {
            if found.show_success_at(@cited) { found.page.at < times[0] }
          }
      }
    }
  }

  // It's updated only after checks on the required days have each shown that move.
  claim if succeeds {
    every given in result {
      if given.link == @url and given.decision is :update(update) {
        are_required_days(update.seen, @policy)
          and every time in update.seen { found_move(@checks, update.new_url, time) }
      }
    }
  }

  // If it was never seen alive, it's only updated to an address that keeps its name.
  claim if succeeds and not any found in @checks { found.show_alive() } {
    every given in result {
      if given.link == @url and given.decision is :update(update) {
        any found in @checks {
          found.show_move_to(update.new_url) and found.show_name_kept()
        }
      }
    }
  }

  spec before = @patrol
  spec at = before.end_of(ticket, now)
  instructions = @patrol.report(ticket, response, now)
  prove if @patrol.ended is some(ended) and ended.link == @url {
    ended.findings.page.walk.start == @cited
  }

  prove every given in instructions {
    if given.link == @url and given.decision is :mark_dead(times) {
      not @patrol.was_served(@cited, times[0])
    }
  }

  @reports = proof_only(
    if before.link_awaiting(ticket) == @url and before.address_of(ticket) is some(address) {
      @reports + [Report { address, response, at }]
    } else {
      @reports
    }
  )

  @checks = proof_only(
    if @patrol.ended is some(ended) and ended.link == @url {
      @checks + [ended.findings]
    } else {
      @checks
    }
  )

  @served = proof_only(
    if is_page(response) and before.is_comparing(ticket, @cited) { @served + [at] } else { @served }
  )

  @all_checks = proof_only(
    if @patrol.ended is some(ended) { @all_checks + [ended.findings] } else { @all_checks }
  )

  instructions
}
