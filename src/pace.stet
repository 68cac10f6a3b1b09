// How long one site is left alone after each fetch.

import bytes { Bytes }
import ./address { Address }
import ./evidence { Reason }
import ./policy { Policy, day }
import ./response { Response }

const first_backoff = 1m

// After this many bad responses in a row, the doubled backoff has reached a day.
const max_strikes = 12

pub type Pace {
  // When the rest after its last visit ends. It's none if the site has never been visited.
  pub readonly rests_until: Moment? = none,
  trouble: Trouble? = none,
  // When the rest after the last restart ends. That one doesn't cost the site its place in line.
  held_until: Moment? = none,
}

pub Pace is Bytes

// A run of bad responses with no good one among them.
data Trouble { since: Moment, strikes: Int, reason: Reason, absences: Absences = Absences {} }
  where 1 <= strikes <= max_strikes

// For each kind of trouble, when the run first had another since it last had that one, if it has.
// An older snapshot has none, so they begin with its site's next bad response.
data Absences { blocked: Moment? = none, throttled: Moment? = none, outage: Moment? = none }

fn Absences.after(self, reason: Reason, now: Moment) -> Absences {
  Absences {
    blocked: if reason is :blocked { none } else { @blocked else now },
    throttled: if reason is :throttled { none } else { @throttled else now },
    outage: if reason is :outage { none } else { @outage else now },
  }
}

pub fn Pace.new() -> Pace { Pace {} }

// Starts the site's rest, now that a fetch of `address` has ended.
pub fn Pace.record(edit self, address: Address, response: Response, now: Moment, policy: Policy) {
  claim @rests_until is some(end) and end >= now + policy.site_gap
  claim if response is :answer(answer) {
    @rests_until is some(end) and end >= now + min(answer.retry_after, policy.patience)
  }

  // A kind of trouble counts as going on from when it's given, until the patience has passed since
  // a response of another kind.
  claim if trouble_in(response) is some(given) and policy.patience > 0s {
    every time: Moment {
      @may_still_have(given, time, policy) and every kind: Reason {
        if (old self).may_still_have(kind, time, policy) and time - now < policy.patience {
          @may_still_have(kind, time, policy)
        }
      }
    }
  }

  claim trouble_in(response) is not none or @trouble is none or @trouble == old @trouble

  if trouble_in(response) is some(reason) {
    @trouble = Trouble {
      since: @trouble?.since else now,
      strikes: min(@strikes() + 1, max_strikes),
      reason,
      absences: (@trouble?.absences else Absences {}).after(reason, now),
    }
  } else if shows_health(address, response) {
    @trouble = none
  }

  // A wrong Retry-After could otherwise hide all of a site's links for years.
  asked = if response is :answer(answer) { min(answer.retry_after, policy.patience) } else { 0s }
  end = now + max(policy.site_gap, max(asked, @backoff()))
  @rests_until = max(@rests_until else end, end)
}

// Keeps the site waiting after a restart, at least until `end`.
pub fn Pace.hold_until(edit self, end: Moment) { @held_until = max(@held_until else end, end) }

// No fetch may start before this.
pub fn Pace.free_at(self) -> Moment? {
  held = @held_until else return @rests_until
  max(held, @rests_until else held)
}

// How many bad responses the site has given in a row, up to the number that matters.
pub fn Pace.strikes(self) -> Int { @trouble?.strikes else 0 }

fn Pace.backoff(self) -> Duration {
  run = @trouble else return 0s
  min(first_backoff * (1 << (run.strikes - 1)), day)
}

// Says what's wrong, if the site has given many bad responses and no good one for too long.
pub fn Pace.lasting_trouble(self, now: Moment, policy: Policy) -> Reason? {
  run = try @trouble
  if run.strikes == max_strikes and now - run.since >= policy.patience { run.reason } else { none }
}

// Whether this kind of trouble may still be what's wrong, since no other has taken its place for as
// long as the patience.
pub fn Pace.may_still_have(self, kind: Reason, now: Moment, policy: Policy) -> Bool {
  run = @trouble else return false
  absent_since = match kind {
    :blocked => run.absences.blocked
    :throttled => run.absences.throttled
    :outage => run.absences.outage
    else => return false
  }

  now - (absent_since else now) < policy.patience
}

pub fn trouble_in(response: Response) -> Reason? {
  match response {
    :answer(answer) => match answer.meaning() {
      :refused => :blocked
      :throttled => :throttled
      :error => :outage
      :success | :permanent_redirect | :temporary_redirect | :gone => none
    }
    :no_answer => :outage
    :blocked => :blocked
    :abandoned => none
  }
}

// A redirect within the site shows nothing yet. If it ended the backoff, a site that sends http to
// https and then refuses would never get a longer rest.
fn shows_health(address: Address, response: Response) -> Bool {
  :answer(answer) = response else return false
  if answer.meaning() is :success | :gone { return true }
  address.follow(answer.location) is some(target) and target.site != address.site
}
