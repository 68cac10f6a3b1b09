// What a link's checks add up to over the weeks, and when that's enough to act on.

import ./policy { Policy }
import ./streak { Streak }

// What one check found.
pub type Verdict =
  | alive
  // The page is gone from a site that's up. This is the only verdict that counts as a failure.
  | missing
  // The page claimed success, but it may not be the one that was cited.
  | doubtful(Reason)
  // Nothing was learned about the page.
  | unknown(Reason)

// Why a link couldn't be settled.
pub type Reason =
  // The site refuses the bot.
  | blocked
  // The site tells the bot to slow down.
  | throttled
  // The site's home page doesn't work either.
  | outage
  // The site is up, but the page has a server error, no answer or a redirect that leads nowhere.
  | broken
  // The link leads to a home page.
  | home_redirect
  // The link redirects to where invented addresses lead too, such as an error or sign-in page.
  | catch_all_redirect
  // The link, the home page and invented addresses all give one page, as a parked domain does.
  | all_alike
  // The page claims success, but the requests that would confirm it got no usable answer.
  | unverified

pub type Standing =
  | unchecked
  | alive
  // The last check didn't find it alive, and there's no decision yet.
  | suspect
  | dead

pub type Decision = mark_dead(List<Moment>)

pub type Evidence {
  pub readonly standing: Standing = :unchecked,
  // The failures since the last success.
  pub readonly failures: Streak = Streak.new(),
}

pub fn Evidence.new() -> Evidence { Evidence {} }

// Adds the verdict of a check. A decision is returned once, by the check that completes it.
pub fn Evidence.record(edit self, verdict: Verdict, at: Moment, policy: Policy) -> Decision? {
  match verdict {
    :alive => {
      @failures = Streak.new()
      @standing = :alive
    }
    :missing => return @record_failure(at, policy)
    :doubtful(_) => {
      // It may have been a real success, so the failures before it can't be relied on.
      @failures = Streak.new()
      @suspect()
    }
    :unknown(_) => @suspect()
  }

  none
}

fn Evidence.record_failure(edit self, at: Moment, policy: Policy) -> Decision? {
  if @standing is :dead { return none }
  @suspect()
  @failures.add(at)
  if not @failures.is_enough(policy) { return none }
  @standing = :dead
  :mark_dead(@failures.times)
}

fn Evidence.suspect(edit self) {
  if @standing is not :dead { @standing = :suspect }
}

pub fn Evidence.time_to_next_check(self, policy: Policy) -> Duration {
  if @standing is :suspect { policy.retry_interval } else { policy.recheck_interval }
}
