// The rule for a link whose check has been sent to another site, so that it's away from its own.
// - It waits at the other site, and also has a later turn at its own. If that turn comes first, its
//   check starts again. So no other site can hold it up for long.
// - Each response that leaves it away puts that turn off, unless the other site is in trouble.
// - If the check settles nothing, the days that it spent away come off the wait for the next.
// - It only goes to a person along with the other site once it has been sent away for the patience.

part of patrol

// It begins when a check is sent to another site, and lasts through any that end in trouble there.
// At `recall_at`, a check that still waits there starts again at the link's own address.
data Detour { since: Moment, recall_at: Moment }

// Whether its check's next fetch is to another site than its own.
fn Link.is_away(self) -> Bool {
  @check is some(check) and check.next_address().site != check.cited().site
}

// Its own site and its turn there, if it's away. An older snapshot has no detours.
fn Link.recall(self, policy: Policy) -> (Text, Moment)? {
  if not @is_away() { return none }
  ((try @check).cited().site, @detour?.recall_at else (@due + policy.retry_interval))
}

// The links whose next fetch is to this site, which leaves out its own that are away.
fn Patrol.links_next_at(self, site: Str) -> List<Text> {
  @schedule.links_waiting_at(site).filter(url => @waiting_link(url).recall(@policy)?.0 != site)
}

// One of its two turns has come, so it gives up the other. If the check starts again, the link
// keeps its due time, and so its place if it's sent to the other site once more.
fn Link.take_turn_while_away(
  edit self,
  turn: Turn,
  edit schedule: Schedule,
  edit served: Served,
  policy: Policy,
) {
  @dequeue(turn.link, edit schedule, policy)
  if @next_address(turn.link).site != turn.site and @check.take() is some(check) {
    check.give_up(edit served)
  }
}

// What `update_detour` needs to know of a check, from before it takes in a response and may end.
data Leg { check_began_at: Moment, met_trouble_away: Bool }

// The leg that has just ended with a response from this site.
fn Link.leg_to(self, site: Str, schedule: Schedule, now: Moment) -> Leg {
  Leg {
    check_began_at: @check?.began_at else now,
    met_trouble_away: @is_away() and schedule.pace(site).strikes() > 0,
  }
}

// Begins, extends or ends the detour, once the link has taken in a response.
fn Link.update_detour(edit self, leg: Leg, progress: Progress, now: Moment, policy: Policy) {
  match progress {
    :goes_on => if @is_away() { @stay_away(leg, now, policy) }
    :concluded(found) if found.verdict is :alive(_) | :moved(_) | :missing => @detour = none
    :concluded(_) | :passed_over(_) => {
      @make_up_for_detour(now - leg.check_began_at, now)
      if not leg.met_trouble_away { @detour = none }
    }
  }
}

// Sets the time of its turn at its own site.
fn Link.stay_away(edit self, leg: Leg, now: Moment, policy: Policy) {
  // The other site's usual rest doesn't count, or a long gap would let no check end there.
  var recall_at = now + policy.site_gap + @longest_wait_away(policy)

  // Until the redirect is seen to outlast the patience, a site in trouble gains no time by
  // answering. After that it does, so that even the slowest check ends.
  since = @detour?.since else now
  if now < since + policy.patience {
    if leg.met_trouble_away and @detour is not none { return }
    recall_at = min(recall_at, since + policy.patience)
  }

  @detour = Box.of(Detour { since, recall_at })
}

// It's as long as the link would wait for its next check, if this one learned nothing.
fn Link.longest_wait_away(self, policy: Policy) -> Duration {
  if @evidence.standing is :unchecked | :alive { return policy.retry_interval }
  @evidence.time_to_next_check(policy)
}

// Brings the next check forward, after one that took this long and settled nothing.
fn Link.make_up_for_detour(edit self, time_taken: Duration, now: Moment) {
  if @detour is none or time_taken < day { return }
  @due = max(@due - time_taken, now + day)
}

// Another site's trouble is only the link's once its own has sent it away for the whole patience.
fn Link.shares_trouble_of(self, site: Str, policy: Policy) -> Bool {
  check = @check else return true
  check.cited().site == site
    or (@detour is some(detour)
      and check.began_at is some(began)
      and began - detour.since >= policy.patience)
}
