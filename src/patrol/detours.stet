// The rule for a link whose check waits at another site than its own.

part of patrol

// It begins when a check is sent to another site, and lasts through any that end in trouble there.
// At `recall_at`, a check that still waits there starts again at the link's own address.
data Detour { since: Moment, recall_at: Moment }

// Whether its check's next fetch is to another site than its own.
fn Link.is_away(self) -> Bool {
  @check is some(check) and check.next_address().site != check.cited().site
}

// Its own site and its turn there, if it's away. An older snapshot has no detours.
fn Link.recall(self, policy: Policy) -> (Text, Moment)? {
  if not @is_away() { return none }
  ((try @check).cited().site, @detour?.recall_at else (@due + policy.retry_interval))
}

// The links whose next fetch is to this site.
fn Patrol.links_next_at(self, site: Str) -> List<Text> {
  @schedule.links_waiting_at(site).filter(url => @waiting_link(url).recall(@policy)?.0 != site)
}

// Another site's trouble is only the link's once its own has sent it away for the whole patience.
fn Link.shares_trouble_of(self, site: Str, policy: Policy) -> Bool {
  check = @check else return true
  check.cited().site == site
    or (@detour is some(detour)
      and check.began_at is some(began)
      and began - detour.since >= policy.patience)
}

// A check has settled nothing, so the days that it spent at other sites come off the wait for the
// next.
fn Link.make_up_for_detour(edit self, began_at: Moment, now: Moment) {
  if @detour is none or now - began_at < day { return }
  @due = max(@due - (now - began_at), now + day)
}

// `is_held_up` says that this response left another site in trouble, and settled nothing.
fn Link.note_detour(edit self, is_held_up: Bool, now: Moment, policy: Policy) {
  if not @is_away() {
    if @check is none and not is_held_up { @detour = none }
    return
  }

  // The other site's usual rest doesn't count, or a long gap would let no check end there.
  var recall_at = now + policy.site_gap + @evidence.time_to_retry(policy)

  // Until the redirect is seen to outlast the patience, a site in trouble gains no time by
  // answering. After that it does, so that even the slowest check ends.
  since = @detour?.since else now
  if now < since + policy.patience {
    if is_held_up and @detour is not none { return }
    recall_at = min(recall_at, since + policy.patience)
  }

  @detour = Box.of(Detour { since, recall_at })
}
