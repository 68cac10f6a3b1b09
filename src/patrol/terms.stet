// The terms in which the claims on a Patrol are stated.

part of patrol

// A check that has ended, and the link that it was for.
pub spec data Ended { link: Text, findings: Findings }

// The failures that could still lead to a mark.
spec fn Link.open_failures(self) -> [Moment] {
  if @evidence.standing is :dead | :retired { [] } else { @evidence.failures.times }
}

pub spec fn Patrol.failures_of(self, url: Str) -> [Moment] {
  link = @links.get(url) else return []
  link.open_failures()
}

pub spec fn Patrol.sightings_of(self, url: Str, new_url: Str) -> [Moment] {
  link = @links.get(url) else return []
  link.evidence.sightings(new_url)
}

pub spec fn Patrol.is_dead(self, url: Str) -> Bool {
  @links.get(url) is some(link) and link.evidence.standing is :dead
}

pub spec fn Patrol.was_seen_alive(self, url: Str) -> Bool {
  @links.get(url) is some(link) and link.evidence.was_seen_alive()
}

pub spec fn Patrol.check_of(self, url: Str) -> Check? { (try @links.get(url)).check?.value }

pub spec fn Patrol.has_same_evidence(self, other: Patrol, url: Str) -> Bool {
  @failures_of(url) == other.failures_of(url)
    and @is_dead(url) == other.is_dead(url)
    and @was_seen_alive(url) == other.was_seen_alive(url)
    and every new_url: Text {
      @sightings_of(url, new_url) == other.sightings_of(url, new_url)
    }
}

// Whether the response says nothing against its site.
spec fn is_harmless(response: Response) -> Bool {
  response is :abandoned
    or is_page(response)
    or (response is :answer(answer) and answer.status is 301..=303 | 307 | 308 | 404 | 410)
}

spec fn adds_at_most(times: [Moment], before: [Moment], at: Moment) -> Bool {
  times == before or times == before + [at]
}

// Only a failure adds to the failures, and a success clears them. Only a move to an address adds to
// its sightings, and a link is only taken to have been alive if a check showed that.
spec fn Link.has_taken_in(self, before: Link, found: Findings) -> Bool {
  failures = @open_failures()
  (failures.is_empty()
      or (found.show_failure() and adds_at_most(failures, before.open_failures(), found.page.at))
      or (found.page.outcome is not :page(_) and failures == before.open_failures()))
    and (not @evidence.was_seen_alive() or before.evidence.was_seen_alive() or found.show_alive())
    and every new_url: Text {
      seen = @evidence.sightings(new_url)
      seen.is_empty()
        or seen == before.evidence.sightings(new_url)
        or (found.show_move_to(new_url)
          and (seen == [found.page.at]
            or seen == before.evidence.sightings(new_url) + [found.page.at]))
    }
}

pub spec fn Patrol.has_taken_in(self, before: Patrol, url: Str, found: Findings) -> Bool {
  @links.get(url) is some(link)
    and before.links.get(url) is some(earlier)
    and link.has_taken_in(earlier, found)
}

// Whether these findings give grounds for this decision about the link.
spec fn Link.has_grounds(
  self,
  before: Link,
  decision: Decision,
  found: Findings,
  served: Served,
  policy: Policy,
) -> Bool {
  match decision {
    :mark_dead(times) => before.evidence.standing is not :retired
      and found.show_failure()
      and adds_at_most(times, before.open_failures(), found.page.at)
      and are_required_days(times, policy)
      and not served.covers(found.page.walk.start, times[0])
      and not served.covers(found.page.walk.address, times[0])
    :update(update) => before.evidence.standing is not :retired
      and found.show_move_to(update.new_url)
      and (before.evidence.was_seen_alive() or found.show_name_kept())
      and update.seen == @evidence.sightings(update.new_url)
      and are_required_days(update.seen, policy)
    :ask(_) => true
  }
}

// Whether the check that has just ended does, or it's only a question.
pub spec fn Patrol.has_grounds(self, before: Patrol, url: Str, decision: Decision) -> Bool {
  decision is :ask(_)
    or (@ended is some(ended)
      and ended.link == url
      and @links.get(url) is some(link)
      and before.links.get(url) is some(earlier)
      and link.has_grounds(earlier, decision, ended.findings, @served, @policy))
}

pub spec fn Patrol.question_of(self, url: Str) -> Asked? { (try @links.get(url)).open_question() }

// The address that an approval would return.
pub spec fn Patrol.new_url_of(self, url: Str) -> Text? { @question_of(url)?.question.new_url }

// A question only gains an address from a check that found that move, and only keeps it through a
// check that didn't end somewhere else.
pub spec fn Patrol.has_grounds_for_new_url(self, before: Patrol, url: Str) -> Bool {
  new_url = @new_url_of(url) else return true
  if @ended is some(ended) and ended.link == url {
    ended.findings.show_move_to(new_url)
      or (before.new_url_of(url) == new_url and not ended.findings.show_other_end_than(new_url))
  } else {
    before.new_url_of(url) == new_url
  }
}

// The open question, if there is one, is either from this time or the one that was open before.
spec fn is_new_or_left(open: Asked?, before: Asked?, time: Moment) -> Bool {
  asked = open else return true
  asked.at == time
    or (before is some(earlier)
      and asked.at == earlier.at
      and asked.question.reason == earlier.question.reason
      and (asked.question.new_url is none or asked.question.new_url == earlier.question.new_url))
}

// Whether a person has kept the link for trouble that may still be what's wrong at this site.
pub spec fn Patrol.is_kept_for_trouble_at(self, site: Str, url: Str, now: Moment) -> Bool {
  @links.get(url) is some(link)
    and link.evidence.kept_for(now) is some(kept)
    and @schedule.pace(site).may_still_have(kept, now, @policy)
}

// The link has an open question from before the ruling's time, of a kind that the ruling answers.
pub spec fn Patrol.is_open_to(self, ruling: Ruling, url: Str) -> Bool {
  asked = @question_of(url) else return false
  (if asked.at is some(at) { at < ruling.time })
    and (ruling.choice is not :approve or asked.question.new_url is not none)
    and match ruling.subject {
      :link(named) => url == named
      :group(name) => asked.question.reason == name.reason
    }
}

// The link's question is closed, and it stands as the ruling says.
pub spec fn Patrol.has_settled(self, before: Patrol, ruling: Ruling, done: Settled) -> Bool {
  link = @links.get(done.link) else return false
  @question_of(done.link) is none and match ruling.choice {
    :gone => link.evidence.standing is :retired and done.new_url is none
    :approve => link.evidence.standing is :moved and done.new_url == before.new_url_of(done.link)
    :keep => link.evidence.standing is :kept and done.new_url is none
  }
}

// The link is no closer to a mark or an update, and its place in the patrol is as it was.
pub spec fn Patrol.has_gained_nothing(self, before: Patrol, url: Str) -> Bool {
  (@failures_of(url).is_empty() or @failures_of(url) == before.failures_of(url))
    and (@new_url_of(url) is none or @new_url_of(url) == before.new_url_of(url))
    and @was_seen_alive(url) == before.was_seen_alive(url)
    and @check_of(url) == before.check_of(url)
    and @links.get(url)?.due == before.links.get(url)?.due
    and @request_of(url) == before.request_of(url)
    and @links.get(url)?.ticket == before.links.get(url)?.ticket
    and every new_url: Text {
      seen = @sightings_of(url, new_url)
      seen.is_empty() or seen == before.sightings_of(url, new_url)
    }
}

// The link whose own check is waiting for this fetch. A comparison that takes its turn doesn't
// count.
pub spec fn Patrol.link_awaiting(self, ticket: Int) -> Text? {
  fetch = try @open_fetches.get(ticket)
  link = try @links.get(fetch.link)
  if link.ticket == ticket and fetch.comparison is none { fetch.link } else { none }
}

pub spec fn Patrol.findings_of(self, url: Str) -> Findings? { (try @check_of(url)).found() }

// The link's check has taken in the response. It never ignores a page, and only stops by ending.
pub spec fn Patrol.has_heard(
  self,
  before: Patrol,
  url: Str,
  response: Response,
  at: Moment,
) -> Bool {
  check = before.check_of(url) else return false
  if @ended is some(ended) and ended.link == url {
    return check.grows_into(ended.findings, response, at) and @check_of(url) is none
  }

  next = @check_of(url) else return false
  next.cited() == check.cited()
    and ((next.found() is some(found) and check.grows_into(found, response, at))
      or (next.found() == check.found() and not is_page(response)))
}

// The link's check is as it was, unless it had found nothing yet and has lost its turn.
pub spec fn Patrol.has_heard_nothing(self, before: Patrol, url: Str) -> Bool {
  @ended?.link != url
    and (@check_of(url) == before.check_of(url)
      or (@check_of(url) is none and before.findings_of(url) is none))
}

pub spec fn Patrol.address_of(self, ticket: Int) -> Address? { @open_fetches.get(ticket)?.address }

// When a fetch that's reported now counts as having ended. That's never before it began.
pub spec fn Patrol.end_of(self, ticket: Int, now: Moment) -> Moment {
  max(now, @open_fetches.get(ticket)?.started_at else now)
}

// Whether this is a fetch for comparison, in a walk that began at the address or has got to it.
pub spec fn Patrol.is_comparing(self, ticket: Int, address: Address) -> Bool {
  @open_fetches.get(ticket) is some(fetch)
    and fetch.compared is some(start)
    and (address.without_fragment() == start.without_fragment()
      or address.without_fragment() == fetch.address.without_fragment())
}

pub spec fn Patrol.was_served(self, address: Address, since: Moment) -> Bool {
  @served.covers(address, since)
}

pub spec fn Patrol.remembers(self, found: Findings) -> Bool {
  every address: Address {
    if found.show_success_at(address) { @was_served(address, found.page.at) }
  }
}

pub spec fn Patrol.rests_until(self, site: Str) -> Moment? { @schedule.rests_until(site) }

pub spec fn Patrol.follows(self, policy: Policy) -> Bool { @policy == policy }

// Whether the snapshot has these links with their evidence, checks, questions and requests, and the
// pages that were served.
spec fn Patrol.matches(self, snapshot: Snapshot) -> Bool {
  @served == snapshot.served and every url: Text {
    @links.get(url)?.evidence == snapshot.links.get(url)?.evidence
      and @links.get(url)?.check == snapshot.links.get(url)?.check
      and @links.get(url)?.asked == snapshot.links.get(url)?.asked
      and @request_of(url) == snapshot.links.get(url)?.request
  }
}

pub spec fn Patrol.request_of(self, url: Str) -> RequestNumber? { @links.get(url)?.request }

// Whether the link's request is as it was, unless a check that fetched it has just ended.
spec fn Patrol.keeps_request(self, before: Patrol, url: Str) -> Bool {
  @request_of(url) == if @ended?.link == url { none } else { before.request_of(url) }
}

pub spec fn Patrol.has_link(self, url: Str) -> Bool { @links.has(url) }

// Whether the link has a fetch open, or waits at some site with its due time and any request.
pub spec fn Patrol.keeps_track_of(self, url: Str) -> Bool {
  link = @links.get(url) else return false
  match link.ticket {
    some(ticket) => @open_fetches.get(ticket)?.link == url
    none => any site: Text { @schedule.has_waiting(site, url, link.due, link.request) }
  }
}

// Whether each site that's busy has a fetch that the bot can report.
pub spec fn Patrol.can_free_each_site(self) -> Bool {
  every site: Text {
    if @schedule.is_open(site) {
      any _, fetch in @open_fetches { fetch.address.site == site }
    }
  }
}
