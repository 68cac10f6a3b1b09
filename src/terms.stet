// The terms in which the claims on a Patrol are stated.

part of patrol

// A check that has ended, and the link that it was for.
pub spec data Ended { link: Text, findings: Findings }

// The failures that could still lead to a mark.
pub spec fn Patrol.failures_of(self, url: Str) -> [Moment] {
  link = @links.get(url) else return []
  if link.evidence.standing is :dead { [] } else { link.evidence.failures.times }
}

pub spec fn Patrol.sightings_of(self, url: Str, new_url: Str) -> [Moment] {
  link = @links.get(url) else return []
  link.evidence.sightings(new_url)
}

pub spec fn Patrol.is_dead(self, url: Str) -> Bool {
  @links.get(url) is some(link) and link.evidence.standing is :dead
}

pub spec fn Patrol.check_of(self, url: Str) -> Check? { (try @links.get(url)).check?.value }

pub spec fn Patrol.has_same_evidence(self, other: Patrol, url: Str) -> Bool {
  @failures_of(url) == other.failures_of(url)
    and @is_dead(url) == other.is_dead(url)
    and every new_url: Text {
      @sightings_of(url, new_url) == other.sightings_of(url, new_url)
    }
}

spec fn adds_at_most(times: [Moment], before: [Moment], at: Moment) -> Bool {
  times == before or times == before + [at]
}

// Only a failure adds to the failures, and a success clears them. Only a move to an address adds to
// its sightings.
pub spec fn Patrol.has_taken_in(self, before: Patrol, url: Str, found: Findings) -> Bool {
  failures = @failures_of(url)
  (failures.is_empty()
      or (found.show_failure() and adds_at_most(failures, before.failures_of(url), found.page.at))
      or (found.page.outcome is not :page(_) and failures == before.failures_of(url)))
    and every new_url: Text {
      seen = @sightings_of(url, new_url)
      seen.is_empty()
        or seen == before.sightings_of(url, new_url)
        or (found.show_move_to(new_url)
          and (seen == [found.page.at]
            or seen == before.sightings_of(url, new_url) + [found.page.at]))
    }
}

// Whether the check that has just ended gives grounds for this decision about the link.
pub spec fn Patrol.has_grounds(self, before: Patrol, url: Str, decision: Decision) -> Bool {
  match decision {
    :mark_dead(times) => @ended is some(ended)
      and ended.link == url
      and ended.findings.show_failure()
      and adds_at_most(times, before.failures_of(url), ended.findings.page.at)
      and are_required_days(times, @policy)
      and not @served.covers(ended.findings.page.walk.start, times[0])
      and not @served.covers(ended.findings.page.walk.address, times[0])
    :update(update) => @ended is some(ended)
      and ended.link == url
      and ended.findings.show_move_to(update.new_url)
      and update.seen == @sightings_of(url, update.new_url)
      and are_required_days(update.seen, @policy)
    :ask(_) => true
  }
}
