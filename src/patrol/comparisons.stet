// Handles a site's run of bad responses. It fetches comparisons in its links' turns, and sends them
// all to a person if the run lasts. src/inquiry.stet keeps the count for one site.

part of patrol

// After this many bad responses in a row, a site rests for over half an hour.
const many_strikes = 6

// What to fetch in place of the link's own page, if its site's trouble calls for a comparison.
fn Patrol.comparison_for(self, turn: Turn, now: Moment) -> Comparison? {
  inquiry = try @inquiries.get(turn.site)
  link = @waiting_link(turn.link)
  if link.is_requested() and not @is_held_up_by_requests(turn.site, inquiry) { return none }

  // If the comparison failed with few links behind this one, there'd be no turn left for a second.
  // So a few blocks are waited out, and a link that's known to work serves as its own comparison.
  // Errors aren't waited out, since they come two to a check and soon add up to a day's rest.
  has_waited = @schedule.pace(turn.site).strikes() >= many_strikes or inquiry.errors >= 2
  is_pressing = link.is_requested()
    or @schedule.has_backlog(turn.site, now)
    or (has_waited and not link.can_be_witness())
  if not inquiry.wants_turn_of(turn.link, is_pressing, link.has_reached_page()) { return none }
  if inquiry.redirected is some(comparison) { return comparison }

  latest = @witness_at(turn.site)
  witness = match inquiry.target(has_witness: latest is not none, () => @home_for(turn, inquiry)) {
    :latest_witness => latest
    :home => none
    :other_witness => @other_witness_at(turn.site, inquiry) else latest
  }

  address = witness?.address else @home_for(turn, inquiry)
  Comparison { walk: Walk.new(address), link: witness?.link }
}

// A requested link doesn't wait for a comparison, unless so many fail that the site's other links
// could be kept waiting for days, or be sent to a person with them.
fn Patrol.is_held_up_by_requests(self, site: Str, inquiry: Inquiry) -> Bool {
  inquiry.requested_strikes > 0
    and @schedule.count_requests_at(site) >= many_strikes - inquiry.requested_strikes
    and @schedule.has_links_at(site)
}

// A site has a home page for each scheme, port and "www.", and only some of them may be down. This
// is the one that has been tried the least.
fn Patrol.home_for(self, turn: Turn, inquiry: Inquiry) -> Address {
  var best = @home_of(turn.link)
  if inquiry.tries_of(best) == 0 { return best }
  for url in @links_next_at(turn.site) {
    home = @home_of(url)
    if inquiry.tries_of(home) == 0 { return home }
    if inquiry.tries_of(home) < inquiry.tries_of(best) { best = home }
  }

  best
}

fn Patrol.home_of(self, url: Str) -> Address { @waiting_link(url).next_address(url).home() }

// Takes in a response that leaves its site in trouble. Returns true if it ends a comparison, which
// has then failed.
fn Patrol.inquire(edit self, fetch: OpenFetch, response: Response) -> Bool {
  edit inquiry = @inquiries.get_or_insert(fetch.address.site, Inquiry.new())
  if fetch.compared is some(start) and start == start.home() { inquiry.note_try(start) }
  inquiry.note_turn(@links.get(fetch.link)?.is_requested() else false, response)
  if fetch.comparison is some(comparison) {
    return inquiry.record_comparison(comparison, response, fetch.link, fetch.due)
  }

  inquiry.record(fetch.link, response)
  false
}

// The site has served this fetch, so the links that were passed over get their places back.
fn Patrol.end_inquiry(edit self, fetch: OpenFetch) {
  claim every url: Text {
    @has_same_evidence(old self, url)
      and @check_of(url) == (old self).check_of(url)
      and @links.get(url)?.ticket == (old @links).get(url)?.ticket
      and @links.get(url)?.evidence == (old @links).get(url)?.evidence
      and @question_of(url) == (old self).question_of(url)
      and @request_of(url) == (old self).request_of(url)
  }

  site = fetch.address.site
  inquiry = @inquiries.swap_remove(site) else return
  for url, due in inquiry.passed_over {
    // The prover only finds this by a long search.
    invariant every other: Text {
      if (old self).keeps_track_of(other) { @keeps_track_of(other) }
    }

    edit link = @links.get(url) else continue
    if link.check is not none or link.is_requested() { continue }
    cited_site = link.next_address(url).site
    @schedule.dequeue(cited_site, url, link.due)
    link.due = due
    @schedule.enqueue(cited_site, url, due)
  }

  // The next inquiry starts with the page that settled this one.
  comparison = fetch.comparison else return
  match comparison.link {
    some(link) => @witnesses[site] = Witness { link, address: fetch.address }
    none => _ = @witnesses.swap_remove(site)
  }
}

// A site in lasting trouble is visited once a day, so with many links it would take years for each
// to be checked and to reach a person by itself.
fn Patrol.refer_links_at(edit self, site: Str, reason: Reason, now: Moment) -> List<Instruction> {
  claim every given in result { given.decision is :ask(_) }
  claim every given in result { not @is_kept_for_trouble_at(site, given.link, now) }
  claim every url: Text {
    @question_of(url) == (old self).question_of(url)
      or @question_of(url) == Asked { question: Question { reason }, at: now }
  }

  claim every url: Text {
    @has_same_evidence(old self, url)
      and @check_of(url) == (old self).check_of(url)
      and @request_of(url) == (old self).request_of(url)
  }

  pace = @schedule.pace(site)
  var instructions = List<Instruction>()
  for url in @schedule.links_waiting_at(site) {
    invariant every given in instructions { not @is_kept_for_trouble_at(site, given.link, now) }
    invariant every other: Text {
      @question_of(other) == (old self).question_of(other)
        or @question_of(other) == Asked { question: Question { reason }, at: now }
    }

    invariant every other: Text {
      @has_same_evidence(old self, other)
        and @check_of(other) == (old self).check_of(other)
        and @request_of(other) == (old self).request_of(other)
    }

    edit link = @links.get(url) else panic("a link leaves the schedule when it's removed")

    // The trouble that a person has ruled on doesn't count toward the patience for any other.
    if link.evidence.kept_for(now) is some(kept) and pace.may_still_have(kept, now, @policy) {
      continue
    }

    if not link.shares_trouble_of(site, @policy) { continue }
    if link.evidence.refer(reason, now) is some(decision) {
      link.note(decision, now)
      instructions.push(Instruction { link: url, decision })
    }
  }

  instructions
}
