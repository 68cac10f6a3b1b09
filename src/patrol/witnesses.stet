// Keeps a witness for each site, which is a link that worked there at its last check. Fetching it
// shows whether the site is up when other pages, or the home page, are refused.

part of patrol

fn Patrol.witness_at(self, site: Str) -> Witness? {
  witness = try @witnesses.get(site)
  if @links.get(witness.link) is some(link) and link.can_be_witness() { witness } else { none }
}

fn Patrol.other_witness_at(self, site: Str, inquiry: Inquiry) -> Witness? {
  @as_witness(try inquiry.pick(@working_links_at(site)))
}

// If this response says that a page is gone, other links that can show that its site and the link's
// own are up.
fn Patrol.witnesses_for(self, fetch: OpenFetch, response: Response) -> WitnessPair {
  if not (response is :answer(answer) and answer.meaning() is :gone) { return WitnessPair {} }
  url = fetch.link
  WitnessPair {
    at_page_site: @witness_for(url, fetch.address.site),
    at_own_site: @witness_for(url, address_of(url).site),
  }
}

fn Patrol.witness_for(self, url: Str, site: Str) -> Address? {
  witness = try @witness_at(site)
  if witness.link == url { none } else { witness.address }
}

fn Patrol.update_witnesses(edit self, url: Str, found: Conclusion, now: Moment) {
  Walk { start, address, .. } = found.findings.page.walk
  if found.findings.site_lacking_witness() is some(site) { @change_witness(site, now) }
  if found.verdict is not :alive(_) | :moved(_) { return }

  // A retired link can't be a witness, so it mustn't take the place of one.
  if @links.get(url)?.evidence.standing == :retired { return }
  if start.site != address.site {
    @witnesses[start.site] = Witness { link: url, address: start }
  }

  @witnesses[address.site] = Witness { link: url, address }
}

// Moves on to the site's next working link. Otherwise no page there could be found missing until
// one of them was rechecked, which can take a month.
fn Patrol.change_witness(edit self, site: Str, now: Moment) {
  // A search goes through all of the site's links, so one for each missing page would be too slow.
  if @searched_at.get(site) is some(last) and now - last < day { return }
  @searched_at[site] = now
  working = @working_links_at(site)
  last_tried = working.find_where(url => url == @witnesses.get(site)?.link) else -1
  url = working.get(last_tried + 1) else working.first() else return
  @witnesses[site] = @as_witness(url)
}

fn Patrol.working_links_at(self, site: Str) -> List<Text> {
  @links_next_at(site).filter(url => @waiting_link(url).can_be_witness())
}

fn Patrol.as_witness(self, url: Str) -> Witness {
  Witness { link: url, address: @waiting_link(url).next_address(url) }
}

// A check that has reached its page may be about to find that the link no longer works.
fn Link.can_be_witness(self) -> Bool { @evidence.is_known_to_work() and not @has_reached_page() }
