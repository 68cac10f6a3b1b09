// What a bot has fetched from the erratic web, and what an onlooker could conclude from that.

import url
import ../../src/evidence { Reason }
import ../../src/policy { day }
import ../../src/response { Response }
import ./erratic { error_page, links, path_of, real_page, site_of }
import ./web { code }

pub data Visit { url: Text, response: Response, at: Moment }

pub type Visits {
  by_path: Map<Text, List<Visit>> = Map(),
  times_by_site: Map<Text, List<Moment>> = Map(),
  // When each site last gave each kind of trouble.
  troubles: Map<(Text, Reason), Moment> = Map(),
}

pub fn Visits.new() -> Visits { Visits {} }

pub fn Visits.add(edit self, take visit: Visit) {
  @times_by_site.get_or_insert(site_of(visit.url), []).push(visit.at)
  if trouble_of(visit) is some(reason) { @troubles[(site_of(visit.url), reason)] = visit.at }
  @by_path.get_or_insert(path_of(visit.url), []).push(visit)
}

fn trouble_of(visit: Visit) -> Reason? {
  if [code(403), :blocked].has(visit.response) { return :blocked }
  if [code(500), :no_answer].has(visit.response) { return :outage }
  if status_of(visit.response) == 429 { :throttled } else { none }
}

pub fn Visits.last_trouble(self, site: Str, reason: Reason) -> Moment? {
  @troubles.get((site, reason))
}

pub fn Visits.last_time(self, link: Str) -> Moment? { (try @by_path.get(path_of(link))).last()?.at }

pub fn Visits.count_at(self, site: Str, since: Moment) -> Int {
  times = @times_by_site.get(site) else return 0
  times.size - times.partition_point(time => time < since)
}

// The visits to the address's path, on any host, from one time to another.
pub fn Visits.between(self, address: Str, first: Moment, last: Moment) -> List<Visit> {
  visits = @by_path.get(path_of(address)) else return []
  visits[visits.partition_point(visit => visit.at < first)..].filter(visit => visit.at <= last)
}

fn status_of(response: Response) -> Int? {
  if response is :answer(answer) { answer.status } else { none }
}

pub fn redirect_target(visit: Visit) -> Text? {
  :answer(answer) = visit.response else return none
  if answer.status is 301 | 302 { url.resolve(visit.url, answer.location) } else { none }
}

// All that the address gave in the day after `start`, with all that its redirects led to.
fn Visits.responses_for(self, address: Str, start: Moment) -> List<Response> {
  // A story can be sent to a home page, but never the reverse.
  var visits = @between(address, start, start + day)
  if path_of(address) != "/" { visits.append(@between("http://a.org/", start, start + day)) }

  var reached: List<Text> = [address], responses = List<Response>()
  for visit in visits {
    if not reached.has(visit.url) { continue }
    responses.push(visit.response)
    if redirect_target(visit) is some(target) { reached.push(target) }
  }

  responses
}

fn Visits.was_served(self, address: Str, start: Moment) -> Bool {
  @responses_for(address, start).any(response => status_of(response) == 200)
}

fn Visits.shows_site_up(self, failure: Visit) -> Bool {
  home = url.resolve(failure.url, "/") else panic("it was fetched")
  if @was_served(home, failure.at) { return true }

  is_refused = @responses_for(home, failure.at).any(given => [code(403), :blocked].has(given))
  others = links
    .filter(link => path_of(link) != path_of(failure.url))
    .flat_map(link => @between(link, failure.at, failure.at + day))
    .filter(visit => site_of(visit.url) == site_of(failure.url))
  failure.response == code(404)
    and is_refused
    and others.any(other => @was_served(other.url, failure.at))
}

// Whether the link's own site was up when it sent the link on to this failure.
fn Visits.shows_own_site_up(self, link: Str, failure: Visit) -> Bool {
  @shows_site_up(Visit { ..failure, url: link })
    and @between(link, failure.at - day, failure.at + day).any(visit => visit.url == link)
}

// Whether the link's page was missing at that time, on a site that was then shown to be up, as the
// link's own was.
pub fn Visits.shows_failure(self, link: Str, time: Moment) -> Bool {
  @between(link, time, time).any(
    visit => [code(404), error_page].has(visit.response)
      and @shows_site_up(visit)
      and (site_of(visit.url) == site_of(link) or @shows_own_site_up(link, visit))
  )
}

pub fn Visits.shows_success(self, link: Str, first: Moment, last: Moment) -> Bool {
  @between(link, first, last).any(visit => visit.response == real_page)
}

// Whether the link's last visit was redirected permanently, and then given a page at that time.
pub fn Visits.shows_move(self, link: Str, new_url: Str, time: Moment) -> Bool {
  earlier = @between(link, Moment.epoch(), time)
  start = earlier.find_last_where(visit => visit.url == link) else return false
  earlier[start..].any(visit => status_of(visit.response) == 301)
    and earlier[start..].any(
      visit => visit.url == new_url and visit.at == time and status_of(visit.response) == 200
    )
}
