// Decides whose turn it is. Each link waits at the site that its next fetch goes to, and each
// site serves one fetch at a time, for the link that has been due the longest. A link that has
// been requested goes ahead of the ordinary ones, on any site, and the earliest request goes first.
// While it's giving way, its site uses its turn for an ordinary link.

import sorted { SortedMap }
import ./lane { Entry, Lane }
import ./pace { Pace }
import ./precedence { Precedence }

// Requests for a check are numbered in the order of asking.
pub type RequestNumber = Int

pub type Schedule {
  sites: Map<Text, Site> = Map(),
  // Each site that could start a fetch, under the time from which it could.
  agenda: SortedMap<(Moment, Text), ()> = SortedMap.new(),
  // Those of them where a requested link waits, in the order of their earliest requests.
  requested: Lane<RequestNumber> = Lane.new(),
  // Those of them that a restart has put off, in the order of when they'd have been ready without
  // it.
  put_off: Lane<Moment> = Lane.new(),
}
  claim @agenda.is_valid()
  claim every entry in @agenda.entries() {
    @sites.get(entry.key.1) is some(site)
      and site.listed_at == entry.key.0
      and site.is_free_at(entry.key.0)
  }
  claim every name, site in @sites {
    site.queue.is_valid()
      and site.requests.by_number.is_valid()
      and site.requests.by_due.is_valid()
      and site.listed_at == site.ready_at()
      and if site.listed_at is some(time) { @agenda.has((time, name)) }
  }
  claim every entry: Entry<RequestNumber> {
    if @requested.has(entry) { @requested_entry(entry.site) == entry }
  }
  claim every entry: Entry<Moment> {
    if @put_off.has(entry) { @put_off_entry(entry.site) == entry }
  }
  claim every name, site in @sites {
    if site.requested_entry(name) is some(entry) { @requested.has(entry) }
  }

type Site {
  pace: Pace = Pace.new(),
  // Each ordinary link that waits here, under the time when it was due.
  queue: SortedMap<(Moment, Text), ()> = SortedMap.new(),
  requests: Requests = Requests {},
  // Whether a fetch has been handed out and not yet reported.
  is_open: Bool = false,
  // Its time on the agenda.
  listed_at: Moment? = none,
}

// The requested links that wait at a site, each in two orders. They take their turns in the order
// of asking. But the site's place on the agenda goes by the one that has been due the longest,
// which may have been asked for last, and a search for that would be too slow.
type Requests {
  by_number: SortedMap<(RequestNumber, Moment, Text), ()> = SortedMap.new(),
  by_due: SortedMap<(Moment, Text), ()> = SortedMap.new(),
}

spec fn Site.is_free_at(self, time: Moment) -> Bool {
  not @is_open and time >= (@pace.free_at() else time)
}

pub data Turn { site: Text, link: Text }

fn Site.first_due(self) -> Moment? {
  ordinary = @queue.first()?.key.0
  requested = @requests.by_due.first()?.key.0 else return ordinary
  min(requested, ordinary else requested)
}

fn Site.has_ordinary_due(self, now: Moment) -> Bool {
  @queue.first() is some(first) and first.key.0 <= now
}

// When the site can start its next fetch, or none if it's busy or has nothing to do.
fn Site.ready_at(self) -> Moment? {
  if @is_open { return none }
  due = try @first_due()
  max(due, @pace.free_at() else due)
}

fn Site.requested_entry(self, name: Str) -> Entry<RequestNumber>? {
  // Most sites have no request, so this comes before the name is copied.
  number = (try @requests.by_number.first()).key.0
  Entry { site: name, time: try @listed_at, place: number }
}

fn Site.put_off_entry(self, name: Str) -> Entry<Moment>? {
  time = try @listed_at
  due = try @first_due()
  since = max(due, @pace.rests_until else due)
  if since < time { Entry { site: name, time, place: since } } else { none }
}

// The request, due time and link of the one that goes next here.
fn Site.first_in_line(self, is_giving_way: Bool) -> (RequestNumber?, Moment, Text) {
  proved require @requests.by_number.is_valid()
  claim result.0 == if is_giving_way { none } else { @requests.by_number.first()?.key.0 }
  claim if result.0 is some(request) { @requests.by_number.has((request, result.1, result.2)) }

  if not is_giving_way and @requests.by_number.first()?.key is some((request, due, link)) {
    return (request, due, link)
  }

  (due, link) = @queue.first()?.key else panic("a site on the agenda has a queue")
  (none, due, link)
}

// Notes the turn that the site is about to have. Returns true if its requests give way in it.
fn Site.note_turn(self, name: Str, now: Moment, edit precedence: Precedence) -> Bool {
  if @requests.by_number.is_empty() { return false }
  is_other_due = @has_ordinary_due(now)
  is_giving_way = is_other_due and precedence.gives_way(name, now)
  precedence.note_turn(name, is_other_due, now)
  is_giving_way
}

fn Site.add(edit self, link: Str, due: Moment, request: RequestNumber?) {
  if request is some(number) {
    _ = @requests.by_due.put((due, link), ())
    _ = @requests.by_number.put((number, due, link), ())
  } else {
    _ = @queue.put((due, link), ())
  }
}

fn Site.remove(edit self, link: Str, due: Moment, request: RequestNumber?) {
  if request is some(number) {
    _ = @requests.by_due.remove((due, link))
    _ = @requests.by_number.remove((number, due, link))
  } else {
    _ = @queue.remove((due, link))
  }
}

pub fn Schedule.new() -> Schedule { Schedule {} }

pub spec fn Schedule.is_open(self, name: Str) -> Bool {
  @sites.get(name) is some(site) and site.is_open
}

pub spec fn Schedule.rests_until(self, name: Str) -> Moment? {
  (try @sites.get(name)).pace.free_at()
}

pub spec fn Schedule.agrees_on(self, other: Schedule, name: Str) -> Bool {
  @is_open(name) == other.is_open(name) and @rests_until(name) == other.rests_until(name)
}

pub spec fn Schedule.has_waiting(
  self,
  name: Str,
  link: Str,
  due: Moment,
  request: RequestNumber?,
) -> Bool {
  @sites.get(name) is some(site) and match request {
    some(number) =>
      site.requests.by_due.has((due, link)) and site.requests.by_number.has((number, due, link))
    none => site.queue.has((due, link))
  }
}

// The turn is that of this request or an earlier one. It goes to its link, unless another is
// due at its site and it has to give way. Then it goes to the one that has been due the longest.
spec fn Schedule.serves_request_up_to(
  self,
  turn: Turn,
  request: RequestNumber,
  gives_way: Bool,
  now: Moment,
) -> Bool {
  @sites.get(turn.site) is some(site)
    and site.requests.by_number.first() is some(first)
    and first.key.0 <= request
    and if gives_way and site.queue.first() is some(other) and other.key.0 <= now {
      other.key.1 == turn.link
    } else {
      first.key.2 == turn.link
    }
}

// Whether the link still waits wherever it did before.
pub spec fn Schedule.keeps_places(self, before: Schedule, link: Str) -> Bool {
  every name: Text {
    every due: Moment {
      every request: RequestNumber? {
        if before.has_waiting(name, link, due, request) { @has_waiting(name, link, due, request) }
      }
    }
  }
}

// A link that waits is only held up by its site's open fetch or its rest.
pub proof fn waiting_link_is_offered(
  schedule: Schedule,
  name: Str,
  link: Str,
  due: Moment,
  request: RequestNumber?,
) {
  require schedule.has_waiting(name, link, due, request) and not schedule.is_open(name)
  claim schedule.next_start() is some(time)
    and time <= max(due, schedule.rests_until(name) else due)
}

spec fn Schedule.requested_entry(self, name: Str) -> Entry<RequestNumber>? {
  (try @sites.get(name)).requested_entry(name)
}

spec fn Schedule.put_off_entry(self, name: Str) -> Entry<Moment>? {
  (try @sites.get(name)).put_off_entry(name)
}

// The same goes for its place ahead of other sites' links, if it's requested.
pub proof fn requested_link_is_in_lane(
  schedule: Schedule,
  name: Str,
  link: Str,
  due: Moment,
  request: RequestNumber,
) {
  require schedule.has_waiting(name, link, due, request) and not schedule.is_open(name)
  claim schedule.requested_entry(name) is some(entry)
    and entry.place <= request
    and entry.time <= max(due, schedule.rests_until(name) else due)
}

// Every change to a site goes through here, which keeps the agenda in step with it.
inline fn Schedule.change_site(edit self, name: Str, change: fn(edit Site)) {
  edit site = @sites.get_or_insert(name, Site {})
  if site.listed_at is some(before) { _ = @agenda.remove((before, name)) }
  if site.requested_entry(name) is some(before) { @requested.remove(before) }
  if site.put_off_entry(name) is some(before) { @put_off.remove(before) }
  prove every entry in @agenda.entries() { entry.key.1 != name }
  change(edit site)
  site.listed_at = site.ready_at()
  if site.listed_at is some(after) { _ = @agenda.put((after, name), ()) }
  if site.requested_entry(name) is some(after) { @requested.add(after) }
  if site.put_off_entry(name) is some(after) { @put_off.add(after) }
}

pub fn Schedule.enqueue(
  edit self,
  name: Str,
  link: Str,
  due: Moment,
  request: RequestNumber? = none,
) {
  claim every any_site: Text { @agrees_on(old self, any_site) }
  claim @has_waiting(name, link, due, request)
  claim every any_link: Text { @keeps_places(old self, any_link) }

  @change_site(name, (edit site) => site.add(link, due, request))
}

pub fn Schedule.dequeue(
  edit self,
  name: Str,
  link: Str,
  due: Moment,
  request: RequestNumber? = none,
) {
  claim every any_site: Text { @agrees_on(old self, any_site) }
  claim every other: Text { other == link or @keeps_places(old self, other) }

  @change_site(name, (edit site) => site.remove(link, due, request))
}

// When `start` will next have a fetch, unless something else changes first.
pub fn Schedule.next_start(self) -> Moment? { (try @agenda.first()).key.0 }

// Opens a fetch, if any is ready.
pub fn Schedule.start(edit self, now: Moment, edit precedence: Precedence) -> Turn? {
  claim (result is not none) == ((old self).next_start() is some(time) and time <= now)
  claim if result is some(turn) {
    not (old self).is_open(turn.site)
      and @is_open(turn.site)
      and now >= (@rests_until(turn.site) else now)
  }

  claim every name: Text {
    @rests_until(name) == (old self).rests_until(name)
      and (result?.site == name or @is_open(name) == (old self).is_open(name))
  }

  claim every link: Text { result?.link == link or @keeps_places(old self, link) }

  // Once its site is ready, a requested link is only overtaken when it or an earlier one gives
  // way.
  claim every name: Text {
    if (old self).requested_entry(name) is some(entry) and entry.time <= now {
      result is some(turn)
        and (old self).serves_request_up_to(
          turn,
          entry.place,
          (old precedence).gives_way(turn.site, now),
          now,
        )
    }
  }

  name = try @next_site(now)
  chosen = @sites.get(name) else panic("a site that's listed is known")
  is_giving_way = chosen.note_turn(name, now, edit precedence)
  (request, due, link) = chosen.first_in_line(is_giving_way)
  @change_site(name, (edit site) => {
    site.remove(link, due, request)
    site.is_open = true
  })

  Turn { site: name, link }
}

// Of the sites that are ready, the one with the earliest request, or else the one that has been
// ready for the longest. One that a restart has put off counts from when it would have been ready.
fn Schedule.next_site(edit self, now: Moment) -> Text? {
  (ready_at, longest_ready) = copy (try @agenda.first()).key
  if ready_at > now { return none }
  if @requested.first_ready(now) is some(entry) { return entry.site }
  entry = @put_off.first_ready(now) else return longest_ready
  min((ready_at, longest_ready), (entry.place, entry.site)).1
}

pub fn Schedule.pace(self, name: Str) -> Pace { @sites.get(name)?.pace else Pace.new() }

pub fn Schedule.paces(self) -> Map<Text, Pace> {
  claim every name: Text { result.get(name)?.free_at() == @rests_until(name) }

  Map.of_pairs(@sites.map((name, site) => (name, site.pace)))
}

// Closes the site's fetch, if it has one. The pace says how long it now rests.
pub fn Schedule.finish(edit self, name: Str, pace: Pace) {
  claim not @is_open(name) and @rests_until(name) == pace.free_at()
  claim every other: Text { other == name or @agrees_on(old self, other) }
  claim every link: Text { @keeps_places(old self, link) }

  @change_site(name, (edit site) => {
    site.is_open = false
    site.pace = pace
  })
}

// Whether more than one of the links that wait at the site is due.
pub fn Schedule.has_backlog(self, name: Str, now: Moment) -> Bool {
  site = @sites.get(name) else return false
  count_due(site.queue, now, limit: 2) + count_due(site.requests.by_due, now, limit: 2) >= 2
}

// It stops at the limit, since a site can have a great many links that are due.
fn count_due(queue: SortedMap<(Moment, Text), ()>, now: Moment, limit: Size) -> Size {
  var count: Size = 0
  for entry in queue.iter() {
    if count >= limit or entry.key.0 > now { break }
    count += 1
  }

  count
}

pub fn Schedule.has_links_at(self, name: Str) -> Bool {
  @sites.get(name) is some(site) and site.first_due() is not none
}

pub fn Schedule.count_requests_at(self, name: Str) -> Int {
  @sites.get(name)?.requests.by_number.size else 0
}

pub fn Schedule.links_waiting_at(self, name: Str) -> List<Text> {
  site = @sites.get(name) else return []
  (site.queue.keys() + site.requests.by_due.keys()).sorted().map(((_, link)) => link)
}
