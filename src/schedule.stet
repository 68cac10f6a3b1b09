// Decides whose turn it is. Each link waits at the site that its next request goes to, and each
// site serves one request at a time, for the link that has been due the longest.

import sorted { SortedSet }
import ./pace { Pace }

pub type Schedule {
  sites: Map<Text, Site> = Map(),
  // Each site that could start a request, under its `ready_at`.
  agenda: SortedSet<(Moment, Text)> = SortedSet.new(),
}

type Site {
  pace: Pace = Pace.new(),
  // Each link that waits here, under the time when it was due.
  queue: SortedSet<(Moment, Text)> = SortedSet.new(),
  // Whether a request has been handed out and not yet reported.
  is_open: Bool = false,
}

pub data Turn { site: Text, link: Text }

// When the site can start its next request, or none if it's busy or has nothing to do.
fn Site.ready_at(self) -> Moment? {
  if @is_open { return none }
  (due, _) = try @queue.first()
  max(due, @pace.rests_until else due)
}

pub fn Schedule.new() -> Schedule { Schedule {} }

// Every change to a site goes through here, which keeps the agenda in step with it.
inline fn Schedule.change_site(edit self, name: Str, change: fn(edit Site)) {
  edit site = @sites.get_or_insert(name, Site {})
  if site.ready_at() is some(before) { _ = @agenda.remove((before, name)) }
  change(edit site)
  if site.ready_at() is some(after) { _ = @agenda.add((after, name)) }
}

pub fn Schedule.enqueue(edit self, name: Str, link: Str, due: Moment) {
  @change_site(name, (edit site) => { _ = site.queue.add((due, link)) })
}

pub fn Schedule.dequeue(edit self, name: Str, link: Str, due: Moment) {
  @change_site(name, (edit site) => { _ = site.queue.remove((due, link)) })
}

// When `start` will next have a request, unless something else changes first.
pub fn Schedule.next_start(self) -> Moment? { (try @agenda.first()).0 }

// Opens the request that has been ready for the longest, if any is ready.
pub fn Schedule.start(edit self, now: Moment) -> Turn? {
  (ready_at, name) = copy try @agenda.first()
  if ready_at > now { return none }

  (due, link) = copy @sites.get(name)?.queue.first() else panic("a site on the agenda has a queue")
  @change_site(name, (edit site) => {
    _ = site.queue.remove((due, link))
    site.is_open = true
  })

  Turn { site: name, link }
}

pub fn Schedule.pace(self, name: Str) -> Pace { @sites.get(name)?.pace else Pace.new() }

pub fn Schedule.paces(self) -> Map<Text, Pace> {
  Map.of_pairs(@sites.map((name, site) => (name, site.pace)))
}

// Closes the site's request, if it has one. The pace says how long it now rests.
pub fn Schedule.finish(edit self, name: Str, pace: Pace) {
  @change_site(name, (edit site) => {
    site.is_open = false
    site.pace = pace
  })
}

pub fn Schedule.links_waiting_at(self, name: Str) -> List<Text> {
  site = @sites.get(name) else return []
  site.queue.keys().map(((_, link)) => link)
}
