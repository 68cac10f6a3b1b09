// Sites that go in some other order than that of when they're ready. It finds the first in that
// order among those that are ready, without going through all that are resting.

import sorted { SortedMap }

// A site, the time from which it could start a fetch, and its place in the order.
pub data Entry<Place: Key + Ordered + Plain> { site: Text, time: Moment, place: Place }

pub type Lane<Place: Key + Ordered + Plain> {
  resting: SortedMap<(Moment, Place, Text), ()> = SortedMap.new(),
  // The entries whose time had come when they were last looked at.
  ready: SortedMap<(Place, Moment, Text), ()> = SortedMap.new(),
}
  claim @resting.is_valid() and @ready.is_valid()

pub fn Lane.new() -> Lane<Place> { Lane {} }

pub spec fn Lane.has(self, entry: Entry<Place>) -> Bool {
  @resting.has((entry.time, entry.place, entry.site))
    or @ready.has((entry.place, entry.time, entry.site))
}

pub fn Lane.add(edit self, entry: Entry<Place>) {
  claim every other: Entry<Place> { @has(other) == (other == entry or (old self).has(other)) }

  _ = @resting.put((entry.time, entry.place, entry.site), ())
}

pub fn Lane.remove(edit self, entry: Entry<Place>) {
  claim every other: Entry<Place> { @has(other) == (other != entry and (old self).has(other)) }

  _ = @resting.remove((entry.time, entry.place, entry.site))
  _ = @ready.remove((entry.place, entry.time, entry.site))
}

// The entry that's first in the order, of those whose time has come.
pub fn Lane.first_ready(edit self, now: Moment) -> Entry<Place>? {
  claim every entry: Entry<Place> { @has(entry) == (old self).has(entry) }
  claim if result is some(first) { @has(first) and first.time <= now }
  claim every entry: Entry<Place> {
    if @has(entry) and entry.time <= now { result is some(first) and first.place <= entry.place }
  }

  while @resting.first() is some(first) and first.key.0 <= now {
    invariant every entry: Entry<Place> { @has(entry) == (old self).has(entry) }

    (time, place, site) = copy first.key
    _ = @resting.remove((time, place, site))
    _ = @ready.put((place, time, site), ())
  }

  loop {
    invariant every entry in @resting.entries() { entry.key.0 > now }

    (place, time, site) = copy (try @ready.first()).key
    if time <= now { return Entry { site, time, place } }

    // The clock has been set back.
    _ = @ready.remove((place, time, site))
    _ = @resting.put((time, place, site), ())
  }
}
