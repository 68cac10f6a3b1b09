// Sites that go in some other order than that of when they're ready. It finds the lowest rank among
// those that are ready, without going through all that are resting.

import sorted { SortedMap }

// A site, the time from which it could start a fetch, and its place in the order.
pub data Entry { site: Text, time: Moment, rank: Int }

pub type Lane {
  resting: SortedMap<(Moment, Int, Text), ()> = SortedMap.new(),
  // The entries whose time had come when they were last looked at.
  ready: SortedMap<(Int, Moment, Text), ()> = SortedMap.new(),
}
  claim @resting.is_valid() and @ready.is_valid()

pub fn Lane.new() -> Lane { Lane {} }

pub spec fn Lane.has(self, entry: Entry) -> Bool {
  @resting.has((entry.time, entry.rank, entry.site))
    or @ready.has((entry.rank, entry.time, entry.site))
}

pub fn Lane.add(edit self, entry: Entry) {
  claim every other: Entry { @has(other) == (other == entry or (old self).has(other)) }

  _ = @resting.put((entry.time, entry.rank, entry.site), ())
}

pub fn Lane.remove(edit self, entry: Entry) {
  claim every other: Entry { @has(other) == (other != entry and (old self).has(other)) }

  _ = @resting.remove((entry.time, entry.rank, entry.site))
  _ = @ready.remove((entry.rank, entry.time, entry.site))
}

// The entry with the lowest rank, of those whose time has come.
pub fn Lane.first_ready(edit self, now: Moment) -> Entry? {
  claim every entry: Entry { @has(entry) == (old self).has(entry) }
  claim if result is some(first) { @has(first) and first.time <= now }
  claim every entry: Entry {
    if @has(entry) and entry.time <= now { result is some(first) and first.rank <= entry.rank }
  }

  while @resting.first() is some(first) and first.key.0 <= now {
    invariant every entry: Entry { @has(entry) == (old self).has(entry) }

    (time, rank, site) = copy first.key
    _ = @resting.remove((time, rank, site))
    _ = @ready.put((rank, time, site), ())
  }

  loop {
    invariant every entry in @resting.entries() { entry.key.0 > now }

    (rank, time, site) = copy (try @ready.first()).key
    if time <= now { return Entry { site, time, rank } }

    // The clock has been set back.
    _ = @ready.remove((rank, time, site))
    _ = @resting.put((time, rank, site), ())
  }
}
