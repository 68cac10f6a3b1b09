// Saves a patrol, and restores it.

part of patrol

// A snapshot is this record's bytes, followed by their CRC-32.
data Snapshot {
  links: Map<Text, Link>,
  paces: Map<Text, Pace>,
  next_ticket: Int,
  witnesses: Map<Text, Witness> = Map(),
  inquiries: Map<Text, Inquiry> = Map(),
  served: Served = Served.new(),
  precedence: Precedence = Precedence.new(),
}

Snapshot is Bytes { is_saved = true }

// Returns the links, their evidence and the sites' rests, for the bot to store.
export fn Patrol.save(self) -> List<u8> {
  claim read_snapshot(result) is some(snapshot)
    and @matches(snapshot)
    and every site: Text { snapshot.paces.get(site)?.free_at() == @rests_until(site) }

  snapshot = Snapshot {
    links: @links,
    paces: @schedule.paces(),
    next_ticket: @next_ticket,
    witnesses: @witnesses,
    inquiries: @inquiries,
    served: @served,
    precedence: @precedence,
  }

  var saved = bytes.encode(snapshot)
  saved.put_le32(crc.crc32(0, saved))
  saved
}

// Carries on from a snapshot. The bot that saved it has to have stopped, since the fetches that it
// had open are handed out again.
export fn Patrol.restore(saved: [u8], policy: Policy, now: Moment) -> Patrol fails Problem {
  claim if succeeds {
    result.follows(policy)
      and read_snapshot(saved) is some(snapshot)
      and result.matches(snapshot)
      and every site, pace in snapshot.paces {
        result.rests_until(site) is some(end)
          and end >= max(now + policy.site_gap, pace.free_at() else now)
      }
  }

  claim if succeeds {
    result.can_free_each_site() and every url: Text {
      if result.has_link(url) { result.keeps_track_of(url) }
    }
  }

  var patrol = Patrol.new(policy)
  Snapshot { links, paces, next_ticket, witnesses, inquiries, served, precedence } =
    read_snapshot(saved) else fail :damaged_snapshot
  for url, link in links {
    invariant every earlier, queued in links {
      _rest.has(earlier) or any site: Text {
        patrol.schedule.has_waiting(site, earlier, queued.due, queued.request)
      }
    }

    cited = Address.parse(url) else fail :damaged_snapshot
    link.enqueue(url, edit patrol.schedule, policy)
    if link.request is some(number) { patrol.last_request = max(patrol.last_request, number) }
    if link.open_question() is not none {
      patrol.asked_about.get_or_insert(cited.site, Set()).add(url)
    }
  }

  for site, pace in paces {
    invariant every url, link in links {
      any name: Text {
        patrol.schedule.has_waiting(name, url, link.due, link.request)
      }
    }

    invariant every name, earlier in paces {
      _rest.has(name)
        or (patrol.rests_until(name) is some(end)
          and end >= max(now + policy.site_gap, earlier.free_at() else now))
    }

    // Any site may have been visited after the snapshot was made.
    var resumed = copy pace
    resumed.hold_until(now + policy.site_gap)
    patrol.schedule.finish(site, resumed)
  }

  patrol.links = links
  for _, edit link in patrol.links { link.ticket = none }
  patrol.next_ticket = next_ticket
  patrol.witnesses = witnesses
  patrol.inquiries = inquiries
  patrol.served = served
  patrol.precedence = precedence
  patrol
}

fn read_snapshot(saved: [u8]) -> Snapshot? {
  size = try Size.of(saved.size - 4)
  if saved.le32(size) != crc.crc32(0, saved[..size]) { return none }
  bytes.try_decode<Snapshot>(saved[..size])
}
