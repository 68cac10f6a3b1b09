// Remembers when each address that's fetched for comparison last gave a page. That's a success for
// any link to it, however the link is spelled, though it's no part of the link's own checks.

import bytes { Bytes }
import ./address { Address }

pub type Served { times: Map<Address, Moment> = Map() }

pub Served is Bytes

pub fn Served.new() -> Served { Served {} }

pub spec fn Served.last_time(self, address: Address) -> Moment? {
  @times.get(address.without_fragment())
}

// Whether the address is remembered to have given a page at that time or later.
pub spec fn Served.covers(self, address: Address, time: Moment) -> Bool {
  @last_time(address) is some(last) and last >= time
}

pub fn Served.note(edit self, address: Address, at: Moment) {
  claim @covers(address, at)
  claim every other: Address {
    every time: Moment {
      if (old self).covers(other, time) { @covers(other, time) }
    }
  }

  page = address.without_fragment()
  @times[page] = max(@times.get(page) else at, at)
}

// Whether the address gave a page at that time or later.
pub fn Served.since(self, address: Address, time: Moment) -> Bool {
  claim result == @covers(address, time)

  @times.get(address.without_fragment()) is some(last) and last >= time
}
