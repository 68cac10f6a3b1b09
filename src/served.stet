// Remembers when each address last gave a page, for comparison or in some link's check. That's a
// success for any link to it.

import bytes { Bytes }
import siphash
import ./address { Address }

// Each working link has an entry, so the keys are hashes. A collision could only delay a mark.
pub type Served { times: Map<u64, Moment> = Map() }

pub Served is Bytes {
  version = 2
  fn upgrade(take old: ServedV1) -> Served {
    var served = Served.new()
    for address, at in old.times { served.note(address, at) }
    served
  }
}

data ServedV1 { times: Map<Address, Moment> = Map() }

pub ServedV1 is Bytes

// Hashes all that's sent to the server, which leaves out the fragment.
fn key_of(address: Address) -> u64 {
  key = mix(mix(0, address.origin), address.path)
  if address.query is some(query) { mix(key, query) } else { key }
}

fn mix(key: u64, part: Str) -> u64 { siphash.siphash13([0; 16], key, part) }

pub fn Served.new() -> Served { Served {} }

// Whether the address is remembered to have given a page at that time or later.
pub spec fn Served.covers(self, address: Address, time: Moment) -> Bool {
  @times.get(key_of(address)) is some(last) and last >= time
}

pub fn Served.note(edit self, address: Address, at: Moment) {
  claim every other: Address {
    if other.without_fragment() == address.without_fragment() { @covers(other, at) }
  }

  claim every other: Address {
    every time: Moment {
      if (old self).covers(other, time) { @covers(other, time) }
    }
  }

  key = key_of(address)
  @times[key] = max(@times.get(key) else at, at)
}

// Whether the address gave a page at that time or later.
pub fn Served.since(self, address: Address, time: Moment) -> Bool {
  claim result == @covers(address, time)

  @times.get(key_of(address)) is some(last) and last >= time
}
