// Remembers what each server lately gave for an invented address, so that a site with many links
// isn't probed once for each.

import ./address { Address }
import ./evidence { Fingerprint }
import ./policy { day }
import ./walk { Outcome }

pub type Probes { by_origin: Map<Text, Probe> = Map() }

data Probe { outcome: Outcome, at: Moment }

pub fn Probes.new() -> Probes { Probes {} }

pub fn Probes.remember(edit self, address: Address, outcome: Outcome, at: Moment) {
  @by_origin[address.origin] = Probe { outcome, at }
}

// Whether a probe in the last day shows that this page isn't its server's error page. The memory
// can only clear a page, so a failure always rests on a probe of its own.
pub fn Probes.clears(self, address: Address, fingerprint: Fingerprint, now: Moment) -> Bool {
  probe = @by_origin.get(address.origin) else return false
  0s <= now - probe.at < day and probe.outcome != :page(fingerprint)
}
