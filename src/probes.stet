// Remembers what each server and section lately gave for an invented address, so that one with many
// links isn't probed once for each.

import ./address { Address }
import ./evidence { Fingerprint }
import ./policy { day }
import ./walk { Outcome }

pub type Probes { by_folder: Map<Text, Probe> = Map() }

data Probe { outcome: Outcome, at: Moment }

pub fn Probes.new() -> Probes { Probes {} }

fn folder_of(invented: Address) -> Text { "{invented.origin}{invented.path.cut_last('/').0}" }

pub fn Probes.remember(edit self, invented: Address, outcome: Outcome, at: Moment) {
  @by_folder[folder_of(invented)] = Probe { outcome, at }
}

// Whether a probe in the last day shows that this page isn't what the invented address would give.
// The memory can only clear a page, so a failure always rests on a probe of its own.
pub fn Probes.clears(self, invented: Address, fingerprint: Fingerprint, now: Moment) -> Bool {
  probe = @by_folder.get(folder_of(invented)) else return false
  0s <= now - probe.at < day and probe.outcome != :page(fingerprint)
}
