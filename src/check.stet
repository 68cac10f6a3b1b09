// One check of one link: a walk to the page, and then to each control that its verdict needs.

import bytes { Bytes }
import siphash
import ./address { Address }
import ./evidence { Verdict }
import ./findings { Findings, Landing }
import ./probes { Probes }
import ./response { Response }
import ./walk { Walk }

pub type Check {
  walk: Walk,
  // This is none until the walk to the page has ended.
  findings: Findings? = none,
}

pub Check is Bytes

// The verdict of a check, and what it rests on.
pub data Conclusion { verdict: Verdict, findings: Findings }

pub fn Check.new(cited: Address) -> Check { Check { walk: Walk.new(cited) } }

pub fn Check.next_address(self) -> read Address { @walk.address }

pub fn Check.has_reached_page(self) -> Bool { @findings is not none }

// Where the walk that's under way began, if it's to a home page or to another link.
pub fn Check.compared_address(self) -> Address? {
  findings = try @findings
  if @walk.start.path == "/" or @walk.start == findings.witness { @walk.start } else { none }
}

// Takes in the response for `next_address`. Returns none if another request is needed.
// `witness` is where another link last worked at that site.
pub fn Check.step(
  edit self,
  response: Response,
  now: Moment,
  edit probes: Probes,
  witness: Address? = none,
) -> Conclusion? {
  outcome = try @walk.step(response)
  landing = Landing { walk: @walk, outcome, at: now }
  var findings = match @findings.take() {
    some(earlier) => Findings { ..earlier, controls: earlier.controls + [landing] }
    none => Findings { page: landing, invented_name: invented_name(@walk.start, now), witness }
  }

  verdict = findings.verdict(probes) catch needed {
    @walk = Walk.new(needed.address)
    @findings = findings
    return none
  }

  findings.share_probe(edit probes)
  Conclusion { verdict, findings }
}

// The name tells a webmaster what the request was for. It only has to be new, and needn't be
// secret, so the hash has no key.
fn invented_name(cited: Address, now: Moment) -> Text {
  "link-patrol-probe-{siphash.siphash([0; 16], "{cited.request_url()} {now}").hex(16)}"
}
