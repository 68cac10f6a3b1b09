// One check of one link: a walk to the page, and then to each control that its verdict needs.

import bytes { Bytes }
import siphash
import ./address { Address }
import ./evidence { Verdict }
import ./findings { Findings, Landing, WitnessPair }
import ./probes { Probes }
import ./response { Response }
import ./served { Served }
import ./walk { Walk, is_outcome_of, is_page }

pub type Check {
  walk: Walk,
  // This is none until the walk to the page has ended.
  findings: Findings? = none,
  // When the link's own address answered.
  pub readonly began_at: Moment? = none,
}

pub Check is Bytes

// The verdict of a check, and what it rests on.
pub data Conclusion { verdict: Verdict, findings: Findings }

pub fn Check.new(cited: Address) -> Check { Check { walk: Walk.new(cited) } }

// The address of the link that's being checked.
pub fn Check.cited(self) -> read Address {
  if @findings is some(found) { found.page.walk.start } else { @walk.start }
}

pub spec fn Check.found(self) -> Findings? { @findings }

// Whether `next` is what this check has found so far, and one more landing for this response.
pub spec fn Check.grows_into(self, next: Findings, response: Response, now: Moment) -> Bool {
  match @findings {
    none => next.controls.is_empty() and @lands(next.page, response, now)
    some(earlier) => next.page == earlier.page
      and next.witness == earlier.witness
      and next.own_witness == earlier.own_witness
      and next.invented_name == earlier.invented_name
      and next.controls.last() is some(landing)
      and next.controls == earlier.controls + [landing]
      and @lands(landing, response, now)
  }
}

spec fn Check.lands(self, landing: Landing, response: Response, now: Moment) -> Bool {
  landing.walk == @walk and landing.at == now and is_outcome_of(landing.outcome, response)
}

pub fn Check.next_address(self) -> read Address { @walk.address }

pub fn Check.has_reached_page(self) -> Bool { @findings is not none }

// Ends the check with no verdict. If it was served its page, that's still a success.
pub fn Check.give_up(self, edit served: Served) {
  claim every address: Address {
    if @findings is some(found) and found.show_success_at(address) {
      served.covers(address, found.page.at)
    }
  }

  claim every address: Address {
    every time: Moment {
      if (old served).covers(address, time) { served.covers(address, time) }
    }
  }

  if @findings is some(found) { found.share_success(edit served) }
}

// Where the link has led, if the check has shown that yet.
pub fn Check.reached_url(self) -> Text? { (try @findings).reached_url() }

// Where the walk that's under way began, if it's to a home page or to a link, for comparison.
pub fn Check.compared_address(self) -> Address? {
  claim if @findings is some(found)
      and (@walk.start.path == "/"
        or @walk.start == found.witness
        or @walk.start == found.own_witness
        or @walk.start == @cited()) {
    result == @walk.start
  }

  Findings { page, witness, own_witness, .. } = try @findings
  start = @walk.start
  is_link = start == witness or start == own_witness or start == page.walk.start
  if start.path == "/" or is_link { start } else { none }
}

// Takes in the response for `next_address`. Returns none if another fetch is needed.
pub fn Check.step(
  edit self,
  response: Response,
  now: Moment,
  edit probes: Probes,
  witnesses: WitnessPair = WitnessPair {},
) -> Conclusion? {
  // Findings are only added to, by the responses that were given, and no page is left out of them.
  claim match result {
    some(found) =>
      (old self).grows_into(found.findings, response, now) and found.findings.support(found.verdict)
    none => @cited() == (old self).cited()
      and ((@findings is some(next) and (old self).grows_into(next, response, now))
        or (@findings == old @findings and not is_page(response)))
  }

  if @findings is none and @walk.redirects == 0 { @began_at = now }
  outcome = try @walk.step(response)
  landing = Landing { walk: @walk, outcome, at: now }
  var findings = match @findings.take() {
    some(earlier) => Findings { ..earlier, controls: earlier.controls + [landing] }
    none => Findings {
      page: landing,
      invented_name: invented_name(@walk.start, now),
      witness: witnesses.at_page_site,
      own_witness: witnesses.at_own_site,
      began_at: @began_at,
    }
  }

  verdict = findings.verdict(probes) catch needed {
    @walk = Walk.new(needed.address)
    @findings = findings
    return none
  }

  findings.share_probes(edit probes)
  Conclusion { verdict, findings }
}

// The name tells a webmaster what the fetch was for. It only has to be new, and needn't be
// secret, so the hash has no key.
fn invented_name(cited: Address, now: Moment) -> Text {
  "link-patrol-probe-{siphash.siphash([0; 16], "{cited.fetch_url()} {now}").hex(16)}"
}
