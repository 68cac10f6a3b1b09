// Judges a link by where it led, and by where some control addresses led: home pages, to tell an
// outage from a missing page, and invented addresses, to learn how a site treats a missing page.

part findings/terms

import ./address { Address }
import ./evidence { Destination, Fingerprint, Reason, Verdict }
import ./policy { day }
import ./probes { Probes }
import ./served { Served }
import ./walk { Outcome, Walk }

// A walk that has ended.
pub data Landing { walk: Walk, outcome: Outcome, at: Moment }

// Where other links last worked. Each can stand in for its site's home page, if that's refused.
pub data WitnessPair { at_page_site: Address? = none, at_own_site: Address? = none }

pub data Findings {
  page: Landing,
  controls: List<Landing> = [],
  // A page name that no site has.
  invented_name: Text,
  // If the page is gone, its WitnessPair. These are two fields because snapshots have them so.
  witness: Address? = none,
  own_witness: Address? = none,
  // When the link's own address answered. An older snapshot doesn't say.
  began_at: Moment? = none,
}

// There's no verdict until this address has been walked, and its landing added to the controls.
pub data NeedsControl { address: Address }

pub fn Findings.verdict(self, probes: Probes) -> Verdict fails NeedsControl {
  // A failure takes a page that's gone or is the same as an invented one, on a site that's up.
  // The link's own site has to be up too, wherever it has led.
  claim if succeeds and result is :missing { @show_failure() }

  // So a page that's blocked or throttled is never a failure, and a success is never overlooked.
  claim if @page.outcome is :blocked | :throttled { succeeds and result is :unknown(_) }
  claim if succeeds and @page.outcome is :page(_) { result is not :unknown(_) }

  claim if succeeds and result is :moved(destination) {
    not @page.walk.address.looks_like_home()
      and @show_move_to(destination.url)
      and destination.keeps_name == @show_name_kept()
  }

  // Nor is a missing page, or an error page that claims success, ever said to work.
  claim if succeeds and result is :alive(_) | :moved(_) { @show_working_page(probes) }
  claim if succeeds and result is :alive(_) { @show_alive() and @show_no_section_error(probes) }

  // Nor is a link that's redirected to where "/" leads, unless it cites a home page.
  claim if succeeds and result is :alive(_) { @show_no_home_redirect() }

  match @page.outcome {
    :page(fingerprint) => @judge_page(fingerprint, probes)
    :gone => @judge_gone()
    :blocked => :unknown(:blocked)
    :throttled => :unknown(:throttled)

    // These are never failures, since an overloaded server or a firewall gives them too.
    :error | :no_answer => {
      :unknown(
        if @control(@page.walk.address.home()).outcome is :page(_) { :broken } else { :outage }
      )
    }
  }
}

fn Findings.control(self, address: Address) -> read Landing fails NeedsControl {
  from self

  @controls.first_where(control => control.walk.start == address) else fail NeedsControl { address }
}

// The control that shows whether this address's site is up. A file store refuses its home page, and
// serves the rest.
fn Findings.sign_of_life(self, address: Address, witness: Address?) -> read Landing {
  home = address.home()
  other = witness else home
  @control(if other.site == home.site and @needs_witness(address) { other } else { home })
}

// A home page that was missing a moment ago isn't simply refused, and nothing stands in for it.
fn Findings.needs_witness(self, address: Address) -> Bool {
  home = @control(address.home())
  home.outcome is :blocked and not @is_the_link(home)
}

fn Findings.judge_gone(self) -> Verdict {
  Walk { start: cited, address: reached, .. } = @page.walk

  // A site that's suspended sends every address to its host's missing page.
  if cited.site != reached.site and @doubt_from_own_site() is some(verdict) { return verdict }
  @doubt_from_sign(@sign_of_life(reached, @witness)) else :missing
}

fn Findings.doubt_from_own_site(self) -> Verdict? {
  sign = @sign_of_life(@page.walk.start, @own_witness)
  if @doubt_from_sign(sign) is some(verdict) { return verdict }
  if @began_at is some(began) and sign.at - began <= day { return none }

  // The redirect is old, so it may be from an outage that has ended since.
  again = @control(@page.walk.start)
  match again.outcome {
    :gone if @is_timely(again) => none
    :page(_) => :doubtful(:inconsistent)
    else => :unknown(:unverified)
  }
}

// The verdict on a page that's gone, unless this control shows that its site was up.
fn Findings.doubt_from_sign(self, sign: Landing) -> Verdict? {
  match sign.outcome {
    :page(_) if @is_the_link(sign) => :doubtful(:inconsistent)
    :page(_) => if @is_timely(sign) { none } else { :unknown(:unverified) }
    :blocked => :unknown(:blocked)
    :throttled => :unknown(:throttled)
    :gone | :error | :no_answer => :unknown(:outage)
  }
}

// Whether a control turned out to be another visit to the link itself.
fn Findings.is_the_link(self, control: Landing) -> Bool {
  control.began_or_ended_at(@page.walk.start) or control.began_or_ended_at(@page.walk.address)
}

// A control that's fetched much later says nothing about whether the site was up.
fn Findings.is_timely(self, control: Landing) -> Bool { 0s <= control.at - @page.at <= day }

fn Findings.judge_page(self, fingerprint: Fingerprint, probes: Probes) -> Verdict {
  Walk { start: cited, address: reached, .. } = @page.walk

  cites_home = cited.looks_like_home() and cited.query is none
  if cites_home and reached.site == cited.site { return @judge_cited_home(fingerprint, probes) }

  if @page.has_left_page() {
    if @page.came_to_home() { return :doubtful(:home_redirect) }
    if not cites_home and @control(reached.home()).matches_page(reached, fingerprint) {
      return :doubtful(:home_redirect)
    }
  }

  if @doubt_from_probe(fingerprint, probes) is some(verdict) { return verdict }
  if @doubt_from_section(fingerprint, probes) is some(reason) { return :doubtful(reason) }

  if @page.has_left_page() {
    // A site that drops a section often sends all of its pages to one place.
    beside = @control(cited.sibling(@invented_name))
    if beside.is_unanswered() { return :doubtful(:unverified) }
    if beside.matches_page(reached, fingerprint) { return :doubtful(:catch_all_redirect) }
  }

  is_downgrade = cited.is_secure() and not reached.is_secure()
  is_new = reached.fetch_url() != cited.fetch_url()
  if @page.walk.is_permanent and is_new and not is_downgrade { return @judge_move(fingerprint) }
  :alive(fingerprint)
}

// A citation of a home page is meant to lead to one, even if invented addresses do too. But only
// "/" is sure to be one, and anything else may be a page that's gone.
fn Findings.judge_cited_home(self, fingerprint: Fingerprint, probes: Probes) -> Verdict {
  if @page.walk.start.path == "/" { return :alive(fingerprint) }

  if @doubt_from_probe(fingerprint, probes) is some(verdict) {
    return match verdict {
      :doubtful(:all_alike) => :alive(fingerprint)
      :doubtful(reason) => :doubtful(reason)

      // It isn't a failure, since a site may give its English home page for any unknown address.
      else => :doubtful(:unverified)
    }
  }

  reason = @doubt_from_section(fingerprint, probes) else return :alive(fingerprint)
  home = @control(@page.walk.address.home())
  if home.outcome == :page(fingerprint) { :alive(fingerprint) } else { :doubtful(reason) }
}

// The verdict on a page, unless an invented address at the top of its site gives something else.
fn Findings.doubt_from_probe(self, fingerprint: Fingerprint, probes: Probes) -> Verdict? {
  if probes.clears(@probe_address(), fingerprint, @page.at) { return none }
  probe = @control(@probe_address())
  if probe.is_unanswered() { return :doubtful(:unverified) }
  if probe.outcome == :page(fingerprint) { @judge_error_page(fingerprint, probe) } else { none }
}

// Judges a page that's the same as the one that an invented address gave.
fn Findings.judge_error_page(self, fingerprint: Fingerprint, probe: Landing) -> Verdict {
  home = @control(@page.walk.address.home())
  :page(home_fingerprint) = home.outcome else return :doubtful(:unverified)
  if home_fingerprint == fingerprint { return :doubtful(:all_alike) }

  // A shared page that's reached by a redirect is as likely to be a sign-in wall as an error.
  if @page.has_left_page() or probe.has_left_page() { return :doubtful(:catch_all_redirect) }
  if @is_timely(home) and not @is_the_link(home) { :missing } else { :doubtful(:unverified) }
}

// A section's error page is never a failure, since some sites give a working page for any address.
// If the probe gets no answer, the rest of the section may be down, which says nothing of this
// page.
fn Findings.doubt_from_section(self, fingerprint: Fingerprint, probes: Probes) -> Reason? {
  invented = try @section_probe_address()
  if probes.clears(invented, fingerprint, @page.at) { return none }
  probe = @control(invented)
  if probe.outcome is :throttled { return :unverified }
  if probe.outcome == :page(fingerprint) { :section_error } else { none }
}

// The probe is at the top of the site, because many sites ignore the end of an address such as
// /story/123/any-title, and would give the live page itself for an invented one beside it.
fn Findings.probe_address(self) -> Address { @page.walk.address.home().sibling(@invented_name) }

fn Findings.section_probe_address(self) -> Address? {
  @page.walk.address.in_section(@invented_name)
}

// Judges a permanent redirect, which may replace the citation once it's known not to lead home.
fn Findings.judge_move(self, fingerprint: Fingerprint) -> Verdict {
  reached = @page.walk.address
  var doubt: Reason? = if @page.came_to_home() {
    :home_redirect
  } else {
    @doubt_from_home(reached, fingerprint)
      else @doubt_from_home(@page.walk.start, fingerprint)
      else @doubt_from_homes_passed(fingerprint)
  }

  // An edit needs an answer to its own probe, as the error page may have changed since a shared
  // one.
  if doubt is none and @section_probe_address() is some(invented) {
    probe = @control(invented)
    if probe.outcome == :page(fingerprint) { return :doubtful(:section_error) }
    if probe.is_unanswered() { doubt = :unverified }
  }

  if doubt is some(reason) {
    // After a change such as http to https it's still the cited page, so the citation can stay.
    return if @page.has_left_page() { :doubtful(reason) } else { :alive(fingerprint) }
  }

  keeps_name = reached.keeps_name_of(@page.walk.start)
  :moved(Destination { url: reached.citation_url(), fingerprint, keeps_name })
}

// A home page can have any address, so this compares the page with where a site's "/" leads.
fn Findings.doubt_from_home(self, on_site: Address, fingerprint: Fingerprint) -> Reason? {
  home = @control(on_site.home())
  if home.matches_page(@page.walk.address, fingerprint) { return :home_redirect }
  if home.outcome is :page(_) | :gone { none } else { :unverified }
}

fn Findings.doubt_from_homes_passed(self, fingerprint: Fingerprint) -> Reason? {
  claim if succeeds and result is none {
    every hop in @page.walk.via {
      if @page.is_other_home(hop) and @page.outcome == :page(fingerprint) {
        @is_unlike_home_of(hop)
      }
    }
  }

  for hop in @page.walk.via {
    if @page.is_other_home(hop) and @doubt_from_home(hop, fingerprint) is some(reason) {
      return reason
    }
  }

  none
}

// If the page is gone, the site that it took another link to show to be up, though none did.
pub fn Findings.site_lacking_witness(self) -> Text? {
  Walk { start: cited, address: reached, .. } = @page.walk
  if @page.outcome is not :gone { return none }
  if @lacked_witness(reached, @witness) { return reached.site }
  if @lacked_witness(cited, @own_witness) { cited.site } else { none }
}

fn Findings.lacked_witness(self, address: Address, witness: Address?) -> Bool {
  (@needs_witness(address) and @sign_of_life(address, witness).outcome is not :page(_)) catch _ {
    false
  }
}

// Where the link led, unless it was neither served a page nor sent on to another.
pub fn Findings.reached_url(self) -> Text? {
  if @page.outcome is :page(_) or @page.has_left_page() {
    @page.walk.address.citation_url()
  } else {
    none
  }
}

// Adds this check's probes to the memory, if it made any and they were answered.
pub fn Findings.share_probes(self, edit probes: Probes) {
  @share_probe(@probe_address(), edit probes)
  if @section_probe_address() is some(invented) { @share_probe(invented, edit probes) }
}

fn Findings.share_probe(self, invented: Address, edit probes: Probes) {
  probe = @control(invented) catch _ { return }
  if not probe.is_unanswered() { probes.remember(probe.walk.start, probe.outcome, probe.at) }
}

// Lets other links to this page know that it was served. The site's error page doesn't count, or
// two links to one would clear each other's failures for ever.
pub fn Findings.share_success(self, edit served: Served) {
  if @page.outcome is not :page(_) { return }
  probed = @probe_address()
  if @controls.any(probe => probe.walk.start == probed and probe.outcome == @page.outcome) {
    return
  }

  served.note(@page.walk.start, @page.at)
  served.note(@page.walk.address, @page.at)
}

// A refusal or a server error is an answer, and is how many sites treat any unknown address.
fn Landing.is_unanswered(self) -> Bool { @outcome is :throttled | :no_answer }

// Whether it was redirected by more than a change such as http to https.
fn Landing.has_left_page(self) -> Bool { not @walk.address.is_same_page(@walk.start) }

// Whether it ended at a home page, or was sent to one that led on. On the way, an address with a
// query may be a story's short link or a sign-in service, so its spelling doesn't settle it.
fn Landing.came_to_home(self) -> Bool {
  @walk.address.looks_like_home() or @walk.via.any(hop => @is_other_home(hop) and hop.query is none)
}

fn Landing.is_other_home(self, hop: Address) -> Bool {
  hop.looks_like_home() and not hop.is_same_page(@walk.start)
}

// Whether it ended at this page, going by either the path or the content.
fn Landing.matches_page(self, page: Address, fingerprint: Fingerprint) -> Bool {
  @walk.address.has_same_path(page) or @outcome == :page(fingerprint)
}

fn Landing.began_or_ended_at(self, page: Address) -> Bool {
  @walk.start.is_same_page(page) or @walk.address.is_same_page(page)
}
