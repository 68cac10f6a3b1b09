// The terms in which the claims on a verdict are stated. They say what findings show, apart from
// the judging that they check, so don't merge them with it.

part of findings

pub spec fn Findings.show_failure(self) -> Bool {
  Walk { start: cited, address: reached, .. } = @page.walk
  (@page.outcome is :gone or @show_error_page())
    and @show_site_up(reached, @witness)
    and (cited.site == reached.site or @show_site_up(cited, @own_witness))
}

spec fn Findings.show_site_up(self, address: Address, witness: Address?) -> Bool {
  @home_worked(address) or (@page.outcome is :gone and @witness_worked_for_home(address, witness))
}

// An invented address gave the same page and the home page didn't, as it would in an outage. The
// link wasn't redirected to it, as it would be to a sign-in wall.
spec fn Findings.show_error_page(self) -> Bool {
  @page.outcome is :page(_)
    and @probe_gave_the_page()
    and @page.walk.address.is_same_page(@page.walk.start)
    and any home in @controls {
      is_home_of(home, @page.walk.address)
        and home.outcome is :page(_)
        and home.outcome != @page.outcome
    }
}

// The link led to a page, and an invented address didn't give the same one.
pub spec fn Findings.show_success(self) -> Bool {
  @page.outcome is :page(_) and not @probe_gave_the_page()
}

// That success began or ended at this address.
pub spec fn Findings.show_success_at(self, address: Address) -> Bool {
  @show_success()
    and (address.without_fragment() == @page.walk.start.without_fragment()
      or address.without_fragment() == @page.walk.address.without_fragment())
}

// The link led to a page that differs from an invented address's, or cites a home page and got it.
spec fn Findings.show_working_page(self, probes: Probes) -> Bool {
  :page(fingerprint) = @page.outcome else return false
  probes.clears(@probe_address(), fingerprint, @page.at)
    or (any probe in @controls {
      probe.walk.start == @probe_address() and probe.outcome != @page.outcome
    })
    or @show_cited_home()
}

// A probe of its section didn't give the page, unless the link cites a home page and got it.
spec fn Findings.show_no_section_error(self, probes: Probes) -> Bool {
  :page(fingerprint) = @page.outcome else return false
  invented = @section_probe_address() else return true
  probes.clears(invented, fingerprint, @page.at)
    or (any probe in @controls {
      probe.walk.start == invented
        and probe.outcome != @page.outcome
        and probe.outcome is not :throttled
    })
    or @show_cited_home()
}

// The link got its own page, or cites a home page, or "/" was fetched and didn't lead to its page.
spec fn Findings.show_no_home_redirect(self) -> Bool {
  Walk { start: cited, address: reached, .. } = @page.walk
  reached.is_same_page(cited)
    or (cited.looks_like_home() and cited.query is none)
    or any home in @controls { is_home_of(home, reached) and @is_unlike(home) }
}

spec fn Findings.show_cited_home(self) -> Bool {
  Walk { start: cited, address: reached, .. } = @page.walk
  (cited.path == "/" and cited.query is none and reached.site == cited.site)
    or (cited.looks_like_home()
      and any home in @controls { is_home_of(home, reached) and home.outcome == @page.outcome })
}

// If the page is inside a section, this check's own probe there got some other answer.
spec fn Findings.is_unlike_its_section(self) -> Bool {
  invented = @section_probe_address() else return true
  any probe in @controls {
    probe.walk.start == invented
      and probe.outcome != @page.outcome
      and probe.outcome is not :throttled | :no_answer
  }
}

// The link gave a page, and not by a lasting move to another, unless it cites a home page.
pub spec fn Findings.show_alive(self) -> Bool {
  Walk { start: cited, address: reached, is_permanent, .. } = @page.walk
  @page.outcome is :page(_)
    and (not is_permanent
      or reached.is_same_page(cited)
      or reached.fetch_url() == cited.fetch_url()
      or (cited.is_secure() and not reached.is_secure())
      or (cited.looks_like_home() and reached.site == cited.site))
}

pub spec fn Findings.show_name_kept(self) -> Bool {
  @page.walk.address.keeps_name_of(@page.walk.start)
}

// The link led by permanent redirects to a page at this address, which isn't either site's home
// page or its section's error page. It wasn't sent to a home page on the way, unless a query made
// that a page of its own.
pub spec fn Findings.show_move_to(self, url: Str) -> Bool {
  @page.outcome is :page(_)
    and url == @page.walk.address.citation_url()
    and @page.walk.is_permanent
    and (@page.walk.address.is_secure() or not @page.walk.start.is_secure())
    and @page.walk.address.path != "/"
    and @is_unlike_home_of(@page.walk.start)
    and @is_unlike_home_of(@page.walk.address)
    and @is_unlike_its_section()
    and every hop in @page.walk.via {
      if hop.path == "/" and not hop.is_same_page(@page.walk.start) {
        hop.query is not none and @is_unlike_home_of(hop)
      }
    }
}

// The link was served a page at some other address, or was redirected to another page than this.
pub spec fn Findings.show_other_end_than(self, url: Str) -> Bool {
  Walk { start: cited, address: reached, .. } = @page.walk
  (@page.outcome is :page(_) or not reached.is_same_page(cited)) and reached.citation_url() != url
}

// Whether the verdict says no more than these findings show, and overlooks no success.
pub spec fn Findings.support(self, verdict: Verdict) -> Bool {
  match verdict {
    :missing => @show_failure()
    :moved(destination) =>
      @show_move_to(destination.url) and destination.keeps_name == @show_name_kept()
    :unknown(_) => @page.outcome is not :page(_)
    :alive(_) => @show_alive()
    :doubtful(_) => true
  }
}

spec fn is_home_of(control: Landing, address: Address) -> Bool {
  start = control.walk.start
  start.origin == address.origin and start.path == "/" and start.query is none
}

spec fn Findings.probe_gave_the_page(self) -> Bool {
  any probe in @controls {
    probe.walk.start == @probe_address() and probe.outcome == @page.outcome
  }
}

spec fn Findings.home_worked(self, address: Address) -> Bool {
  any home in @controls {
    is_home_of(home, address) and home.outcome is :page(_) and 0s <= home.at - @page.at <= 24h
  }
}

// The home page was refused, it isn't the page that's gone, and the same site served the witness.
spec fn Findings.witness_worked_for_home(self, address: Address, witness: Address?) -> Bool {
  (any home in @controls { is_home_of(home, address) and home.outcome is :blocked })
    and not (address.path == "/" and address.query is none)
    and any other in @controls {
      other.walk.start == witness
        and other.walk.start.site == address.site
        and not other.walk.start.is_same_page(address)
        and other.outcome is :page(_)
        and 0s <= other.at - @page.at <= 24h
    }
}

// The site's "/" was fetched, and led neither to the page's path nor to its content.
spec fn Findings.is_unlike_home_of(self, address: Address) -> Bool {
  any home in @controls {
    is_home_of(home, address) and home.outcome is :page(_) | :gone and @is_unlike(home)
  }
}

spec fn Findings.is_unlike(self, control: Landing) -> Bool {
  (ended, reached) = (control.walk.address, @page.walk.address)
  control.outcome != @page.outcome
    and not (ended.site == reached.site and ended.path == reached.path)
}
