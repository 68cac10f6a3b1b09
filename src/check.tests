import ./evidence { Destination, Reason }
import ../tests/helpers/web { Web, code, page, redirect, respond }

// Checks a link to its end, with a pause before each fetch.
fn verdict_for(url: Str, web: Web, pause: Duration = 10s, witness: Address? = none) -> Verdict {
  var check = Check.new(Address.parse(url) else panic("not an address")), now = Moment.epoch()
  var probes = Probes.new()
  witnesses = WitnessPair { at_page_site: witness, at_own_site: witness }
  loop {
    now += pause
    response = respond(web, check.next_address().fetch_url())
    if check.step(response, now, edit probes, witnesses) is some(conclusion) {
      return conclusion.verdict
    }
  }
}

const link = "https://a.org/news/x"
const home = "https://a.org/"
const anything = "https://a.org/*"

test "a page that differs from an invented one is alive" {
  invented = each(code(404), code(403), code(500), page(9), redirect(302, "/"))
  expect verdict_for(link, [(link, page(1)), (home, page(2)), (anything, invented)]) == :alive(1)
}

test "a page isn't trusted if the probe gets no answer" {
  invented = each(code(429), :no_answer)
  expect verdict_for(link, [(link, page(1)), (anything, invented)]) == :doubtful(:unverified)
}

test "a page is missing if it's gone and the home page works" {
  expect verdict_for(link, [(link, code(each(404, 410))), (home, page(2))]) == :missing
}

test "if the home page is refused, a link that last worked shows whether the site is up" {
  other = "https://a.org/news/y"
  witness = Address.parse(other)
  web: Web = [(home, code(403)), (other, page(1))]
  expect verdict_for(link, web, witness: witness) == :missing
  expect verdict_for(link, web, 13h, witness) == :unknown(:unverified)

  bad = each(code(403), code(404), code(429), code(500), :no_answer)
  expect verdict_for(link, [(home, code(403)), (other, bad)], witness: witness) is :unknown(_)
  expect verdict_for(link, [(home, code(500)), (other, page(1))], witness: witness)
    == :unknown(:outage)
}

test "a page that's gone along with the home page is an outage" {
  down = each(code(404), code(500), code(503), :no_answer)
  expect verdict_for(link, [(link, each(code(404), down)), (home, down)]) == :unknown(:outage)
}

test "a home page that's fetched over a day later doesn't show that the site was up" {
  expect verdict_for(link, [(home, page(2))], pause: 25h) == :unknown(:unverified)
}

test "after a redirect, the site where the page is gone has to be up" {
  web: Web = [(link, redirect(302, "https://b.org/y")), (home, page(2))]
  expect verdict_for(link, web) == :unknown(:outage)
  expect verdict_for(link, web + [("https://b.org/", page(3))]) == :missing
}

test "so does the link's own, by the same rules as for a 404 that it gives itself" {
  home_page = each(page(2), code(403), code(404), code(429), code(500), :no_answer)
  other = "https://a.org/news/y"
  witness = each(Address.parse(other), none)
  own: Web = [(home, home_page), (other, each(page(1), code(403), code(404)))]
  web = own + [(link, redirect(302, "https://b.org/y")), ("https://b.org/", page(3))]
  expect verdict_for(link, web, witness: witness) == verdict_for(link, own, witness: witness)
}

test "a cited home page that fails once and then works isn't missing" {
  var check = Check.new(Address.parse(home) else panic("it's valid")), probes = Probes.new()
  expect check.step(code(404), Moment.epoch(), edit probes) is none
  expect check.step(page(2), Moment.epoch(), edit probes)?.verdict == :doubtful(:inconsistent)
}

test "nor is a link that redirects to a home page which fails once and then leads on" {
  var check = Check.new(Address.parse(link) else panic("it's valid")), probes = Probes.new()
  for response in [redirect(301, "/"), code(404), redirect(302, "https://b.org/")] {
    expect check.step(response, Moment.epoch(), edit probes) is none
  }

  expect check.step(page(2), Moment.epoch(), edit probes)?.verdict == :doubtful(:inconsistent)
}

test "nor is either of them if the home page fails once and is then refused" {
  (url, hops) = each<(Str, List<Response>)>((home, []), (link, [redirect(301, "/")]))
  witnesses = WitnessPair { at_page_site: Address.parse("https://a.org/news/y") }
  var check = Check.new(Address.parse(url) else panic("it's valid")), probes = Probes.new()
  for response in hops + [code(404)] {
    expect check.step(response, Moment.epoch(), edit probes, witnesses) is none
  }

  expect check.step(code(403), Moment.epoch(), edit probes)?.verdict == :unknown(:blocked)
}

test "being blocked or throttled, at the page or the home page, says nothing about the link" {
  (response, reason) = each(
    (code(403), Reason.blocked),
    (Response.blocked, Reason.blocked),
    (code(429), Reason.throttled),
  )

  expect verdict_for(link, [(link, response), (home, page(2))]) == :unknown(reason)
  expect verdict_for(link, [(link, code(404)), (home, response)]) == :unknown(reason)
}

test "an error on a site that's up isn't a failure" {
  response = each(code(500), :no_answer, redirect(302, link))
  expect verdict_for(link, [(link, response), (home, page(2))]) == :unknown(:broken)
}

test "an error page that claims success is missing" {
  expect verdict_for(link, [(home, page(2)), (anything, page(9))]) == :missing
}

test "a site that gives one page for everything isn't judged, apart from its home page" {
  expect verdict_for(link, [(anything, page(9))]) == :doubtful(:all_alike)
  expect verdict_for(link, [(home, code(503)), (anything, page(9))]) == :doubtful(:unverified)
  expect verdict_for(home, [(anything, page(9))]) == :alive(9)
}

test "a sign-in wall isn't an error page" {
  web: Web = [
    (home, page(2)),
    ("https://a.org/login", page(9)),
    (anything, redirect(302, "/login")),
  ]
  expect verdict_for(each(link, "https://a.org/login"), web) == :doubtful(:catch_all_redirect)
}

test "a site that ignores the end of an address isn't taken for an error page" {
  folder = home + each("news/123/", "123/")
  expect verdict_for("{folder}x", [(home, page(2)), ("{folder}*", page(1))]) == :alive(1)

  // Directly in a section it can't be told from one, but it's no failure.
  expect verdict_for(link, [(home, page(2)), ("{home}news/*", page(1))])
    == :doubtful(:section_error)
}

fn moved_to(url: Str, keeps_name: Bool = true) -> Verdict {
  :moved(Destination { url, fingerprint: 1, keeps_name })
}

// A web in which the link redirects to a page whose fingerprint is 1.
fn redirected(status: Int, target: Str) -> Web {
  [(link, redirect(status, target)), (target, page(1))]
}

test "a permanent redirect is a move, and keeps the citation's fragment" {
  target = each("https://a.org/archive/x", "https://b.org/x?id=1")
  web = redirected(each(301, 308), target) + [(home, page(2))]
  expect verdict_for("{link}#part", web) == moved_to("{target}#part")
}

test "a change from http to https is a move, but not the reverse" {
  plain = "http://a.org/news/x"
  expect verdict_for(plain, [(plain, redirect(301, link)), (link, page(1))]) == moved_to(link)
  expect verdict_for(link, redirected(301, plain)) == :alive(1)
}

test "a temporary redirect leaves the link alive" {
  expect verdict_for(link, redirected(each(302, 303, 307), "https://b.org/x")) == :alive(1)
}

test "a redirect to a home page isn't a move, however that's spelled" {
  target = each(home, "https://www.a.org/en/index.html", "https://a.org/?from=x", "https://b.org/")
  expect verdict_for(link, redirected(each(301, 302), target)) == :doubtful(:home_redirect)
}

test "a redirect to where either site's home page leads isn't a move" {
  target = "https://b.org/portal/view.do"
  home_page = each(redirect(302, "{target}?session=1"), page(1))
  web = redirected(301, target) + [(each(home, "https://b.org/"), home_page)]
  expect verdict_for(link, web) == :doubtful(:home_redirect)
}

test "nor is it alive if it's temporary or insecure, even if invented addresses lead there too" {
  (status, top) = each((302, home), (307, "https://b.org/"), (301, "http://a.org/"))
  target = "{top}portal/view.do"
  home_page = each(redirect(302, "{target}?session=1"), page(1))
  invented = each(code(404), redirect(302, target))
  web = redirected(status, target) + [(top, home_page), ("*", invented)]
  expect verdict_for(link, web) == :doubtful(:home_redirect)
}

test "a link that only looks like a home page doesn't cite one if it has a query" {
  (cited, target) = ("{home}?p=1", "{home}portal/front")
  web: Web = [(cited, redirect(302, target)), (home, redirect(302, target)), (target, page(1))]
  expect verdict_for(cited, web) == :doubtful(:home_redirect)
}

test "a move isn't trusted while a home page can't be seen" {
  home_page = each(code(403), code(429), code(500), :no_answer)
  web = redirected(301, "https://b.org/x") + [(each(home, "https://b.org/"), home_page)]
  expect verdict_for(link, web) == :doubtful(:unverified)
}

test "a cited home page is never replaced" {
  web: Web = [
    ("http://a.org/", redirect(301, home)),
    ("http://a.org/?p=1", redirect(301, "{home}?p=1")),
  ]
  pages: Web = [(home, page(2)), ("{home}?p=1", page(1))]
  expect verdict_for("http://a.org/", web + pages) == :alive(2)
  expect verdict_for("http://a.org/?p=1", web + pages) == :alive(1)
  expect verdict_for("http://old.org/", pages + [("http://old.org/", redirect(301, home))])
    == :doubtful(:home_redirect)
}

test "a redirect that takes a whole section to one page isn't a move" {
  web: Web = [("https://a.org/news/*", redirect(301, "/latest")), ("{home}latest", page(1))]
  expect verdict_for(link, web) == :doubtful(:catch_all_redirect)
}

test "a redirect to another site's error page isn't a move" {
  web = redirected(301, "https://b.org/x")
    + [("https://b.org/", page(2)), ("https://b.org/*", page(1))]
  expect verdict_for(link, web) == :doubtful(:catch_all_redirect)
}

test "a move isn't trusted if the address beside the link gets no answer" {
  web = redirected(301, "https://b.org/x") + [("https://a.org/news/*", each(code(429), :no_answer))]
  expect verdict_for(link, web) == :doubtful(:unverified)
}

test "one temporary redirect anywhere on the way leaves the link alive" {
  (first, second) = each((302, 301), (301, 302))
  web: Web = [
    (link, redirect(first, "https://b.org/x")),
    ("https://b.org/x", redirect(second, "/y")),
    ("https://b.org/y", page(1)),
  ]

  expect verdict_for(link, web) == :alive(1)
}

test "a home page may be several redirects away" {
  web: Web = [
    (home, redirect(301, "/en")),
    ("{home}en", redirect(301, "/en/")),
    ("{home}en/", page(2)),
  ]

  expect verdict_for(link, web) == :missing
}

test "an error page isn't missing if the home page then leads to it, and it works" {
  var check = Check.new(Address.parse(link) else panic("it's valid")), probes = Probes.new()
  for response in [page(9), page(9), redirect(302, link)] {
    expect check.step(response, Moment.epoch(), edit probes) is none
  }

  expect check.step(page(2), Moment.epoch(), edit probes)?.verdict == :doubtful(:unverified)
}

test "a link that's sent to a home page isn't alive or moved because that page leads on" {
  (passed, front) = each(
    ("https://www.a.org/", "https://b.org/brands/a"),
    ("https://c.org/", "https://b.org/brands/c"),
    ("{home}index.php", "{home}portal/front"),
  )

  web: Web = [
    (link, redirect(each(301, 302), passed)),
    (passed, redirect(301, front)),
    (front, page(1)),
  ]

  expect verdict_for(link, web) == :doubtful(:home_redirect)
}

test "a home page with a query is compared with the one without, since it may name a story" {
  (passed, target) = ("https://c.org/?q=1", "https://b.org/y")
  web: Web = [(link, redirect(301, passed)), (passed, redirect(301, target)), (target, page(1))]
  expect verdict_for(link, web + [("https://c.org/", page(2))])
    == moved_to(target, keeps_name: false)
  expect verdict_for(link, web + [("https://c.org/", redirect(301, target))])
    == :doubtful(:home_redirect)
}

test "an error page isn't alive because its address is spelled like a home page" {
  cited = home + each("main.pdf", "de/", "ab/cd", "index.html")
  web: Web = [(home, page(2)), ("{home}oops", page(9))]
  expect verdict_for(cited, web + [(anything, page(9))]) == :doubtful(:unverified)
  expect verdict_for(cited, web + [(anything, redirect(302, "/oops"))])
    == :doubtful(:catch_all_redirect)
}

test "but another spelling of a home page is alive, even if invented addresses lead there too" {
  cited = home + each("de/", "index.html")
  given = each(page(2), redirect(301, "/"))
  invented = each(code(404), page(2), page(9), redirect(302, "/"))
  expect verdict_for(cited, [(cited, given), (home, page(2)), (anything, invented)]) == :alive(2)
}

test "so it is inside a section, but only if that section's error page is the home page" {
  cited = "{home}en/index.html"
  section: Web = [("{home}en/*", page(9))]
  expect verdict_for(cited, section + [(home, page(2))]) == :doubtful(:section_error)
  expect verdict_for(each(cited, home), section + [(home, redirect(302, cited))]) == :alive(9)
}

test "a page that differs from an invented one in its section is alive" {
  invented = each(code(404), code(403), code(500), page(9), redirect(302, "/"))
  web: Web = [(link, page(1)), (home, page(2)), ("{home}news/*", invented)]
  expect verdict_for(link, web) == :alive(1)
}

test "a page isn't trusted if the probe in its section is throttled" {
  expect verdict_for(link, [(link, page(1)), ("{home}news/*", code(429))]) == :doubtful(:unverified)
}

test "if that gets no answer, the page is alive, but no citation is updated to it" {
  (plain, old_link) = ("http://a.org/news/x", "https://b.org/x")
  web: Web = [
    (plain, redirect(301, link)),
    (old_link, redirect(301, link)),
    (link, page(1)),
    ("{home}news/*", :no_answer),
  ]

  expect verdict_for(each(link, plain), web) == :alive(1)
  expect verdict_for(old_link, web) == :doubtful(:unverified)
}

test "after a redirect, it's the section of the page that was reached that's probed" {
  web = redirected(each(301, 302), "https://b.org/archive/x")
  expect verdict_for(link, web + [("https://b.org/archive/*", page(1))])
    == :doubtful(:section_error)
}
