import ./evidence { Reason }
import ./web { Web, code, page, redirect, respond }

// Checks a link to its end, with a pause before each request.
fn verdict_for(url: Str, web: Web, pause: Duration = 10s) -> Verdict {
  var check = Check.new(Address.parse(url) else panic("not an address")), now = Moment.epoch()
  loop {
    now += pause
    response = respond(web, check.next_address().request_url())
    if check.step(response, now) is some(conclusion) { return conclusion.verdict }
  }
}

const link = "https://a.org/news/x"
const home = "https://a.org/"
const anything = "https://a.org/*"

test "a page that differs from an invented one is alive" {
  invented = each(code(404), code(403), code(500), page(9), redirect(302, "/"))
  expect verdict_for(link, [(link, page(1)), (home, page(2)), (anything, invented)]) == :alive(1)
}

test "a page isn't trusted if the probe gets no answer" {
  invented = each(code(429), :no_answer)
  expect verdict_for(link, [(link, page(1)), (anything, invented)]) == :doubtful(:unverified)
}

test "a page is missing if it's gone and the home page works" {
  expect verdict_for(link, [(link, code(each(404, 410))), (home, page(2))]) == :missing
}

test "a page that's gone along with the home page is an outage" {
  down = each(code(404), code(500), code(503), :no_answer)
  expect verdict_for(link, [(link, each(code(404), down)), (home, down)]) == :unknown(:outage)
}

test "a home page that's fetched over a day later doesn't show that the site was up" {
  expect verdict_for(link, [(home, page(2))], pause: 25h) == :unknown(:unverified)
}

test "after a redirect, it's the site where the page is gone that has to be up" {
  web: Web = [(link, redirect(302, "https://b.org/y")), (home, page(2))]
  expect verdict_for(link, web) == :unknown(:outage)
  expect verdict_for(link, web + [("https://b.org/", page(3))]) == :missing
}

test "a cited home page that fails once and then works isn't missing" {
  var check = Check.new(Address.parse(home) else panic("it's valid"))
  expect check.step(code(404), Moment.epoch()) is none
  expect check.step(page(2), Moment.epoch())?.verdict == :doubtful(:inconsistent)
}

test "being blocked or throttled, at the page or the home page, says nothing about the link" {
  (response, reason) = each(
    (code(403), Reason.blocked),
    (Response.blocked, Reason.blocked),
    (code(429), Reason.throttled),
  )

  expect verdict_for(link, [(link, response), (home, page(2))]) == :unknown(reason)
  expect verdict_for(link, [(link, code(404)), (home, response)]) == :unknown(reason)
}

test "an error on a site that's up isn't a failure" {
  response = each(code(500), :no_answer, redirect(302, link))
  expect verdict_for(link, [(link, response), (home, page(2))]) == :unknown(:broken)
}

test "an error page that claims success is missing" {
  expect verdict_for(link, [(home, page(2)), (anything, page(9))]) == :missing
}

test "a site that gives one page for everything isn't judged, apart from its home page" {
  expect verdict_for(link, [(anything, page(9))]) == :doubtful(:all_alike)
  expect verdict_for(link, [(home, code(503)), (anything, page(9))]) == :doubtful(:unverified)
  expect verdict_for(home, [(anything, page(9))]) == :alive(9)
}

test "a sign-in wall isn't an error page" {
  web: Web = [
    (home, page(2)),
    ("https://a.org/login", page(9)),
    (anything, redirect(302, "/login")),
  ]
  expect verdict_for(each(link, "https://a.org/login"), web) == :doubtful(:catch_all_redirect)
}

test "a site that ignores the end of an address isn't taken for an error page" {
  expect verdict_for(link, [(home, page(2)), ("https://a.org/news/*", page(1))]) == :alive(1)
}
