import ./response { Answer }

fn new_walk() -> Walk {
  Walk.new(Address.parse("http://a.org/x") else panic("it's valid"))
}

fn redirect(status: Int, location: Str) -> Response { :answer(Answer { status, location }) }

test "a walk follows redirects to a page, and one temporary hop makes it temporary" {
  var walk = new_walk()
  expect walk.step(redirect(301, "https://b.org/y")) is none and walk.is_permanent
  expect walk.step(redirect(302, "z")) is none
  expect walk.step(redirect(301, "/w")) is none and not walk.is_permanent
  expect walk.step(:answer(Answer { status: 200, fingerprint: 7 })) == :page(7)
  expect walk.address.request_url() == "https://b.org/w"
}

test "a redirect that leads nowhere is an error" {
  var walk = new_walk()
  expect walk.step(redirect(301, each("", "mailto:a@a.org", "http://"))) == :error
}

test "a loop ends" {
  var walk = new_walk()
  for _ in 0..20 { expect walk.step(redirect(302, "/x")) is none }
  expect walk.step(redirect(302, "/x")) == :error
}

test "an abandoned request is made again" {
  var walk = new_walk()
  expect walk.step(:abandoned) is none and walk == new_walk()
}
