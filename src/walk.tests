import ./response { Answer }
import ../tests/helpers/web { redirect }

fn new_walk() -> Walk {
  Walk.new(Address.parse("http://a.org/x") else panic("it's valid"))
}

test "a redirect that leads nowhere is an error" {
  var walk = new_walk()
  expect walk.step(redirect(301, each("", "mailto:a@a.org", "http://"))) == :error
}

test "a loop ends" {
  var walk = new_walk()
  for _ in 0..20 { expect walk.step(redirect(302, "/x")) is none }
  expect walk.step(redirect(302, "/x")) == :error
}

test "an abandoned fetch is made again" {
  var walk = new_walk()
  expect walk.step(:abandoned) is none and walk == new_walk()
}
