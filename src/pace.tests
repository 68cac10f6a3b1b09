import ./response { Answer }
import ../tests/helpers/web { code, page, redirect }

// Gives each response as soon as the rest before it has ended. Returns the pace and the last rest.
fn after(responses: [Response]) -> (Pace, Duration) {
  address = Address.parse("http://a.org/x") else panic("it's valid")
  var pace = Pace.new(), rest = 0s
  for response in responses {
    now = pace.rests_until else Moment.epoch()
    pace.record(address, response, now, Policy {})
    rest = (pace.rests_until else panic("it was just visited")) - now
  }

  (pace, rest)
}

fn rest_after(responses: [Response]) -> Duration { after(responses).1 }

test "a site rests for the gap after any ordinary response" {
  expect rest_after([each(page(1), code(404), redirect(301, "/y"), :abandoned)]) == 10s
}

test "bad responses double the rest, up to a day" {
  bad = each(code(403), code(429), code(500), :no_answer, :blocked)
  expect rest_after([bad]) == 1m
  expect rest_after([bad, bad, bad]) == 4m
  expect rest_after(List.filled(100, bad)) == day
}

test "a good response ends the backoff, and a redirect within the site doesn't" {
  good = each(page(1), code(404), redirect(302, "https://b.org/x"))
  expect rest_after([code(429), code(429), good]) == 10s
  expect rest_after([code(429), redirect(301, "https://www.a.org/x"), code(429)]) == 2m
}

fn rest_if_asked(retry_after: Duration) -> Duration {
  rest_after([:answer(Answer { status: 429, retry_after })])
}

test "Retry-After lengthens the rest, up to the policy's patience" {
  expect rest_if_asked(each(-1h, 1s)) == 1m
  expect rest_if_asked(50h) == 50h
  expect rest_if_asked(3650 * day) == 30 * day
}

test "trouble is lasting once it's both old and repeated" {
  (twice, _) = after([:no_answer, :no_answer])
  (often, _) = after(List.filled(12, Response.no_answer))
  expect twice.lasting_trouble(Moment.epoch() + 30 * day, Policy {}) is none
  expect often.lasting_trouble(Moment.epoch() + 29 * day, Policy {}) is none
  expect often.lasting_trouble(Moment.epoch() + 30 * day, Policy {}) == :outage
}
