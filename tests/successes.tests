// A page that's served while it's fetched for comparison is a success too, so no link may be marked
// dead by failures on both sides of it.

import ../patrol { Patrol }
import ../src/response { Response }
import ../src/web { code, page }
import ./newspaper { Bot, on_day }

const store = "https://files.example/"

fn story(number: Int) -> Text { "{store}story/{number}" }

fn is_due(patrol: Patrol, link: Str, now: Moment) -> Bool {
  patrol.status(link) is some(status) and status.due <= now
}

// The failures that the link was marked dead with, if it was.
fn Bot.failures_of(self, link: Str) -> List<Moment>? {
  for given in @given.get(link) else [] {
    if given.instruction.decision is :mark_dead(times) { return times }
  }

  none
}

fn Bot.expect_no_success_between_failures(self, link: Str, address: Str) {
  times = @failures_of(link) else return
  expect not (@served.get(address) else []).any(time => times[0] <= time <= times[times.size - 1])
}

// It refuses everything for long enough that all its links go to a person. After that, odd stories
// are forbidden, and even ones are only missing when it's their turn to be checked.
fn reopened_store(url: Str, now: Moment, patrol: Patrol) -> Response {
  if on_day(10) <= now < on_day(65) { return code(403) }
  if url == store { return page(0) }
  number = url.strip_prefix("{store}story/")?.to_int() else return code(404)
  if now < on_day(10) { return page(u64(number)) }
  if number % 2 == 1 { return code(403) }
  if is_due(patrol, url, now) { code(404) } else { page(u64(number)) }
}

test "a link that went to a person with its whole site isn't served between its failures" {
  stories = List.filled_by(100, i => story(i + 1))
  var bot = Bot { ..Bot.new(stories), restarts_daily: each(false, true) }
  bot.run_against(200, reopened_store)
  expect stories.any(link => bot.failures_of(link) is not none)
  for link in stories { bot.expect_no_success_between_failures(link, link) }
}
