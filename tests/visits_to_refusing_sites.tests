// A site that refuses everything or is down, of any size, against a plain model of when it's
// visited. Fetches for comparison mustn't add to what a bot that only checked the links would
// make.

import ../src/policy { day }
import ./helpers/bot { Bot }
import ./helpers/newspaper { Newspaper, home, on_day, steady }
import ./helpers/web { code }

data ModelLink { due: Moment, first_blocked: Moment? = none, is_asked: Bool = false }

// The times of the fetches in 120 days, under the default policy.
fn model_fetches(dues: [Moment], fetches_per_check: Int = 1) -> List<Moment> {
  var links = dues.map(due => ModelLink { due }), fetches = List<Moment>()
  var rest = 1m, free_at = on_day(0)
  while links.find_min_by(link => link.due) is some(next) {
    now = max(links[next].due, free_at)
    if now >= on_day(120) { break }
    fetches.push(now)
    free_at = now + rest
    rest = min(rest * 2, day)

    edit link = links[next]
    if fetches.size % fetches_per_check == 0 {
      checked_at = fetches[fetches.size - fetches_per_check]
      since = link.first_blocked else checked_at
      link.first_blocked = since
      link.is_asked = link.is_asked or checked_at - since >= 30 * day
      link.due = now + if link.is_asked { 30 * day } else { 7 * day }
    }

    if fetches.size >= 12 and now - fetches[0] >= 30 * day {
      for edit other in links { other.is_asked = true }
    }
  }

  fetches
}

// Links that are due together go in the order of their text, which this makes the model's order.
fn link_at(index: Int) -> Text { "{home}story/{index.zero_pad(6)}" }

fn expect_no_extra_fetches(dues: [Moment]) {
  var bot = Bot.new([])
  for i, due in dues { _ = bot.patrol.add(link_at(i), due) }
  bot.run(Newspaper { pages: Map(), invented: steady(code(403)) })
  expect bot.fetch_times == model_fetches(dues)
  for i in 0..dues.size { bot.expect_asked(link_at(i), :blocked, 30, 70) }
}

test "links that are added together" {
  expect_no_extra_fetches(List.filled(each(1..45), on_day(0)))
}

type Hours = Int where 0 <= it <= 30 * 24

test "links that are added over a month" (hours: List<Hours>) {
  expect_no_extra_fetches(hours.map(hour => on_day(0) + hour * 1h))
}

// Each check of a site that's down takes two fetches, for the page and for the home page.
fn expect_no_extra_fetches_when_down(dues: [Moment]) {
  var bot = Bot.new([])
  for i, due in dues { _ = bot.patrol.add(link_at(i), due) }
  bot.run(Newspaper { pages: Map(), invented: steady(:no_answer) })
  expect bot.fetch_times.size <= model_fetches(dues, fetches_per_check: 2).size
  for i in 0..dues.size { bot.expect_asked(link_at(i), :outage, 30, 70) }
}

test "links that are added together to a site that's down" {
  expect_no_extra_fetches_when_down(List.filled(each(1..45), on_day(0)))
}

test "links that are added to it over a month" (hours: List<Hours>) {
  expect_no_extra_fetches_when_down(hours.map(hour => on_day(0) + hour * 1h))
}
