// Which questions a ruling settles, and what becomes of a link that's ruled to be gone.

import ../src/evidence { Question }
import ../src/questions { Ruling, Settled }
import ./helpers/backlog {
  ask, backlog_on, flood, moved_link, moved_story, paywall, troubled_web, vanished,
}
import ./helpers/bot { Bot }
import ./helpers/newspaper { day_of, home, on_day, paid, story }
import ./helpers/web { Web, code, page, redirect }

test "one ruling retires a vanished site, and each link is asked about once if it comes back" {
  var bot = backlog_on(40)
  (next_fetch, dues) =
    (bot.patrol.next_fetch_time(), vanished.map(url => bot.patrol.status(url)?.due))
  expect bot.rule_on_group(:gone, "gone.example", :outage) == vanished.sorted()
  expect bot.patrol.questions().size == 2
  expect bot.rule_on_group(:gone, "gone.example", :outage).is_empty()
  expect bot.patrol.next_fetch_time() == next_fetch
  expect vanished.map(url => bot.patrol.status(url)?.due) == dues

  bot.given.clear()
  bot.run_on(troubled_web(), 100)
  expect bot.given.is_empty() and vanished.all(url => bot.standing(url) == :retired)

  back: Web = [("https://gone.example/", page(0)), ("https://gone.example/link-*", code(404))]
  bot.run_on(back + [("https://gone.example/*", page(1))] + troubled_web(), 200)
  for url in vanished { bot.expect_asked(url, :revived, 100, 131) }
}

test "a ruling leaves the questions that came after the list, and those that have closed" {
  var bot = Bot.new([paid(1), paid(3)])
  _ = bot.patrol.add(paid(2), on_day(10))
  bot.run_on(paywall(), 60)
  bot.run_on([(paid(3), page(3))] + paywall(), 70)
  expect bot.rule_on_group(:gone, "news.example", :blocked, seen_on: 40) == [paid(1)]
  expect bot.decisions(paid(2)) == [(45, ask(:blocked))]
  expect bot.question(paid(2)) == Question { reason: :blocked }
  expect bot.standing(paid(3)) == :alive
}

test "nor does it settle one that was asked at its very time, by a check that began earlier" {
  var bot = Bot.new([moved_link])
  bot.run_on(moved_story(), 20)
  asked_at = bot.given[moved_link][0].at
  expect bot.visits[flood].last() is some(fetched_at) and fetched_at < asked_at
  ruling = Ruling { choice: :gone, subject: :link(moved_link), time: asked_at }
  expect bot.patrol.rule(ruling, bot.now).is_empty()
  expect bot.patrol.rule(Ruling { ..ruling, time: asked_at + 1us }, bot.now)
    == [Settled { link: moved_link }]
}

test "a ruling from the future is refused, and one about something else settles nothing" {
  var bot = Bot.new([paid(1)])
  bot.run_on(paywall(), 40)
  before = bot.patrol.save()
  expect bot.rule(:gone, paid(1), seen_on: 41) fails :future_ruling
  expect bot.rule(:gone, paid(2)).is_empty() and bot.rule(:gone, "not a link").is_empty()
  expect bot.rule_on_group(:gone, "news.example", :outage).is_empty()
  expect bot.rule_on_group(:gone, "other.example", :blocked).is_empty()
  expect bot.patrol.save() == before
}

const error_page = "{home}errors/404.html"

fn removed_story() -> Web {
  [(moved_link, redirect(301, error_page)), (error_page, page(404))]
}

fn retired_on_day_20() -> Bot {
  var bot = Bot.new([moved_link], restarts_daily: each(false, true))
  bot.run_on(removed_story(), 20)
  expect bot.decisions(moved_link) == [(14, ask(:unconfirmed_move, error_page))]
  expect bot.rule(:gone, moved_link) == [Settled { link: moved_link }]
  bot.given.clear()
  bot
}

test "a retired link is checked monthly, and left alone at its question's address or in trouble" {
  var bot = retired_on_day_20()
  bot.run_on(
    each(removed_story(), [], [(moved_link, code(403))], [(moved_link, redirect(301, "/"))]),
    400,
  )
  expect bot.standing(moved_link) == :retired and bot.given.is_empty()
  expect bot.visits[moved_link].map(day_of)[3..] == List.filled_by(12, month => 44 + 30 * month)
}

test "it's revived if it's found alive, or at another address" {
  (routes, expected) = each<(Web, Question)>(
    ([(moved_link, page(8))], Question { reason: :revived }),
    (moved_story(), Question { reason: :revived, new_url: flood }),
  )

  var bot = retired_on_day_20()
  bot.run_on(routes, 50)
  expect bot.decisions(moved_link) == [(44, :ask(expected))]
    and bot.standing(moved_link) == :referred
}

test "but not if it was retired after being revived" {
  var bot = Bot.new([moved_link], restarts_daily: each(false, true))
  bot.run_on([], 40)
  bot.run_on([(moved_link, page(2))], 80)
  expect bot.visits[moved_link].last().map(day_of) == 74
  expect bot.question(moved_link) == Question { reason: :revived }
  expect bot.rule(:gone, moved_link).size == 1
  bot.run_on(each([(moved_link, page(2))], moved_story()), 400)
  expect bot.decisions(moved_link) is [(14, :mark_dead(_)), (44, asked)] and asked == ask(:revived)
}

test "removing a link forgets its ruling" {
  var bot = retired_on_day_20()
  expect bot.patrol.remove(moved_link) and bot.patrol.add(moved_link, bot.now)
  bot.run_on(removed_story(), 40)
  bot.expect_unconfirmed(moved_link, error_page, 34)
}

test "a retired link doesn't hold up a mark at a site that refuses its home page" {
  (working, missing) = (story(1), story(2))
  var bot = Bot.new([working, moved_link])
  routes: Web = [(home, code(403)), (working, page(1))]
  bot.run_on(routes + [(moved_link, code(403))], 40)
  expect bot.rule(:gone, moved_link).size == 1
  bot.run_on(routes + [(moved_link, page(8))], 70)
  expect bot.question(moved_link) == Question { reason: :revived }
    and bot.rule(:gone, moved_link).size == 1

  // The retired link is the last to be served, on day 95.
  _ = bot.patrol.add(missing, on_day(96))
  bot.run_on(routes + [(moved_link, page(8))], 120)
  bot.expect_dead(missing, 111)
}

const old_snapshot: [u8] = embed "day-40.snapshot"

test "an unrecorded question counts as asked before any ruling" {
  var bot = Bot.from_snapshot(old_snapshot, 40)
  expect bot.rule_on_group(:gone, "news.example", :unrecorded, seen_on: -1)
    == [paid(1), paid(2), moved_link]
  bot.restart()
  expect bot.patrol.questions().is_empty()
}
