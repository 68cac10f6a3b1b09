// A person's ruling that a citation works, whatever the patrol met there.

import ../src/evidence { Question }
import ../src/questions { Settled }
import ./helpers/backlog { ask, flood, moved_link, moved_story, paywall, vanished }
import ./helpers/bot { Bot }
import ./helpers/newspaper { day_of, home, paid }
import ./helpers/web { Web, code, page, redirect }

const link = paid(1)

// The link is forbidden until day 60. It's asked about on day 35, and kept on day 40.
fn kept_paywall() -> Bot {
  var bot = Bot.new([link], restarts_daily: each(false, true))
  bot.run_on(paywall(), 40)
  expect bot.decisions(link) == [(35, ask(:blocked))]
  expect bot.rule(:keep, link) == [Settled { link }] and bot.standing(link) == :kept
  bot.given.clear()
  bot.visits.clear()
  bot.run_on(paywall(), 60)
  bot
}

test "a kept link is checked monthly, and asked about again at its first check after a year" {
  var bot = kept_paywall()
  bot.run_on(paywall(), 425)
  expect bot.standing(link) == :kept and bot.question(link) is none
  bot.run_on(paywall(), 500)
  expect bot.visits[link].map(day_of) == List.filled_by(15, month => 65 + 30 * month)
  expect bot.decisions(link) == [(425, ask(:blocked))]
}

test "the year runs from the ruling's time" {
  var bot = Bot.new([link])
  bot.run_on(paywall(), 100)
  expect bot.rule(:keep, link, seen_on: 40).size == 1
  bot.run_on(paywall(), 500)
  expect bot.decisions(link) == [(35, ask(:blocked)), (425, ask(:blocked))]
}

test "other trouble is asked about, and that question stays open if the link is kept again" {
  var bot = kept_paywall()
  bot.run_on([(link, code(500))], 120)
  expect bot.decisions(link) == [(100, ask(:broken))]
  bot.run_on(paywall(), 400)
  expect bot.standing(link) == :kept and bot.question(link) == Question { reason: :broken }
  expect bot.decisions(link).size == 1
}

test "being found alive doesn't end the year" {
  var bot = kept_paywall()
  bot.run_on([(link, page(1))], 100)
  expect bot.standing(link) == :alive
  bot.run_on(paywall(), 400)
  expect bot.standing(link) == :kept and bot.given.is_empty()
}

test "a mark, an update or a later ruling does" {
  archived = "{home}archive/1"
  routes =
    each<Web>([], [(link, redirect(301, archived)), (archived, page(1))], [(link, code(500))])
  var bot = kept_paywall()
  bot.run_on(routes, 105)
  expect bot.decisions(link) is [(79, :mark_dead(_) | :update(_))]
    or bot.rule(:keep, link).size == 1
  bot.run_on([(link, page(1))], 150)
  bot.run_on(paywall(), 250)
  expect bot.decisions(link).last()?.1 == ask(:blocked)
}

test "nobody is asked for a year about a kept site that refuses every fetch" {
  refusing: Web = [("*", code(403))]
  var bot = Bot.new(vanished)
  bot.run_on(refusing, 40)
  expect bot.rule_on_group(:keep, "gone.example", :blocked) == vanished.sorted()
  bot.given.clear()
  bot.run_on(refusing, 405)
  expect bot.given.is_empty() and vanished.all(url => bot.standing(url) == :kept)
  bot.run_on(refusing, 450)
  for url in vanished { bot.expect_asked(url, :blocked, 405, 407) }
}

test "a ruling clears the failures, and leaves the link due when it was" {
  var bot = Bot.new([link])
  bot.run_on(paywall(), 60)
  bot.run_on([], 73)
  expect bot.patrol.status(link)?.failures.map(day_of) == [65, 72]
  expect bot.rule(:keep, link).size == 1
  bot.run_on([], 100)
  expect bot.decisions(link) is [_, (93, :mark_dead(times))] and times.map(day_of) == [79, 86, 93]
}

// The story's move is asked about on day 14, and it's kept on day 20.
fn kept_story() -> Bot {
  var bot = Bot.new([moved_link], restarts_daily: each(false, true))
  bot.run_on(moved_story(), 20)
  expect bot.rule(:keep, moved_link) == [Settled { link: moved_link }]
  bot.given.clear()
  bot.visits.clear()
  bot
}

test "a kept move isn't updated, since the link doesn't count as seen alive" {
  var bot = kept_story()
  bot.run_on(moved_story(), 400)
  expect bot.standing(moved_link) == :kept
  bot.run_on(moved_story(), 500)
  expect bot.visits[moved_link].map(day_of) == List.filled_by(16, month => 44 + 30 * month)
  bot.expect_unconfirmed(moved_link, flood, 404)
  expect bot.rule(:approve, moved_link) == [Settled { link: moved_link, new_url: flood }]
}

test "a move to another address, or a block, counts as it would for a working link" {
  other = "{home}2021/big-fire"
  (routes, expected) = each<(Web, (Int, Question))>(
    (
      [(moved_link, redirect(301, other)), (other, page(9))],
      (58, Question { reason: :unconfirmed_move, new_url: other }),
    ),
    ([(moved_link, code(403))], (79, Question { reason: :blocked })),
  )

  var bot = kept_story()
  bot.run_on(routes)
  expect bot.decisions(moved_link) == [(expected.0, :ask(expected.1))]
}

test "a kept move to changed content is updated two weeks after the old page is back" {
  var bot = Bot.new([moved_link])
  bot.run_on([(moved_link, page(7))], 20)
  bot.run_on(moved_story(), 50)
  expect bot.question(moved_link) == Question { reason: :content_changed, new_url: flood }
  expect bot.rule(:keep, moved_link).size == 1
  bot.run_on(moved_story(), 120)
  bot.run_on([(flood, page(7))] + moved_story(), 200)
  expect bot.decisions(moved_link) is [(44, :ask(_)), (148, :update(update))]
    and update.seen.map(day_of) == [134, 141, 148]
}
