// A person's ruling that a move is right.

import ../src/evidence { Question }
import ../src/questions { Settled }
import ./helpers/backlog { ask, backlog_on, flood, moved_link, moved_story, troubled_web }
import ./helpers/bot { Bot }
import ./helpers/newspaper { day_of, home, paid, story }
import ./helpers/web { Web, page, redirect }

test "an approval returns the new address, and the link gets no further instruction" {
  var bot = backlog_on(40)
  expect bot.rule(:approve, moved_link) == [Settled { link: moved_link, new_url: flood }]
  expect bot.rule(:approve, moved_link).is_empty()
  expect bot.rule(:approve, paid(1)).is_empty()
  expect bot.question(paid(1)) == Question { reason: :blocked }

  bot.run_on(troubled_web(), 200)
  expect bot.standing(moved_link) == :moved
  bot.expect_unconfirmed(moved_link, flood, 14)
}

test "it settles nothing once a check has taken the address off the question" {
  var bot = backlog_on(30)
  bot.run_on([(moved_link, redirect(301, "/"))] + troubled_web(), 44)
  expect bot.question(moved_link)?.new_url == flood
  bot.run_on([(moved_link, redirect(301, "/"))] + troubled_web(), 50)
  expect bot.rule(:approve, moved_link, seen_on: 20).is_empty()
  expect bot.question(moved_link) == Question { reason: :unconfirmed_move }
}

test "even if that check is still waiting to compare the page that it was sent to" {
  other = "{home}2021/big-fire"
  var bot = Bot.new([moved_link])
  bot.run_on(moved_story(), 44)
  for response in [redirect(301, other), page(9)] {
    bot.now += 1h
    fetch = bot.patrol.next_fetch(bot.now) else panic("the link is due")
    _ = bot.patrol.report(fetch.ticket, response, bot.now)
  }

  expect bot.rule(:approve, moved_link).is_empty()
  expect bot.patrol.next_fetch(bot.now + 1h)?.url == home
}

test "nor does it return an address that the person didn't see" {
  other = "{home}2021/big-fire"
  var bot = Bot.new([moved_link])
  bot.run_on(moved_story(), 30)
  bot.run_on([(moved_link, redirect(301, other)), (other, page(9))], 70)
  expect bot.question(moved_link)?.new_url == other
  expect bot.rule(:approve, moved_link, seen_on: 20).is_empty()
}

test "an approval of a group only settles the questions that still have an address" {
  other = story(9)
  var bot = Bot.new([moved_link, other])
  bot.run_on(moved_story() + [(other, redirect(301, flood))], 30)
  bot.run_on(moved_story(), 50)
  expect bot.rule_on_group(:approve, "news.example", :unconfirmed_move) == [moved_link]
  expect bot.question(other) == Question { reason: :unconfirmed_move }
}

test "a revived link's move can be approved before it has been seen on the required days" {
  archived = "{home}archive/8"
  routes: Web = [(moved_link, redirect(301, archived)), (archived, page(8))]
  var bot = Bot.new([moved_link], restarts_daily: each(false, true))
  bot.run_on([], 40)
  bot.run_on(routes, each(45, 55))
  expect bot.rule(:approve, moved_link) == [Settled { link: moved_link, new_url: archived }]

  bot.run_on(routes, 150)
  expect bot.decisions(moved_link)[1..] == [(44, ask(:revived, archived))]
  expect bot.standing(moved_link) == :moved
  expect bot.visits[moved_link].map(day_of) is [.., earlier, last] and last - earlier == 30
}
