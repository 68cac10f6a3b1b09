// How often a link is checked once a person has been asked about it.

import ../src/evidence { Question }
import ../src/response { Response }
import ./helpers/bot { Bot }
import ./helpers/newspaper { day_of, home, story }
import ./helpers/web { code, page, redirect }

const link = story(1)
const moved = "{home}archive/1"

// The link is forbidden until day 60, and then gives this response.
fn blocked_until_day_60(after: Response, until_day: Int = 150) -> Bot {
  var bot = Bot.new([link], restarts_daily: each(false, true))
  bot.run_on([(link, code(403))], 60)
  bot.run_on([(link, after), (moved, page(1))], until_day)
  bot
}

fn Bot.days_checked(self) -> List<Int> { @visits[link].map(day_of).filter(number => number >= 35) }

test "a link that fails after a person was asked is marked two weeks later" {
  bot = blocked_until_day_60(code(404))
  expect bot.decisions(link)
      is [(35, :ask(Question { reason: :blocked, .. })), (79, :mark_dead(times))]
    and times.map(day_of) == [65, 72, 79]
  expect bot.days_checked() == [35, 65, 72, 79, 109, 139]
}

test "and one that moves is updated two weeks later" {
  bot = blocked_until_day_60(redirect(301, moved))
  expect bot.decisions(link) is [(35, :ask(_)), (79, :update(_))]
  expect bot.days_checked() == [35, 65, 72, 79, 109, 139]
}

test "any other stays monthly" {
  bot = blocked_until_day_60(each(code(403), code(500), redirect(302, "/")))
  expect bot.days_checked() == [35, 65, 95, 125]
}

test "so does one that's blocked again after a failure" {
  var bot = blocked_until_day_60(code(404), 70)
  bot.run_on([(link, code(403))], 150)
  expect bot.days_checked() == [35, 65, 72, 102, 132]
}
