// A home page can have any address, and a link may be sent to it by a temporary redirect.

import ../src/response { Response }
import ./helpers/bot { Bot }
import ./helpers/newspaper { home, story }
import ./helpers/web { Web, code, page, redirect }

const front = "{home}portal/front"
const removed = story(1)
const working = story(2)

fn portal(home_page: Response) -> Web {
  [
    (home, home_page),
    (removed, redirect(302, front)),
    (front, page(0)),
    (working, redirect(302, "/read/2")),
    ("{home}read/2", page(2)),
  ]
}

test "a story that's sent to where / leads goes to a person, and no other link does" {
  others = [working, home, front, "https://old.example/"]
  var bot = Bot.new(others + [removed], restarts_daily: each(false, true))
  bot.run_on(portal(redirect(302, front)) + [("https://old.example/", redirect(302, front))])
  bot.expect_asked(removed, :home_redirect, 35, 36)
  for url in others { bot.expect_working(url) }
}

test "it stays alive if / can't be seen" {
  var bot = Bot.new([removed, working])
  bot.run_on(portal(each(code(403), code(404), code(429), code(500), :no_answer)))
  for url in [removed, working] { bot.expect_working(url) }
}
