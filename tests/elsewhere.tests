// Links that are redirected to a missing page on another site.

import ../src/response { Response }
import ../src/web { Web, code, page, redirect }
import ./newspaper { Bot, Job, day_of, home, stories_at, usual_response }

const stories: List<Text> = stories_at(home, 2)
const suspended = "https://host.example/suspended"

fn suspended_until(end_day: Int, url: Str, now: Moment) -> Response {
  if url.starts_with(home) and 20 <= day_of(now) < end_day { return redirect(302, suspended) }
  if url == suspended { code(404) } else { usual_response(url) }
}

test "a site that's suspended for a month has no link marked dead" {
  var bot = Bot.new(stories)
  bot.run_job(Job {}, 52, (url, now) => suspended_until(50, url, now))
  expect bot.given.is_empty() and stories.all(url => bot.standing(url) == :alive)
}

test "if that never ends, it's an outage for a person" {
  var bot = Bot.new(stories)
  bot.run_job(Job {}, 200, (url, now) => suspended_until(200, url, now))
  for url in stories { bot.expect_asked(url, :outage, 65, 66) }
}

test "a link that leads to a missing page is marked if both sites are up" {
  routes: Web = [
    (stories[0], redirect(301, "https://new.example/story/1")),
    (home, each(page(0), redirect(301, "https://new.example/"))),
    ("https://new.example/", page(2)),
  ]

  var bot = Bot.new(stories[..1])
  bot.run_job(Job {}, 60, (url, _) => web.respond(routes, url))
  expect bot.decisions(stories[0]) is [(14, :mark_dead(_))]
}
