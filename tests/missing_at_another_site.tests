// Links that are redirected to a missing page on another site.

import ../src/policy { day }
import ../src/response { Answer, Response }
import ./helpers/bot { Bot, Job }
import ./helpers/newspaper { day_of, home, stories_at, story, usual_response }
import ./helpers/web { Web, code, page, redirect }

const stories: List<Text> = stories_at(home, 2)
const suspended = "https://host.example/suspended"

fn suspended_until(end_day: Int, url: Str, now: Moment) -> Response {
  if url.starts_with(home) and 20 <= day_of(now) < end_day { return redirect(302, suspended) }
  if url == suspended { code(404) } else { usual_response(url) }
}

test "a site that's suspended for a month has no link marked dead" {
  var bot = Bot.new(stories)
  bot.run_job(Job {}, 52, (url, now) => suspended_until(50, url, now))
  expect bot.given.is_empty() and stories.all(url => bot.standing(url) == :alive)
}

test "if that never ends, it's an outage for a person" {
  var bot = Bot.new(stories)
  bot.run_job(Job {}, 200, (url, now) => suspended_until(200, url, now))
  for url in stories { bot.expect_asked(url, :outage, 65, 66) }
}

test "a link that leads to a missing page is marked if both sites are up" {
  routes: Web = [
    (stories[0], redirect(301, "https://new.example/story/1")),
    (home, each(page(0), redirect(301, "https://new.example/"))),
    ("https://new.example/", page(2)),
  ]

  var bot = Bot.new(stories[..1])
  bot.run_job(Job {}, 60, (url, _) => web.respond(routes, url))
  expect bot.decisions(stories[0]) is [(14, :mark_dead(_))]
}

test "a working link can stand in for its own site's home page, if that's refused" {
  routes: Web = [
    (home, code(403)),
    (stories[1], redirect(301, "https://new.example/gone")),
    ("https://new.example/gone", code(404)),
  ]

  var bot = Bot.new(stories[..1])
  _ = bot.patrol.add(stories[1], bot.now + day)
  bot.run_job(Job {}, 60, (url, _) => {
    routes.first_where(route => route.0 == url)?.1 else usual_response(url)
  })

  expect bot.decisions(stories[1]) is [(15, :mark_dead(_))]
}

// The link is redirected on day 0, when the other site has just asked for a rest of three days.
test "a redirect that's over a day old only leads to a failure if it's given again" {
  (busy, has_recovered) = ("https://host.example/busy", each(true, false))
  var bot = Bot.new([busy, stories[0]])
  bot.run_job(Job {}, 4, (url, now) => {
    if url == busy { return :answer(Answer { status: 429, retry_after: 3 * day }) }
    if url == stories[0] and (day_of(now) == 0 or not has_recovered) {
      return redirect(302, suspended)
    }

    if url == suspended { code(404) } else { usual_response(url) }
  })

  expect bot.patrol.status(stories[0])?.failures.map(day_of) == if has_recovered { [] } else { [3] }
}

test "a cited home page that leads to a missing page is an outage" {
  var bot = Bot.new([home])
  bot.run_job(Job {}, 100, (url, now) => suspended_until(100, url, now))
  bot.expect_asked(home, :outage, 65, 66)
}

test "a site between the link's own and its missing page needn't be up" {
  link = "https://resolver.example/1"
  var bot = Bot.new([link])
  bot.run_against(60, (url, _, _) => {
    if url == link { return redirect(302, story(1)) }
    if url.starts_with(home) { return redirect(302, suspended) }
    if url == suspended { code(404) } else { usual_response(url) }
  })

  expect bot.decisions(link) is [(14, :mark_dead(_))] and not bot.visits.has(home)
}
