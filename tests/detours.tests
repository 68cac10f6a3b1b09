// Links that are redirected to a site that's in trouble.

import ../src/evidence { Reason }
import ../src/policy { day }
import ../src/response { Response }
import ../src/web { code, redirect }
import ./newspaper { Bot, Job, day_of, home, on_day, stories_at, usual_response }

const maintenance = "https://maintenance.example/"

// From day 30 until the given day, the newspaper sends every address to a site that's in trouble.
fn redirected_until(end_day: Int, trouble: Response, url: Str, now: Moment) -> Response {
  if url.starts_with(maintenance) { return trouble }
  if 30 <= day_of(now) < end_day { redirect(302, maintenance) } else { usual_response(url) }
}

test "one day's redirect to a site that stays down holds up no link for long" {
  set_time_limit(120s)
  (count, job) = each((50, Job {}), (2000, Job { length: 23h }))
  (stories, trouble) = (stories_at(home, count), code(each(503, 403)))
  var bot = Bot.new(stories)
  bot.run_job(job, 50, (url, now) => redirected_until(31, trouble, url, now))
  for url in stories {
    expect bot.standing(url) == :alive and bot.served[url].any(time => time >= on_day(31))
  }

  bot.run_job(job, 365, (url, now) => redirected_until(31, trouble, url, now))
  expect bot.given.is_empty()
}

test "if the redirect lasts, the links go to a person, and the other site gets its rests" {
  set_time_limit(120s)
  count = each(1, 2, 3, 5, 8, 13, 21, 50, 2000)
  (stories, job) = (stories_at(home, count), if count > 50 { Job { length: 23h } } else { Job {} })
  (status, reason) = each((503, Reason.outage), (403, Reason.blocked), (429, Reason.throttled))
  var bot = Bot.new(stories)
  bot.run_job(job, 150, (url, now) => redirected_until(150, code(status), url, now))
  for url in stories { bot.expect_asked(url, reason, 60, 75) }

  // With few links, it takes longer to meet enough errors for a day's rest.
  visits = bot.visits[maintenance].filter(time => day_of(time) >= if count < 50 { 110 } else { 40 })
  for i in 1..visits.size { expect visits[i] - visits[i - 1] >= day }
}
