// Links that are redirected to a site that's in trouble.

import ../src/evidence { Reason }
import ../src/policy { day }
import ../src/response { Answer, Response }
import ../src/web { code, page, redirect }
import ./newspaper { Bot, Job, day_of, home, on_day, stories_at, usual_response }

const maintenance = "https://maintenance.example/"

// From day 30 until the given day, the newspaper sends every address to a site that's in trouble.
fn redirected_until(end_day: Int, trouble: Response, url: Str, now: Moment) -> Response {
  if url.starts_with(maintenance) { return trouble }
  if 30 <= day_of(now) < end_day { redirect(302, maintenance) } else { usual_response(url) }
}

test "one day's redirect to a site that stays down holds up no link for long" {
  set_time_limit(120s)
  (count, job) = each((50, Job {}), (2000, Job { length: 23h }))
  (stories, trouble) = (stories_at(home, count), code(each(503, 403)))
  var bot = Bot.new(stories)
  bot.run_job(job, 50, (url, now) => redirected_until(31, trouble, url, now))
  for url in stories {
    expect bot.standing(url) == :alive and bot.served[url].any(time => time >= on_day(31))
  }

  bot.run_job(job, 365, (url, now) => redirected_until(31, trouble, url, now))
  expect bot.given.is_empty()
}

test "if the redirect lasts, the links go to a person, and the other site gets its rests" {
  set_time_limit(120s)
  count = each(1, 2, 3, 5, 8, 13, 21, 50, 2000)
  (stories, job) = (stories_at(home, count), if count > 50 { Job { length: 23h } } else { Job {} })
  (status, reason) = each((503, Reason.outage), (403, Reason.blocked), (429, Reason.throttled))
  var bot = Bot.new(stories)
  bot.run_job(job, 150, (url, now) => redirected_until(150, code(status), url, now))
  for url in stories { bot.expect_asked(url, reason, 60, 75) }

  // With few links, it takes longer to meet enough errors for a day's rest.
  visits = bot.visits[maintenance].filter(time => day_of(time) >= if count < 50 { 110 } else { 40 })
  for i in 1..visits.size { expect visits[i] - visits[i - 1] >= day }
}

table Habit | response: Response {
  works     | page(7)
  missing   | code(404)
  refuses   | code(403)
  errs      | code(503)
  silent    | Response.no_answer
  throttles | code(429)
  sulks     | Response.answer(Answer { status: 429, retry_after: 30 * day })
  loops     | redirect(302, "/again")
  passes_on | redirect(302, "https://third.example/down")
}

// What another site gives for the address that links are sent to, its home page and the rest. It
// may have cited links of its own, and so have been in trouble for a month already.
data Other { notice: Habit, home: Habit, rest: Habit, is_cited: Bool }

fn Other.respond(self, url: Str) -> Response {
  if url == "{maintenance}down" { return @notice.response }
  if url == maintenance { @home.response } else { @rest.response }
}

// Which addresses are redirected. If it's only the home page, the stories give errors meanwhile.
type Sent = everything | stories | home_page | invented

fn Sent.respond(self, url: Str) -> Response {
  is_invented = url.contains("link-patrol-probe")
  is_sent = match self {
    :everything => true
    :stories => url != home and not is_invented
    :home_page => url == home
    :invented => is_invented
  }

  if is_sent { return redirect(302, "{maintenance}down") }
  if self is :home_page { code(503) } else { usual_response(url) }
}

type Days = Int where 1 <= it <= 13
type Count = Int where 1 <= it <= 25

// A link is retried after a week, and its last check may have spent another at the other site.
test "links that are served again are soon found alive, whatever the other site does" (
  other: Other,
  sent: Sent,
  days: Days,
  count: Count,
  runs_all_day: Bool,
) {
  set_time_limit(120s)
  (stories, job) = (stories_at(home, count), Job { length: if runs_all_day { 23h } else { 30m } })
  var bot = Bot.new(stories + stories_at(maintenance, if other.is_cited { 40 } else { 0 }))
  for end_day in [30 + days + 16, 100] {
    bot.run_job(job, end_day, (url, now) => {
      if url.starts_with(maintenance) { return other.respond(url) }
      if not url.starts_with(home) { return :no_answer }
      if 30 <= day_of(now) < 30 + days { sent.respond(url) } else { usual_response(url) }
    })

    for url in stories {
      expect bot.given.get(url) is none
      expect bot.patrol.status(url) is some(status)
        and status.standing == :alive
        and status.due >= bot.now - day
    }
  }
}
