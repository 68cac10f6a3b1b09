// Links that are redirected to a site that's in trouble.

import ../src/evidence { Reason }
import ../src/policy { Policy, day }
import ../src/response { Answer, Response }
import ./helpers/bot { Bot, Job }
import ./helpers/newspaper { day_of, home, on_day, stories_at, story, usual_response }
import ./helpers/web { code, page, redirect }

const maintenance = "https://maintenance.example/"

// From day 30 until the given day, the newspaper sends every address to a site that's in trouble.
fn redirected_until(end_day: Int, trouble: Response, url: Str, now: Moment) -> Response {
  if url.starts_with(maintenance) { return trouble }
  if 30 <= day_of(now) < end_day { redirect(302, maintenance) } else { usual_response(url) }
}

test "one day's redirect to a site that stays down holds up no link for long" {
  set_time_limit(120s)
  (count, job) = each((50, Job {}), (2000, Job { length: 23h }))
  (stories, trouble) = (stories_at(home, count), code(each(503, 403)))
  var bot = Bot.new(stories)
  bot.run_job(job, 50, (url, now) => redirected_until(31, trouble, url, now))
  for url in stories {
    expect bot.standing(url) == :alive and bot.served[url].any(time => time >= on_day(31))
  }

  bot.run_job(job, 365, (url, now) => redirected_until(31, trouble, url, now))
  expect bot.given.is_empty()
}

test "if the redirect lasts, the links go to a person, and the other site gets its rests" {
  set_time_limit(120s)
  count = each(1, 2, 3, 5, 8, 13, 21, 50, 2000)
  (stories, job) = (stories_at(home, count), if count > 50 { Job { length: 23h } } else { Job {} })
  (status, reason) = each((503, Reason.outage), (403, Reason.blocked), (429, Reason.throttled))
  var bot = Bot.new(stories)
  bot.run_job(job, 150, (url, now) => redirected_until(150, code(status), url, now))
  for url in stories { bot.expect_asked(url, reason, 60, 75) }

  // With few links, it takes longer to meet enough errors for a day's rest.
  visits = bot.visits[maintenance].filter(time => day_of(time) >= if count < 50 { 110 } else { 40 })
  for i in 1..visits.size { expect visits[i] - visits[i - 1] >= day }
}

test "once a person has been asked, a link that waits at the other site is fetched monthly" {
  stories = stories_at(home, 50)
  var bot = Bot.new(stories)
  bot.run_job(Job {}, 200, (url, now) => redirected_until(200, code(503), url, now))
  for url in stories {
    visits = bot.visits[url].filter(time => day_of(time) >= 70)
    for i in 1..visits.size { expect visits[i] - visits[i - 1] >= 30 * day }

    // A check can end at the other site just before its month is up, and the next is a month later.
    expect bot.longest_wait(url) <= 62 * day
  }
}

test "a link keeps its place at another site that's only busy" {
  (link, backlog) = ("https://old.example/story/9999", stories_at(home, 2000))
  var bot = Bot.new(backlog + [link])
  bot.run_job(Job {}, 40, (url, _) => {
    if url == link { redirect(302, "{home}story/9999") } else { usual_response(url) }
  })

  expect bot.visits[link].size > 4 and bot.standing(link) == :alive and bot.given.is_empty()
}

const sulking = Response.answer(Answer { status: 429, retry_after: 30 * day })

test "a page that was served in a check that starts again is still a success" {
  link = story(1)
  var bot = Bot.new([link, "{maintenance}cited"])
  bot.run_job(Job {}, 29, (url, now) => {
    if url.starts_with(maintenance) { return sulking }
    if url == home { return page(0) }
    if day_of(now) != 14 { return code(404) }
    if url == link { page(1) } else { redirect(302, maintenance) }
  })

  expect bot.visits[link].map(day_of) == [0, 7, 14, 21, 28]
  expect bot.given.is_empty() and bot.patrol.status(link)?.failures.map(day_of) == [28]
}

test "a link that waits at another site can be asked for, or removed" {
  link = story(1)
  var bot = Bot.new([link, "{maintenance}cited"])
  bot.run_job(Job {}, 1, (url, _) => if url == link { redirect(302, maintenance) } else { sulking })
  expect bot.patrol.check_now(link, bot.now)
  is_removed = each(true, false)
  if is_removed { expect bot.patrol.remove(link) }
  bot.run_job(Job {}, 20, (url, _) => usual_response(url))
  expect bot.visits[link].map(day_of) == if is_removed { [0] } else { [0, 7] }
  expect bot.patrol.status(link)?.is_requested != true
}

// It was saved before checks could start again. Its 60 stories were redirected on day 30, and most
// still wait at the other site.
const old_snapshot: [u8] = embed "day-55.snapshot"

test "the links that wait at another site in an older snapshot are found alive" {
  var bot = Bot.from_snapshot(old_snapshot, 55)
  bot.run_job(Job {}, 63, (url, now) => redirected_until(31, code(503), url, now))
  expect bot.given.is_empty()
  for url in stories_at(home, 60) {
    expect bot.patrol.status(url) is some(status)
      and status.standing == :alive
      and status.due > on_day(62)
  }
}

table Habit | response: Response {
  works     | page(7)
  missing   | code(404)
  refuses   | code(403)
  errs      | code(503)
  silent    | Response.no_answer
  throttles | code(429)
  sulks     | sulking
  loops     | redirect(302, "/again")
  passes_on | redirect(302, "https://third.example/down")
}

// What another site gives for the address that links are sent to, its home page and the rest. It
// may have cited links of its own, and so have been in trouble for a month already.
data Other { notice: Habit, home: Habit, rest: Habit, is_cited: Bool }

fn Other.respond(self, url: Str) -> Response {
  if url == "{maintenance}down" { return @notice.response }
  if url == maintenance { @home.response } else { @rest.response }
}

// Which addresses are redirected. If it's only the home page, the stories give errors meanwhile.
type Sent = everything | stories | home_page | invented

fn Sent.respond(self, url: Str) -> Response {
  is_invented = url.contains("link-patrol-probe")
  is_sent = match self {
    :everything => true
    :stories => url != home and not is_invented
    :home_page => url == home
    :invented => is_invented
  }

  if is_sent { return redirect(302, "{maintenance}down") }
  if self is :home_page { code(503) } else { usual_response(url) }
}

type Days = Int where 1 <= it <= 13
type Count = Int where 1 <= it <= 25

// A link can wait for a week at the other site, and for another at a third.
fn expect_soon_found_alive(other: Other, sent: Sent, days: Days, count: Count, runs_all_day: Bool) {
  (stories, job) = (stories_at(home, count), Job { length: if runs_all_day { 23h } else { 30m } })
  var bot = Bot.new(stories + stories_at(maintenance, if other.is_cited { 40 } else { 0 }))
  for end_day in [30 + days + 16, 100] {
    bot.run_job(job, end_day, (url, now) => {
      if url.starts_with(maintenance) { return other.respond(url) }
      if not url.starts_with(home) { return :no_answer }
      if 30 <= day_of(now) < 30 + days { sent.respond(url) } else { usual_response(url) }
    })

    for url in stories {
      expect bot.given.get(url) is none
      expect bot.patrol.status(url) is some(status)
        and status.standing == :alive
        and status.due >= bot.now - day
    }
  }
}

test "links that are served again are soon found alive, whatever the other site does" (
  other: Other,
  sent: Sent,
  days: Days,
  count: Count,
  runs_all_day: Bool,
) {
  set_time_limit(120s)
  expect_soon_found_alive(other, sent, days, count, runs_all_day)
}

test "even if it keeps them waiting, and then sends them on to another that's down" {
  other = Other { notice: :passes_on, home: :errs, rest: :errs, is_cited: true }
  expect_soon_found_alive(other, :stories, days: 1, count: 7, runs_all_day: false)
}

test "or leads each comparison round in circles, at a hop a day" {
  other = Other { notice: :refuses, home: :loops, rest: :loops, is_cited: false }
  expect_soon_found_alive(other, :stories, days: 8, count: 5, runs_all_day: false)
}

test "a check that waits at a resting site starts again after the policy's retry interval" {
  brisk = Policy {
    site_gap: 1m,
    required_days: 4,
    evidence_span: 10 * day,
    retry_interval: 2 * day,
    recheck_interval: 20 * day,
    patience: 9 * day,
  }

  (policy, second_day) = each((Policy {}, 7), (brisk, 2))
  (busy, link) = ("https://busy.example/", story(1))
  var bot = Bot.new([link, "{busy}cited"], policy: policy)
  bot.run_against(8, (url, now, _) => {
    if url.starts_with(busy) { return :answer(Answer { status: 429, retry_after: 9 * day }) }
    if url == link and day_of(now) == 0 { redirect(302, "{busy}wait") } else { usual_response(url) }
  })

  expect not bot.visits.has("{busy}wait") and bot.visits[link].map(day_of) == [0, second_day]
  expect bot.standing(link) == :alive and bot.given.is_empty()
}
