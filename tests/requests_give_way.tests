// Links that are asked for so often that they could take all of their site's turns.

import ../src/policy { day }
import ../src/response { Answer, Response }
import ./helpers/bot { Bot, Job, restart }
import ./helpers/newspaper {
  day_of, home, on_day, pages_in, paid, stories_at, story, usual_response,
}
import ./helpers/web { code, page, redirect }

test "four forbidden links that are asked for daily leave the others their turns" {
  (stories, forbidden) = (stories_at(home, 5), List.filled_by(4, i => paid(i + 1)))
  var bot = Bot.new(stories + forbidden)
  bot.run_job(Job {}, 10, (url, _) => usual_response(url))
  bot.run_job(Job { asks_for: forbidden }, 365, (url, now) => {
    if url == stories[1] and day_of(now) >= 20 { code(404) } else { usual_response(url) }
  })

  bot.expect_dead(stories[1], 70)
  for url in stories {
    expect bot.longest_wait(url) <= 45 * day and (url == stories[1] or not bot.given.has(url))
  }

  for url in forbidden { expect bot.longest_wait(url) <= 14 * day }
}

test "so does one that's throttled, after its whole site has been" {
  stories = stories_at(home, 200)
  var bot = Bot.new(stories)
  for (end_day, asks_for) in [(1, stories[..0]), (70, stories[..1])] {
    bot.run_job(Job { length: day, asks_for }, end_day, (url, now) => {
      if url == stories[0] or 28 <= day_of(now) < 38 { code(429) } else { usual_response(url) }
    })
  }

  for url in stories[1..] {
    expect bot.standing(url) == :alive and bot.served[url].any(time => time >= on_day(38))
  }
}

test "an occasional request still goes ahead of a backlog" {
  stories = stories_at(home, 2000)
  var bot = Bot.new(stories)
  bot.run_job(Job {}, 10, (url, _) => usual_response(url))
  expect stories.count(url => bot.standing(url) == :unchecked) > 1000
  for number in 10..15 {
    link = stories[1008 - number]
    bot.run_job(Job { asks_for: [link] }, number + 1, (url, _) => usual_response(url))
    expect bot.visits[link] == [on_day(number) + 10s]
  }
}

test "requests that take a whole day give way for the next, and then carry on in order" {
  (stories, asked) = (stories_at(home, 300), stories_at("{home}old/", 100).reversed())
  var bot = Bot.new(stories + asked)
  bot.run_job(Job { asks_for: asked }, 1, (url, _) => usual_response(url))
  bot.run_job(Job {}, 3, (url, _) => usual_response(url))
  times = asked.map(url => bot.visits[url][0])
  expect times.is_sorted() and Set.of(times.map(day_of)) == Set.of([0, 2])
  expect Set.of(stories.flat_map(url => bot.visits.get(url) else []).map(day_of)) == Set.of([1, 2])
}

table Fate  | response: Response {
  works     | page(1)
  missing   | code(404)
  forbidden | code(403)
  broken    | code(500)
  throttled | code(429)
  put_off   | Response.answer(Answer { status: 429, retry_after: 2 * day })
  sent_on   | redirect(302, "https://other.example/story")
}

type Fates = List<Fate> where 1 <= it.size <= 6
type Count = Int where 1 <= it <= 5
type Minutes = Int where 2 <= it <= 12

// Without requests, each story would be fetched every 30 days.
test "however often links are asked for, they and the others all get their turns" (
  fates: Fates,
  count: Count,
  minutes: Minutes,
  keeps_asking: Bool,
) {
  set_time_limit(120s)
  (stories, asks_for) = (stories_at(home, count), pages_in("{home}ask/", fates.size))
  var bot = Bot.new(stories + asks_for)
  bot.run_job(Job {}, 1, (url, _) => usual_response(url))
  bot.run_job(Job { length: minutes * 1m, asks_for, keeps_asking }, 100, (url, _) => {
    if asks_for.find(url) is some(i) { fates[i].response } else { usual_response(url) }
  })

  for url in stories + asks_for { expect bot.longest_wait(url) <= 45 * day }

  // A month of nothing but throttling sends a whole site to a person.
  if not fates.any(fate => fate is :throttled | :put_off) {
    expect not stories.any(url => bot.given.has(url))
  }
}

test "at one fetch a day, requests and their site's other links take turns, ahead of other sites" {
  (other, forbidden) = (story(1, "https://a.example/"), [paid(1), paid(2), paid(3)])
  var patrol = Bot.new([other] + stories_at(home, 3) + forbidden).patrol, fetched = List<Text>()
  for url in forbidden { expect patrol.check_now(url, on_day(0)) }
  restarts_daily = each(false, true)
  for number in 0..=5 {
    if restarts_daily { restart(edit patrol, on_day(number)) }
    noon = on_day(number) + 12h
    fetch = patrol.next_fetch(noon) else panic("a link is due")
    expect patrol.report(fetch.ticket, usual_response(fetch.url), noon).is_empty()
    is_invented = fetch.url.starts_with(home) and fetch.url.contains("link-patrol-probe")
    fetched.push(if is_invented { "invented" } else { fetch.url })
  }

  expect fetched == [paid(1), story(1), paid(2), "invented", paid(3), other]
}
