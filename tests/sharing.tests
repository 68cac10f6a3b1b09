// Links that are asked for so often that they could take all of their site's turns.

import ../src/policy { day }
import ../src/web { code }
import ./backlog { paid }
import ./newspaper { Bot, Job, day_of, home, on_day, stories_at, usual_response }

test "four forbidden links that are asked for daily leave the others their turns" {
  (stories, forbidden) = (stories_at(home, 5), List.filled_by(4, i => paid(i + 1)))
  var bot = Bot.new(stories + forbidden)
  bot.run_job(Job {}, 10, (url, _) => usual_response(url))
  bot.run_job(Job { asks_for: forbidden }, 365, (url, now) => {
    if url == stories[1] and day_of(now) >= 20 { code(404) } else { usual_response(url) }
  })

  bot.expect_dead(stories[1], 70)
  for url in stories {
    expect bot.longest_wait(url) <= 45 * day and (url == stories[1] or not bot.given.has(url))
  }

  for url in forbidden { expect bot.longest_wait(url) <= 14 * day }
}

test "so does one that's throttled, after its whole site has been" {
  stories = stories_at(home, 200)
  var bot = Bot.new(stories)
  for (end_day, asks_for) in [(1, stories[..0]), (70, stories[..1])] {
    bot.run_job(Job { length: day, asks_for }, end_day, (url, now) => {
      if url == stories[0] or 28 <= day_of(now) < 38 { code(429) } else { usual_response(url) }
    })
  }

  for url in stories[1..] {
    expect bot.standing(url) == :alive and bot.served[url].any(time => time >= on_day(38))
  }
}

test "an occasional request still goes ahead of a backlog" {
  stories = stories_at(home, 2000)
  var bot = Bot.new(stories)
  bot.run_job(Job {}, 10, (url, _) => usual_response(url))
  expect stories.count(url => bot.standing(url) == :unchecked) > 1000
  for number in 10..15 {
    link = stories[1008 - number]
    bot.run_job(Job { asks_for: [link] }, number + 1, (url, _) => usual_response(url))
    expect bot.visits[link] == [on_day(number) + 10s]
  }
}
