// A section of a site can have an error page of its own, which claims success.

import ./helpers/bot { Bot }
import ./helpers/newspaper { day_of, home, on_day, stories_at, story }
import ./helpers/web { Web, page, redirect }

const stories: List<Text> = stories_at(home, 100)
const no_such_story = page(404)

// Stories 51 to 100 work, and every other address in their section gives its error page.
fn half_removed() -> Web {
  List.filled_by(50, i => (story(51 + i), page(u64(51 + i)))) + [("{home}story/*", no_such_story)]
}

test "stories that give their section's error page go to a person" {
  var bot = Bot.new(stories, restarts_daily: each(false, true))
  bot.run_on(half_removed(), 365)
  for url in stories[..50] { bot.expect_asked(url, :section_error, 35, 36) }
  for url in stories[50..] { bot.expect_working(url) }
}

test "the working ones share one invented address in it" {
  var bot = Bot.new(stories[50..])
  bot.run_on(half_removed(), 1)
  expect bot.visits.count((url, _) => url.starts_with("{home}story/link-patrol-probe-")) == 1
}

test "a site that ignores the end of an address has no error page for that" {
  cited: List<Text> = ["{story(123)}/big-flood", "{home}456/big-fire"]
  var bot = Bot.new(cited)
  bot.run_on([("{story(123)}/*", page(1)), ("{home}456/*", page(2))])
  for url in cited { bot.expect_working(url) }
}

test "an error page that the whole site serves is still marked dead" {
  var bot = Bot.new([story(1)])
  bot.run_on([(home, page(0)), ("{home}*", no_such_story)])
  bot.expect_dead(story(1), 15)
}

test "a link isn't updated to a section's error page, even if that keeps its name" {
  cited = each<Text>("http://news.example/story/1", "{home}old/1", "https://paper.example/1")
  var bot = Bot.new([cited])
  bot.run_on([(cited, redirect(301, story(1)))] + half_removed())
  bot.expect_asked(cited, :section_error, 35, 36)
}

// Each week, a working story is checked just before the headlines change, and the link just after.
test "nor if that page has the day's headlines, and another link's probe saw the last day's" {
  cited = "http://news.example/story/1"
  var bot = Bot.new([])
  _ = bot.patrol.add(cited, on_day(1) + 1h)
  for week in 0..10 {
    _ = bot.patrol.add("{story(51)}?week={week}", on_day(7 * week + 1) - 1h)
  }

  bot.run_against(70, (url, now, _) => {
    if url == cited { return redirect(301, story(1)) }
    if url.starts_with("{story(51)}?") { return page(51) }
    if url.starts_with("{home}story/") { return page(u64(1000 + day_of(now))) }
    web.respond([(home, page(0))], url)
  })

  bot.expect_asked(cited, :section_error, 36, 37)
}
