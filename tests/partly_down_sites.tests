// A site that's partly down, as when an old port or its "www." name no longer answers.

import ./helpers/bot { Bot }
import ./helpers/newspaper { Newspaper, Page, home, pages_in, steady }
import ./helpers/web { code, page }

const stories: List<Text> = pages_in("{home}story/", 200)

fn with_stories() -> Newspaper {
  var site = Newspaper {}
  for i, url in stories { site.pages[url] = steady(page(u64(i + 1))) }
  site
}

test "only the links to the part that's down go to a person" {
  part = each("http://news.example:8080/", "https://www.news.example/")
  stranded = pages_in(part, each(6, 100))
  var site = with_stories(), bot = Bot.new(stranded + stories)
  for url in stranded + [part] { site.pages[url] = steady(:no_answer) }
  bot.run(site)
  for url in stories { bot.expect_working(url) }
  for url in stranded { bot.expect_asked(url, :outage, 30, 40) }
}

test "the same goes for pages that break along with the home page, while the others work" {
  broken = pages_in("{home}app/", 100)
  var site = Newspaper { ..with_stories(), change_day: 10 }, bot = Bot.new(broken + stories)
  for url in broken + [home] { site.pages[url] = Page { before: page(0), after: code(500) } }
  bot.run(site)
  for url in stories { bot.expect_working(url) }
  for url in broken { bot.expect_asked(url, :outage, 60, 70) }
}

test "links work even if every other address in their section is down or forbidden" {
  var site = with_stories(), bot = Bot.new(stories)
  site.error_pages["{home}story"] = steady(each(:no_answer, code(500), code(403)))
  bot.run(site)
  for url in stories { bot.expect_working(url) }
}

test "a home page that works is found, even if no link does" {
  (stranded, forbidden) = ("http://news.example:8080/x", "{home}y")
  var site = Newspaper { invented: steady(:no_answer) }, bot = Bot.new([stranded, forbidden])
  site.pages[forbidden] = steady(code(403))
  bot.run(site)
  bot.expect_asked(stranded, :outage, 30, 40)
  bot.expect_asked(forbidden, :blocked, 30, 40)
}
