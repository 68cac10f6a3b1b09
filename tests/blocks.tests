// A site that forbids some of its pages, and one that refuses everything.

import ../src/evidence { Reason }
import ../src/policy { day }
import ../src/response { Response }
import ../src/web { code, page }
import ./newspaper { Bot, Newspaper, Page, home, on_day, steady }

fn story(number: Int) -> Text { "{home}story/{number}" }

const stories: List<Text> = List.filled_by(2000, i => story(i + 1))

// Every twentieth story is for subscribers.
fn paywalled(refusal: Response = code(403)) -> Newspaper {
  var site = Newspaper {}
  for number in 1..=2000 {
    site.pages[story(number)] = steady(if number % 20 == 0 { refusal } else { page(u64(number)) })
  }

  site
}

fn Newspaper.refuse_home_and_invented(edit self) {
  @pages[home] = steady(code(403))
  @invented = steady(code(403))
}

fn Bot.expect_paywall_found(self, vanished: [Int] = []) {
  for number in 1..=2000 {
    if number % 20 == 0 {
      @expect_asked(story(number), :blocked, 30, 40)
    } else if vanished.has(number) {
      @expect_dead(story(number), 50)
    } else {
      @expect_working(story(number))
    }
  }
}

test "only the forbidden stories go to a person" {
  var bot = Bot.new(stories)
  bot.run(paywalled(each(code(403), :blocked)))
  bot.expect_paywall_found()
}

test "stories that vanish among forbidden ones are marked dead" {
  var site = Newspaper { ..paywalled(), change_day: 20 }, bot = Bot.new(stories)
  vanished = List.filled_by(10, i => 200 * i + 1)
  for number in vanished {
    site.pages[story(number)] = Page { before: page(u64(number)), after: code(404) }
  }

  bot.run(site)
  bot.expect_paywall_found(vanished)
}

test "a file store that refuses its home page is known by its working links" {
  var site = paywalled(), bot = Bot.new(stories)
  site.refuse_home_and_invented()
  bot.run(site)
  bot.expect_paywall_found()
}

test "working links that wait behind forbidden ones are visited on the first day" {
  forbidden = List.filled_by(100, i => "{home}a/{i}")
  working = List.filled_by(200, i => "{home}p/{i}")
  var site = Newspaper {}, bot = Bot.new(forbidden + working)
  for url in forbidden { site.pages[url] = steady(code(403)) }
  for i, url in working { site.pages[url] = steady(page(u64(i + 1))) }

  bot.run(site, 1)
  expect working.all(url => bot.visits.has(url))

  bot.run(site)
  for url in forbidden { bot.expect_asked(url, :blocked, 30, 40) }
  for url in working { bot.expect_working(url) }
}

test "a site that refuses or throttles everything is left in peace" {
  (response, reason) = each((code(403), Reason.blocked), (code(429), Reason.throttled))
  var bot = Bot.new(stories)
  bot.run(Newspaper { pages: Map(), invented: steady(response) })
  expect bot.requests.size <= 130
  for url in stories { bot.expect_asked(url, reason, 30, 32) }
}

test "so is a site that starts to refuse everything" {
  var site = Newspaper { invented: Page { before: code(404), after: code(403) }, change_day: 10 }
  for i, url in stories + [home] {
    site.pages[url] = Page { before: page(u64(i)), after: code(403) }
  }

  var bot = Bot.new(stories)
  bot.run(site)
  expect bot.requests.count(time => time >= on_day(10)) <= 110
  for url in stories { bot.expect_asked(url, :blocked, 40, 65) }
}

test "a restart every day changes nothing" {
  set_time_limit(120s)
  var bot = Bot { ..Bot.new(stories), restarts_daily: true }
  bot.run(paywalled())
  bot.expect_paywall_found()
}
