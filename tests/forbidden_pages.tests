// A site that forbids some of its pages, and one that refuses everything.

import ../src/evidence { Reason }
import ../src/policy { day }
import ../src/response { Response }
import ./helpers/bot { Bot, restart }
import ./helpers/newspaper { Newspaper, Page, home, on_day, pages_in, steady, stories_at, story }
import ./helpers/web { code, page, redirect }

const stories: List<Text> = stories_at(home, 2000)

// Every twentieth story is for subscribers.
fn paywalled(refusal: Response = code(403)) -> Newspaper {
  var site = Newspaper {}
  for number in 1..=2000 {
    site.pages[story(number)] = steady(if number % 20 == 0 { refusal } else { page(u64(number)) })
  }

  site
}

fn Newspaper.refuse_home_and_invented(edit self) {
  @pages[home] = steady(code(403))
  @invented = steady(code(403))
}

const vanishing: List<Int> = List.filled_by(10, i => 200 * i + 1)

fn Newspaper.lose(edit self, numbers: [Int]) {
  for number in numbers {
    @pages[story(number)] = Page { before: page(u64(number)), after: code(404) }
  }
}

fn Bot.expect_paywall_found(self, vanished: [Int] = []) {
  for number in 1..=2000 {
    if number % 20 == 0 {
      @expect_asked(story(number), :blocked, 30, 40)
    } else if vanished.has(number) {
      @expect_dead(story(number), 50)
    } else {
      @expect_working(story(number))
    }
  }
}

test "only the forbidden stories go to a person" {
  var bot = Bot.new(stories)
  bot.run(paywalled(each(code(403), :blocked)))
  bot.expect_paywall_found()
}

test "stories that vanish among forbidden ones are marked dead" {
  var site = Newspaper { ..paywalled(), change_day: 20 }, bot = Bot.new(stories)
  site.lose(vanishing)
  bot.run(site)
  bot.expect_paywall_found(vanishing)
}

test "a file store that refuses its home page is known by its working links" {
  var site = paywalled(), bot = Bot.new(stories)
  site.refuse_home_and_invented()
  bot.run(site)
  bot.expect_paywall_found()
}

test "working links that wait behind forbidden ones are visited on the first day" {
  forbidden = pages_in("{home}a/", 100)
  working = pages_in("{home}p/", 200)
  var site = Newspaper {}, bot = Bot.new(forbidden + working)
  for url in forbidden { site.pages[url] = steady(code(403)) }
  for i, url in working { site.pages[url] = steady(page(u64(i + 1))) }

  bot.run(site, 1)
  expect working.all(url => bot.visits.has(url))

  bot.run(site)
  for url in forbidden { bot.expect_asked(url, :blocked, 30, 40) }
  for url in working { bot.expect_working(url) }
}

test "a site that refuses or throttles everything is left in peace" {
  (response, reason) = each((code(403), Reason.blocked), (code(429), Reason.throttled))
  var bot = Bot.new(stories)
  bot.run(Newspaper { pages: Map(), invented: steady(response) })
  expect bot.fetch_times.size <= 130
  for url in stories { bot.expect_asked(url, reason, 30, 32) }
}

test "so is a site that starts to refuse everything" {
  var site = Newspaper { invented: Page { before: code(404), after: code(403) }, change_day: 10 }
  for i, url in stories + [home] {
    site.pages[url] = Page { before: page(u64(i)), after: code(403) }
  }

  var bot = Bot.new(stories)
  bot.run(site)
  expect bot.fetch_times.count(time => time >= on_day(10)) <= 110
  for url in stories { bot.expect_asked(url, :blocked, 40, 65) }
}

test "a restart every day changes nothing" {
  set_time_limit(120s)
  var bot = Bot.new(stories, restarts_daily: true)
  bot.run(paywalled())
  bot.expect_paywall_found()
}

// The stories that `works` chooses go on working, and the others are forbidden from the given day.
fn closing(count: Int, change_day: Int, works: fn(Int) -> Bool) -> Newspaper {
  var site = Newspaper { change_day }
  for number in 1..=count {
    before = page(u64(number))
    site.pages[story(number)] = Page {
      before,
      after: if works(number) { before } else { code(403) },
    }
  }

  site
}

test "a file store is still known when most of its links close, the last that worked among them" {
  var site = closing(500, 10, number => 300 <= number < 400), bot = Bot.new(stories[..500])
  site.refuse_home_and_invented()
  bot.run(site)
  for number in 1..=500 {
    if 300 <= number < 400 {
      bot.expect_working(story(number))
    } else {
      bot.expect_asked(story(number), :blocked, 60, 70)
    }
  }
}

test "a link that has been removed isn't fetched for comparison" {
  site = closing(60, 0, number => number == 9)
  var bot = Bot.new(stories[..60])
  bot.run(site, 1)
  expect bot.patrol.remove(story(9))
  bot.run(site)
  expect bot.longest_wait(story(9)) > 119 * day
}

test "on a site that refuses everything, no link loses two turns in a row" {
  var bot = Bot.new(stories[..each(1..8)])
  bot.run(Newspaper { pages: Map(), invented: steady(code(403)) }, 365)
  for url in bot.patrol.urls() { expect bot.longest_wait(url) <= 62 * day }
}

test "when a site stops refusing, the links that lost their turns are checked at once" {
  var site = Newspaper { invented: Page { before: code(403), after: code(404) }, change_day: 3 }
  for i, url in stories[..20] + [home] {
    site.pages[url] = Page { before: code(403), after: page(u64(i)) }
  }

  var bot = Bot.new(stories[..20])
  bot.run(site, 3)
  refused = stories[..20].filter(url => bot.visits.has(url))
  bot.run(site, 4)
  for url in stories[..20] {
    expect refused.has(url) or bot.patrol.status(url)?.standing == :alive
  }
}

test "a comparison waits its turn, follows redirects and survives a restart" {
  var patrol = Bot.new(stories[..5]).patrol, now = on_day(0)
  steps: List<(Text, Response, Duration)> = [
    (story(1), code(403), 1m),
    (story(2), code(403), 2m),
    (home, :abandoned, 2m),
    (home, redirect(302, "/en/"), 2m),
    ("{home}en/", page(0), 10s),
    (story(3), code(403), 1m),
  ]

  for (url, response, rest) in steps {
    fetch = patrol.next_fetch(now) else panic("the site has rested")
    expect fetch.url == url and patrol.next_fetch(now + day) is none
    expect patrol.report(fetch.ticket, response, now).is_empty()
    restart(edit patrol, now)
    now += rest
    expect patrol.next_fetch_time() == now
  }
}

// It was saved on day 29, before there were comparisons. Of 45 stories, only the first and 10 to 14
// work, and the site is resting for a day at a time.
const old_snapshot: [u8] = embed "day-29.snapshot"

test "a site that an older snapshot took to be refusing is found not to be" {
  var site = closing(45, 0, number => number == 1 or 10 <= number <= 14)
  if each(false, true) { site.refuse_home_and_invented() }
  var bot = Bot.from_snapshot(old_snapshot, 29)
  bot.run(site)
  for number in 1..=45 {
    if number == 1 or 10 <= number <= 14 {
      expect bot.given.get(story(number)) is none and bot.visits.has(story(number))
    } else {
      // Some are first checked after the restore, and the patience runs from then.
      bot.expect_asked(story(number), :blocked, 30, 70)
    }
  }
}

test "stories that vanish from a file store are marked dead too" {
  var site = Newspaper { ..paywalled(), change_day: 20 }, bot = Bot.new(stories)
  site.refuse_home_and_invented()
  site.lose(vanishing)
  bot.run(site)
  bot.expect_paywall_found(vanishing)
}
