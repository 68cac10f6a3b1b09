// A page that's served for comparison, or in another link's check, is a success too, so no link may
// be marked dead by failures on both sides of it.

import ../patrol { Patrol }
import ../src/response { Response }
import ./helpers/bot { Bot }
import ./helpers/newspaper { Newspaper, day_of, on_day, steady, stories_at, story }
import ./helpers/web { code, page, redirect }

const store = "https://files.example/"
const first_story = story(1, store)
const second_story = story(2, store)

fn is_due(patrol: Patrol, link: Str, now: Moment) -> Bool {
  patrol.status(link) is some(status) and status.due <= now
}

// The failures that the link was marked dead with, if it was.
fn Bot.failures_of(self, link: Str) -> List<Moment>? {
  for given in @given.get(link) else [] {
    if given.instruction.decision is :mark_dead(times) { return times }
  }

  none
}

fn Bot.expect_no_success_between_failures(self, link: Str, address: Str) {
  times = @failures_of(link) else return
  expect not (@served.get(address) else []).any(time => times[0] <= time <= times[times.size - 1])
}

// It refuses everything for long enough that all its links go to a person. After that, odd stories
// are forbidden, and even ones are only missing when it's their turn to be checked.
fn reopened_store(url: Str, now: Moment, patrol: Patrol) -> Response {
  if on_day(10) <= now < on_day(65) { return code(403) }
  if url == store { return page(0) }
  number = url.strip_prefix("{store}story/")?.to_int() else return code(404)
  if now < on_day(10) { return page(u64(number)) }
  if number % 2 == 1 { return code(403) }
  if is_due(patrol, url, now) { code(404) } else { page(u64(number)) }
}

test "a link that went to a person with its whole site isn't served between its failures" {
  stories = stories_at(store, 100)
  var bot = Bot.new(stories, restarts_daily: each(false, true))
  bot.run_against(200, reopened_store)
  expect stories.any(link => bot.failures_of(link) is not none)
  for link in stories { bot.expect_no_success_between_failures(link, link) }
}

// The page that the store's home page leads to is cited too, and is missing whenever that's due.
test "nor is a home page that's fetched for another link's sake" {
  front = "https://b.example/front"
  cited = each(front, "https://b.example:443/front", "HTTPS://B.Example/front#top")
  var bot = Bot.new([cited], restarts_daily: each(false, true))
  _ = bot.patrol.add(first_story, on_day(3))
  bot.run_against(60, (url, now, patrol) => {
    if url == store { return redirect(302, front) }
    if url == front and not is_due(patrol, cited, now) { return page(1) }
    if url.ends_with("/") { page(0) } else { code(404) }
  })

  bot.expect_no_success_between_failures(cited, front)
  bot.expect_dead(first_story, 18)

  // Once the other link is dead, it's seldom checked, and the failures can add up.
  expect bot.failures_of(cited) is some([first, ..]) and first > on_day(17)
}

// Takes the next fetch as soon as it's ready, and expects it to be for this address.
fn Bot.fetch(edit self, url: Str) -> Int {
  @now = max(@now, @patrol.next_fetch_time() else panic("a link is waiting"))
  fetch = @patrol.next_fetch(@now) else panic("a fetch was promised for now")
  expect fetch.url == url
  fetch.ticket
}

test "nor is a link that fails just after it was chosen to show that its site is up" {
  (resolver, resolved) = ("https://doi.example/", "https://doi.example/1")
  sent_on = redirect(302, first_story)
  var site = Newspaper { pages: Map.of_pairs([(resolved, steady(sent_on))]) }
  site.pages[resolver] = steady(page(0))
  site.pages[first_story] = steady(page(1))
  var bot = Bot.new([resolved])
  bot.run(site, 30)
  _ = bot.patrol.add(second_story, on_day(30) + 1h)

  // The resolver is slow, so the link that's due first reaches the store second.
  slow = bot.fetch(resolved)
  _ = bot.patrol.report(bot.fetch(second_story), code(404), bot.now)
  _ = bot.patrol.report(slow, sent_on, bot.now)
  _ = bot.patrol.report(bot.fetch(first_story), code(404), bot.now)
  for (url, response) in [(resolver, page(0)), (store, page(0)), (store, code(403))] {
    _ = bot.patrol.report(bot.fetch(url), response, bot.now)
  }

  // The success counts even if the link that it was fetched for has gone.
  compared = bot.fetch(first_story)
  if each(false, true) { expect bot.patrol.remove(second_story) }
  expect bot.patrol.status(resolved)?.failures.size == 1
  _ = bot.patrol.report(compared, page(1), bot.now)

  site.pages[first_story] = steady(code(404))
  site.pages[store] = steady(page(0))
  served_at = bot.now
  bot.run(site)
  expect bot.failures_of(resolved) is some([first, ..]) and first > served_at
}

// Each leads to the first story.
const twins: List<Text> = ["{first_story}#page=2", "HTTPS://Files.Example/story/1", "{store}short"]

// The story is only missing on every seventh day, which is when its own link is checked.
test "nor is a page that's served in the check of another link to it" {
  var bot = Bot.new([first_story], restarts_daily: each(false, true))
  _ = bot.patrol.add(each(twins), on_day(each(3, 10)))
  bot.run_against(20, (url, now, _) => {
    if url == store { return page(0) }
    if url == "{store}short" { return redirect(302, first_story) }
    if url == first_story and day_of(now) % 7 != 0 { page(1) } else { code(404) }
  })

  expect bot.served.has(first_story) and bot.failures_of(first_story) is none
}

test "but links to one error page don't keep each other from being marked dead" {
  var bot = Bot.new([first_story])
  _ = bot.patrol.add(each(twins), on_day(each(0, 3)))
  bot.run_against(20, (url, now, _) => {
    if url == store { return page(0) }
    if url == "{store}short" { return redirect(302, first_story) }

    // The error page has the day's headlines.
    page(u64(1 + day_of(now)))
  })

  bot.expect_dead(first_story, 15)
}
