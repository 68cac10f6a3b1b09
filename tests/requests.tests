// Asking for a link to be checked now.

import ../patrol { Patrol }
import ../src/evidence { Question, Reason }
import ../src/response { Response }
import ./helpers/backlog { ask }
import ./helpers/bot { Bot }
import ./helpers/newspaper { day_of, home, on_day, paid, stories_at, story }
import ./helpers/web { code, page, redirect }

const stories: List<Text> = stories_at(home, 2000)
const a = "https://a.example/x"
const b = "https://b.example/x"
const c = "https://c.example/x"

fn usual_response(url: Str) -> Response {
  if url.strip_prefix("https://old.example/story/") is some(name) {
    return redirect(301, "{home}story/{name}")
  }

  newspaper.usual_response(url)
}

fn request(edit bot: Bot, url: Str) {
  expect bot.patrol.check_now(url, bot.now) and is_requested(bot.patrol, url)
}

fn is_requested(patrol: Patrol, url: Str) -> Bool { patrol.status(url)?.is_requested == true }

fn due_day(bot: Bot, url: Str) -> Int? { day_of(try bot.patrol.status(url)?.due) }

fn restart_and_rest(edit bot: Bot) {
  bot.restart()
  bot.now += 1m
}

// Returns what's fetched, other than invented addresses.
fn run(edit bot: Bot, until_day: Int) -> List<Text> {
  var fetched = List<Text>()
  bot.run_against(until_day, (url, _, _) => {
    if not url.contains("link-patrol-probe") { fetched.push(url) }
    usual_response(url)
  })

  fetched
}

fn bot_on_day(number: Int, urls: [Text]) -> Bot {
  var bot = Bot.new(urls)
  _ = run(edit bot, number)
  bot
}

test "a requested link is checked before 2,000 others" {
  var bot = Bot.new(stories)
  request(edit bot, story(999))
  bot.run_against(1, (url, _, patrol) => {
    if url != story(999) and not url.contains("link-patrol-probe") {
      expect patrol.status(story(999))?.standing == :alive and not is_requested(patrol, story(999))
    }

    usual_response(url)
  })

  expect bot.visits[story(999)] == [on_day(0)]
  expect stories.all(url => bot.standing(url) == :alive and bot.visits[url].size == 1)
}

test "the rest of its check goes ahead on another site, even if it had begun" {
  moved = "https://old.example/story/5000"
  var bot = Bot.new([moved]), others = 0
  asked_at = each("start", "open fetch", "second hop")
  if asked_at == "start" { request(edit bot, moved) }
  if asked_at != "start" {
    fetch = bot.patrol.next_fetch(bot.now) else panic("the link is due")
    if asked_at == "open fetch" { request(edit bot, moved) }
    _ = bot.patrol.report(fetch.ticket, usual_response(moved), bot.now)
    if asked_at == "second hop" { request(edit bot, moved) }
  }

  for url in stories { _ = bot.patrol.add(url, on_day(0)) }
  bot.run_against(1, (url, _, patrol) => {
    if is_requested(patrol, moved) and stories.has(url) { others += 1 }
    usual_response(url)
  })

  expect others < 10 and due_day(bot, moved) == 7
  expect bot.visits.has(moved) == (asked_at == "start") and bot.visits[story(5000)].size == 1
}

test "a link that has just broken is marked dead sooner" {
  var bot = bot_on_day(10, [story(1)])
  is_asked = each(true, false)
  if is_asked { request(edit bot, story(1)) }
  bot.run_on([], 50)
  days = if is_asked { [0, 10, 17, 24] } else { [0, 30, 37, 44] }
  expect bot.visits[story(1)].map(day_of) == days
  expect bot.decisions(story(1)) is [(marked_on, :mark_dead(_))] and marked_on == days[3]
}

fn blocked_until_day_40() -> Bot {
  var bot = Bot.new([story(1)])
  bot.run_on([(story(1), code(403))], 40)
  expect bot.decisions(story(1)) == [(35, ask(:blocked))]
  bot
}

test "a question stays open until the requested check finds its link alive" {
  var bot = blocked_until_day_40()
  request(edit bot, story(1))
  expect bot.question(story(1)) == Question { reason: :blocked }
  expect run(edit bot, 41) == [story(1)]
  expect bot.standing(story(1)) == :alive and bot.patrol.questions().is_empty()
  expect due_day(bot, story(1)) == 70
}

test "a kept link stays kept through a requested check" {
  var bot = blocked_until_day_40()
  expect bot.rule(:keep, story(1)).size == 1
  bot.run_on([(story(1), code(403))], 50)
  request(edit bot, story(1))
  bot.run_on([(story(1), code(403))], 51)
  expect bot.decisions(story(1)).size == 1 and bot.standing(story(1)) == :kept
  expect due_day(bot, story(1)) == 80
}

test "a dead link that works again is revived sooner" {
  var bot = Bot.new([story(1)])
  bot.run_on([], 20)
  is_asked = each(true, false)
  if is_asked { request(edit bot, story(1)) }
  _ = run(edit bot, 45)
  expect bot.decisions(story(1)) is [(14, :mark_dead(_)), revival]
    and revival == (if is_asked { 20 } else { 44 }, ask(:revived))
}

test "requests go in the order of asking, across restarts too" {
  var bot = bot_on_day(10, [a, b, c])
  request(edit bot, c)
  request(edit bot, a)
  if each(false, true) { restart_and_rest(edit bot) }
  request(edit bot, b)
  before = bot.patrol.save()
  expect not bot.patrol.check_now(c, bot.now) and bot.patrol.save() == before
  if each(false, true) { restart_and_rest(edit bot) }
  expect run(edit bot, 11) == [c, a, b]
  expect [a, b, c].all(url => due_day(bot, url) == 40)
}

test "the order is that of the calls, and a wrong time holds up no other request" {
  var bot = bot_on_day(10, stories[..3])
  expect bot.patrol.check_now(story(3), on_day(100_000))
  request(edit bot, story(1))
  expect bot.patrol.check_now(story(2), on_day(-5))
  expect run(edit bot, 11) == [story(3), story(1), story(2)]
}

test "a link that isn't on patrol is refused" {
  var bot = Bot.new([story(1)])
  before = bot.patrol.save()
  expect bot.patrol.check_now(each(a, "", "not a link"), bot.now) fails :unknown_link
  expect bot.patrol.save() == before and bot.patrol.urls() == [story(1)]
}

test "removing a link forgets its request" {
  var bot = bot_on_day(10, [story(1)])
  request(edit bot, story(1))
  expect bot.patrol.remove(story(1)) and bot.patrol.add(story(1), on_day(20))
  expect not is_requested(bot.patrol, story(1))
  expect run(edit bot, 20).is_empty() and run(edit bot, 21) == [story(1)]
}

// Its next fetch would be a comparison, in the turn of /paid/2.
fn bot_after_two_blocks() -> Bot {
  var bot = Bot.new(List.filled_by(9, paid))
  for _ in 0..2 {
    fetch = bot.patrol.next_fetch(bot.now) else panic("the site has rested")
    _ = bot.patrol.report(fetch.ticket, code(403), bot.now)
    bot.now += 1m
  }

  bot
}

test "a requested link waits for its site's rest, but not for a comparison" {
  var bot = bot_after_two_blocks()
  request(edit bot, paid(7))
  expect bot.patrol.next_fetch(bot.now + 59s) is none
  expect bot.patrol.next_fetch(bot.now + 1m)?.url == paid(7)
}

test "a request outlasts a comparison that had already taken its link's turn" {
  var bot = bot_after_two_blocks()
  bot.now += 1m
  fetch = bot.patrol.next_fetch(bot.now) else panic("the site has rested")
  expect fetch.url == home
  request(edit bot, paid(2))
  before = bot.patrol.status(paid(2))
  _ = bot.patrol.report(fetch.ticket, each(code(403), page(0)), bot.now)
  expect bot.patrol.status(paid(2)) == before and run(edit bot, 1)[0] == paid(2)
}

test "a requested link that had lost a turn is checked once when its site recovers" {
  var bot = bot_after_two_blocks()
  bot.now += 1m
  fetch = bot.patrol.next_fetch(bot.now) else panic("the site has rested")
  _ = bot.patrol.report(fetch.ticket, code(403), bot.now)
  expect due_day(bot, paid(2)) == 7 and bot.patrol.add(story(1), on_day(5))
  request(edit bot, story(1))
  request(edit bot, paid(2))
  expect run(edit bot, 1)[..2] == [story(1), paid(2)] and bot.visits[paid(2)].size == 1
}

// It was saved before checks could be asked for. Three stories are alive, and /paid/1 has had three
// blocks, the last on day 14.
const old_snapshot: [u8] = embed "day-20.snapshot"

test "an older snapshot has no requests, and takes new ones" {
  var bot = Bot.from_snapshot(old_snapshot, 20)
  expect bot.patrol.urls().count(url => not is_requested(bot.patrol, url)) == 4
  request(edit bot, story(3))
  request(edit bot, story(1))
  expect run(edit bot, 21) == [story(3), story(1)]
}

test "up to six forbidden links that are asked for are fetched one after another" {
  forbidden = List.filled_by(each(1..=6), paid).reversed()
  var bot = Bot.new(stories[..5] + forbidden)
  for url in forbidden { request(edit bot, url) }
  expect run(edit bot, 1)[..forbidden.size] == forbidden
}

test "many forbidden links that are asked for don't keep a working one from being rechecked" {
  forbidden = List.filled_by(each(7, 12, 300), paid).reversed()
  var bot = bot_on_day(30, [story(1)])
  for url in forbidden {
    _ = bot.patrol.add(url, bot.now)
    request(edit bot, url)
  }

  if each(false, true) { request(edit bot, story(1)) }
  expect run(edit bot, 31).filter(url => url != story(1)) == forbidden
  expect due_day(bot, story(1)) == 60 and bot.given.is_empty()
}

test "nor does one that's asked for before each of the site's fetches" {
  var bot = bot_on_day(1, [story(1), paid(1)])
  for number in 1..=32 {
    bot.now = on_day(number) + number * 5m
    restart_and_rest(edit bot)
    _ = bot.patrol.check_now(paid(1), bot.now)

    // Like linkbot, it runs for ten minutes a day. A comparison follows each six blocks.
    end = bot.now + 10m
    while bot.patrol.next_fetch_time() is some(time) and time < end {
      bot.now = max(bot.now, time)
      fetch = bot.patrol.next_fetch(bot.now) else panic("a fetch was promised for now")
      expect fetch.url == paid(1) or (number > 6 and number % 6 == 1) or number >= 30
      given = bot.patrol.report(fetch.ticket, usual_response(fetch.url), bot.now)
      expect given.all(instruction => instruction.link == paid(1))
    }

    expect not is_requested(bot.patrol, paid(1))
  }

  // Day 30 had a sixth block, whose rest outlasted the run.
  expect due_day(bot, story(1)) == 31 + 30
}

test "a kept site that goes down reaches a person on time, though all its links are asked for" {
  var bot = Bot.new(stories[..200])
  (status, reason) = each((403, Reason.blocked), (429, Reason.throttled))
  bot.run_on([("*", code(status))], 40)
  expect bot.rule_on_group(:keep, "news.example", reason).size == 200
  for url in stories[..200] { request(edit bot, url) }
  bot.run_on([("*", :no_answer)], 72)
  for url in stories[..200] {
    expect bot.decisions(url)[1..] == [(70, ask(:outage))]
    expect is_requested(bot.patrol, url) or bot.visits[url].any(time => time >= on_day(40))
  }
}

test "nor does asking for one every day send working links to a person" {
  var bot = bot_on_day(1, stories[..3] + [paid(1)])

  // The first two comparisons will fail, since /story/3 is the link that last worked.
  for number in 2..=40 {
    _ = bot.patrol.check_now(paid(1), bot.now)
    bot.run_against(number, (url, _, _) => {
      if url == home or url == story(3) { code(403) } else { usual_response(url) }
    })
  }

  for url in stories[..2] { bot.expect_working(url) }
}
