import ./src/evidence { Question, Update }
import ./src/response { Answer }
import ./tests/helpers/bot { Bot }
import ./tests/helpers/newspaper { day_of, on_day }
import ./tests/helpers/web { Web, code, page, redirect }

const link = "https://a.org/news/x"
const home = "https://a.org/"

test "a healthy link is checked once a month" {
  var bot = Bot.new([link])
  expect bot.standing(link) == :unchecked
  bot.run_on([(link, page(1))], 100)
  expect bot.given.is_empty()
  expect bot.standing(link) == :alive and bot.visits[link].size == 4
}

test "a missing page is marked dead after two weeks" {
  var bot = Bot.new([link])
  bot.run_on([(home, page(2))], 14)
  expect bot.given.is_empty() and bot.standing(link) == :suspect
  bot.run_on([(home, page(2))], 365)
  expect bot.instructions() is [Instruction { link: dead, decision: :mark_dead(days) }]
    and dead == link
    and days.map(day_of) == [0, 7, 14]
}

test "a moved page is updated after two weeks, under the spelling that was cited" {
  cited = "HTTPS://A.org/news/x#part"
  var bot = Bot.new([cited])
  web: Web = [(link, redirect(301, "https://b.org/x")), ("https://b.org/x", page(1))]
  bot.run_on(web, 14)
  expect bot.given.is_empty()
  bot.run_on(web, 365)
  expect bot.instructions()
      is [Instruction { link: moved, decision: :update(Update { new_url, .. }) }]
    and moved == cited
    and new_url == "https://b.org/x#part"
}

test "a year of blocks, throttling, outage or home redirects only leads to one question" {
  (response, reason) = each(
    (code(403), Reason.blocked),
    (code(429), Reason.throttled),
    (code(404), Reason.outage),
    (Response.no_answer, Reason.outage),
  )

  var bot = Bot.new([link])
  bot.run_on([("*", response)], 365)
  expect bot.instructions() == [Instruction { link, decision: :ask(Question { reason }) }]

  bot = Bot.new([link])
  bot.run_on([(home, page(2)), ("*", redirect(301, "/"))], 365)
  expect bot.instructions()
    == [Instruction { link, decision: :ask(Question { reason: :home_redirect }) }]
}

test "a redirect waits for its turn at the other site" {
  var patrol = Bot.new([link, "http://www.b.org/busy"]).patrol
  first = patrol.next_fetch(on_day(0)) else panic("a.org is ready")
  other = patrol.next_fetch(on_day(0)) else panic("b.org is ready")
  _ = patrol.report(first.ticket, redirect(301, "https://b.org/x"), on_day(0))
  expect patrol.next_fetch(on_day(1)) is none

  _ = patrol.report(other.ticket, code(429), on_day(1))
  expect patrol.next_fetch(on_day(1) + 59s) is none
  expect patrol.next_fetch(on_day(1) + 60s)?.url == "https://b.org/x"
}

test "a link that's removed during a fetch keeps its site busy, and starts afresh if it's added" {
  var patrol = Bot.new([link]).patrol
  fetch = patrol.next_fetch(on_day(0)) else panic("a.org is ready")
  expect patrol.remove(link) and not patrol.remove(link) and patrol.status(link) is none
  expect patrol.add(link, on_day(0)) and not patrol.add(link, on_day(0))
  expect patrol.urls() == [link]
  expect patrol.next_fetch(on_day(1)) is none

  expect patrol.report(fetch.ticket, code(403), on_day(1)).is_empty()
  expect patrol.status(link)?.standing == :unchecked
  expect patrol.next_fetch(on_day(2))?.url == link
}

test "a clock that's set back during a fetch doesn't shorten the rest" {
  var patrol = Bot.new([link]).patrol
  fetch = patrol.next_fetch(on_day(5)) else panic("a.org is ready")
  _ = patrol.report(fetch.ticket, code(404), on_day(4))
  expect patrol.next_fetch_time() == on_day(5) + 10s
}

test "bad input is refused, and a bad report leaves the fetch open" {
  expect Patrol.new(Policy { required_days: 0 }) fails :bad_policy(_)
  var patrol = Bot.new([link]).patrol
  expect patrol.add("a.org/x", on_day(0)) fails :bad_url

  fetch = patrol.next_fetch(on_day(0)) else panic("a.org is ready")
  expect patrol.report(fetch.ticket, code(each(0, 99, 1000)), on_day(0)) fails :bad_status
  expect patrol.report(fetch.ticket, page(1), on_day(0)) succeeds
  expect patrol.report(fetch.ticket, page(1), on_day(0)) fails :unknown_ticket
}

test "a large site that stays down is left in peace, and all its links go to a person" {
  urls = List.filled_by(500, i => "https://a.org/{i}/x")
  var bot = Bot.new(urls)
  bot.run_on([("*", :no_answer)], 30)
  expect bot.given.is_empty()

  bot.run_on([("*", :no_answer)], 60)
  asked = bot.instructions()
  expect asked.all(instruction => instruction.decision == :ask(Question { reason: :outage }))
  expect asked.map(instruction => instruction.link).sorted() == urls.sorted()
  expect bot.fetch_times.size <= 12 + 60
}

test "a site that has come back isn't taken to be down because it begins with a redirect" {
  urls = List.filled_by(50, i => "https://a.org/{i}/x")
  var bot = Bot.new(urls)
  bot.run_on([("*", :no_answer)], 3)
  expect bot.given.is_empty()

  // The bot is switched off for four weeks.
  fetch = bot.patrol.next_fetch(on_day(31)) else panic("a.org has rested")
  response = each(redirect(301, "https://www.a.org/x"), :abandoned)
  expect bot.patrol.report(fetch.ticket, response, on_day(31)).size == 0
}

fn Bot.probes_in(self, folder: Str) -> Int {
  @visits
    .map((url, times) => if url.starts_with("{folder}link-patrol-probe-") { times.size } else { 0 })
    .sum()
}

test "one probe a day serves a site's healthy links, but each error page gets its own" {
  var bot = Bot.new(["{link}1", "{link}2", "{link}3"])
  bot.run_on([("{link}*", page(1)), (home, page(2)), ("*", page(9))], 1)
  expect bot.probes_in(home) == 1 and bot.probes_in("{home}news/") == 1

  bot.run_on([("{link}1", page(1)), (home, page(2)), ("*", page(9))], 31)
  expect bot.probes_in(home) == 4 and bot.probes_in("{home}news/") == 2
  expect bot.standing("{link}1") == :alive and bot.standing("{link}3") == :suspect
}

test "evidence survives a restart, and an instruction isn't repeated after one" {
  var bot = Bot.new([link])
  bot.run_on([(home, page(2))], 10)
  expect bot.given.is_empty()
  bot.restart()
  bot.run_on([(home, page(2))], 15)
  expect bot.instructions() is [Instruction { decision: :mark_dead(_), .. }]
  bot.restart()
  bot.run_on([(home, page(2))], 100)
  expect bot.instructions().size == 1 and bot.standing(link) == :dead
}

test "a success isn't lost if the bot restarts before its check has ended" {
  var bot = Bot.new([link])
  bot.run_on([(home, page(2))], 10)
  bot.now = on_day(15)
  fetch = bot.patrol.next_fetch(bot.now) else panic("the third check is due")
  _ = bot.patrol.report(fetch.ticket, page(1), bot.now)
  bot.restart()
  bot.run_on([(home, page(2))], 50)
  expect bot.given.is_empty()
}

test "after a restart, an open fetch is made again, and every site rests first" {
  var bot = Bot.new([link, "https://b.org/x"])
  open = bot.patrol.next_fetch(on_day(0)) else panic("a.org is ready")
  throttled = bot.patrol.next_fetch(on_day(0)) else panic("b.org is ready")
  _ = bot.patrol.report(throttled.ticket, :answer(Answer { status: 429, retry_after: 1h }), bot.now)
  _ = bot.patrol.add("https://b.org/y", on_day(0))
  bot.restart()

  expect bot.patrol.next_fetch_time() == on_day(0) + 10s
  expect bot.patrol.next_fetch(on_day(0) + 10s)?.url == link
  expect bot.patrol.report(open.ticket, page(1), on_day(0) + 10s) fails :unknown_ticket
  expect bot.patrol.next_fetch_time() == on_day(0) + 1h
}

test "a snapshot that's cut short or has a flipped bit is refused" {
  saved = Bot.new([link]).patrol.save()
  for at in 0..saved.size {
    var flipped = copy saved
    flipped[at] ^= 1
    expect Patrol.restore(flipped, Policy {}, on_day(0)) fails :damaged_snapshot
    expect Patrol.restore(saved[..at], Policy {}, on_day(0)) fails :damaged_snapshot
  }
}

test "a link whose fetch was open at a restart can be removed" {
  var bot = Bot.new([link])
  expect bot.patrol.next_fetch(on_day(0)) is not none
  bot.restart()
  expect bot.patrol.remove(link) and bot.patrol.next_fetch_time() is none
}

test "a resolver that refuses its home page is shown to be up by a link that it sends on" {
  (working, missing) = ("https://doi.example/1", "https://doi.example/2")
  var bot = Bot.new([working])
  _ = bot.patrol.add(missing, on_day(1))
  web: Web = [("https://doi.example/", code(403)), (working, redirect(302, link)), (link, page(1))]
  bot.run_on(web, 16)
  expect bot.instructions() is [Instruction { link: dead, decision: :mark_dead(_) }]
    and dead == missing
}

// It was saved before addresses were hashed. The store's home page was served on day 10, for
// another link's sake.
const old_snapshot: [u8] = embed "tests/day-11.snapshot"

test "a success in an older snapshot still counts" {
  patrol = Bot.from_snapshot(old_snapshot, 11).patrol
  store = "https://files.example/"
  expect patrol.status(store)?.failures.size == 2
  expect Address.parse(store) is some(address)
    and patrol.served.since(address, on_day(10))
    and not patrol.served.since(address, on_day(11))
}
