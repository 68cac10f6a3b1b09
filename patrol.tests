import ./src/evidence { Question, Update }
import ./src/response { Answer }
import ./tests/helpers/web { Web, code, page, redirect, respond }

const link = "https://a.org/news/x"
const home = "https://a.org/"

fn on_day(number: Int) -> Moment { Moment.epoch() + number * day }

// A bot that makes each request as soon as it may, and gets its answer at once.
type Bot { patrol: Patrol, now: Moment = Moment.epoch(), fetched: List<Text> = [] }

fn Bot.new(urls: [Str]) -> Bot {
  var patrol = Patrol.new(Policy {})
  for url in urls { _ = patrol.add(url, on_day(0)) }
  Bot { patrol }
}

fn Bot.run(edit self, web: Web, until_day: Int) -> List<Instruction> {
  var instructions = List<Instruction>()
  while @patrol.next_fetch_time() is some(time) and time < on_day(until_day) {
    @now = max(@now, time)
    fetch = @patrol.next_fetch(@now) else panic("a fetch was promised for now")
    @fetched.push(fetch.url)
    instructions.append(@patrol.report(fetch.ticket, respond(web, fetch.url), @now))
  }

  instructions
}

fn Bot.standing(self, url: Str) -> Standing? { @patrol.status(url)?.standing }

test "a healthy link is checked once a month" {
  var bot = Bot.new([link])
  expect bot.standing(link) == :unchecked
  expect bot.run([(link, page(1))], 100).is_empty()
  expect bot.standing(link) == :alive and bot.fetched.count(url => url == link) == 4
}

test "a missing page is marked dead after two weeks" {
  var bot = Bot.new([link])
  expect bot.run([(home, page(2))], 14).is_empty() and bot.standing(link) == :suspect
  expect bot.run([(home, page(2))], 365) is [Instruction { link: dead, decision: :mark_dead(days) }]
    and dead == link
    and days.map(time => (time - on_day(0)) / day) == [0, 7, 14]
}

test "a moved page is updated after two weeks, under the spelling that was cited" {
  cited = "HTTPS://A.org/news/x#part"
  var bot = Bot.new([cited])
  web: Web = [(link, redirect(301, "https://b.org/x")), ("https://b.org/x", page(1))]
  expect bot.run(web, 14).is_empty()
  expect bot.run(web, 365)
      is [Instruction { link: moved, decision: :update(Update { new_url, .. }) }]
    and moved == cited
    and new_url == "https://b.org/x#part"
}

test "a year of blocks, throttling, outage or home redirects only leads to one question" {
  (response, reason) = each(
    (code(403), Reason.blocked),
    (code(429), Reason.throttled),
    (code(404), Reason.outage),
    (Response.no_answer, Reason.outage),
  )

  var bot = Bot.new([link])
  expect bot.run([("*", response)], 365)
    == [Instruction { link, decision: :ask(Question { reason }) }]

  bot = Bot.new([link])
  expect bot.run([(home, page(2)), ("*", redirect(301, "/"))], 365)
    == [Instruction { link, decision: :ask(Question { reason: :home_redirect }) }]
}

test "a redirect waits for its turn at the other site" {
  var patrol = Bot.new([link, "http://www.b.org/busy"]).patrol
  first = patrol.next_fetch(on_day(0)) else panic("a.org is ready")
  other = patrol.next_fetch(on_day(0)) else panic("b.org is ready")
  _ = patrol.report(first.ticket, redirect(301, "https://b.org/x"), on_day(0))
  expect patrol.next_fetch(on_day(1)) is none

  _ = patrol.report(other.ticket, code(429), on_day(1))
  expect patrol.next_fetch(on_day(1) + 59s) is none
  expect patrol.next_fetch(on_day(1) + 60s)?.url == "https://b.org/x"
}

test "a link that's removed during a fetch keeps its site busy, and starts afresh if it's added" {
  var patrol = Bot.new([link]).patrol
  fetch = patrol.next_fetch(on_day(0)) else panic("a.org is ready")
  expect patrol.remove(link) and not patrol.remove(link) and patrol.status(link) is none
  expect patrol.add(link, on_day(0)) and not patrol.add(link, on_day(0))
  expect patrol.urls() == [link]
  expect patrol.next_fetch(on_day(1)) is none

  expect patrol.report(fetch.ticket, code(403), on_day(1)).is_empty()
  expect patrol.status(link)?.standing == :unchecked
  expect patrol.next_fetch(on_day(2))?.url == link
}

test "a clock that's set back during a fetch doesn't shorten the rest" {
  var patrol = Bot.new([link]).patrol
  fetch = patrol.next_fetch(on_day(5)) else panic("a.org is ready")
  _ = patrol.report(fetch.ticket, code(404), on_day(4))
  expect patrol.next_fetch_time() == on_day(5) + 10s
}

test "bad input is refused, and a bad report leaves the fetch open" {
  expect Patrol.new(Policy { required_days: 0 }) fails :bad_policy(_)
  var patrol = Bot.new([link]).patrol
  expect patrol.add("a.org/x", on_day(0)) fails :bad_url

  fetch = patrol.next_fetch(on_day(0)) else panic("a.org is ready")
  expect patrol.report(fetch.ticket, code(each(0, 99, 1000)), on_day(0)) fails :bad_status
  expect patrol.report(fetch.ticket, page(1), on_day(0)) succeeds
  expect patrol.report(fetch.ticket, page(1), on_day(0)) fails :unknown_ticket
}

test "a large site that stays down is left in peace, and all its links go to a person" {
  urls = List.filled_by(500, i => "https://a.org/{i}/x")
  var bot = Bot.new(urls.map(url => url[..]))
  expect bot.run([("*", :no_answer)], 30).is_empty()

  asked = bot.run([("*", :no_answer)], 60)
  expect asked.all(instruction => instruction.decision == :ask(Question { reason: :outage }))
  expect asked.map(instruction => instruction.link).sorted() == urls.sorted()
  expect bot.fetched.size <= 12 + 60
}

test "a site that has come back isn't taken to be down because it begins with a redirect" {
  urls = List.filled_by(50, i => "https://a.org/{i}/x")
  var bot = Bot.new(urls.map(url => url[..]))
  expect bot.run([("*", :no_answer)], 3).is_empty()

  // The bot is switched off for four weeks.
  fetch = bot.patrol.next_fetch(on_day(31)) else panic("a.org has rested")
  response = each(redirect(301, "https://www.a.org/x"), :abandoned)
  expect bot.patrol.report(fetch.ticket, response, on_day(31)).size == 0
}

fn Bot.probes_in(self, folder: Str) -> Int {
  @fetched.count(url => url.starts_with("{folder}link-patrol-probe-"))
}

test "one probe a day serves a site's healthy links, but each error page gets its own" {
  var bot = Bot.new(["{link}1", "{link}2", "{link}3"])
  _ = bot.run([("{link}*", page(1)), (home, page(2)), ("*", page(9))], 1)
  expect bot.probes_in(home) == 1 and bot.probes_in("{home}news/") == 1

  _ = bot.run([("{link}1", page(1)), (home, page(2)), ("*", page(9))], 31)
  expect bot.probes_in(home) == 4 and bot.probes_in("{home}news/") == 2
  expect bot.standing("{link}1") == :alive and bot.standing("{link}3") == :suspect
}

fn Bot.restart(edit self) { @patrol = Patrol.restore(@patrol.save(), Policy {}, @now) }

test "evidence survives a restart, and an instruction isn't repeated after one" {
  var bot = Bot.new([link])
  expect bot.run([(home, page(2))], 10).is_empty()
  bot.restart()
  expect bot.run([(home, page(2))], 15) is [Instruction { decision: :mark_dead(_), .. }]
  bot.restart()
  expect bot.run([(home, page(2))], 100).is_empty() and bot.standing(link) == :dead
}

test "a success isn't lost if the bot restarts before its check has ended" {
  var bot = Bot.new([link])
  _ = bot.run([(home, page(2))], 10)
  bot.now = on_day(15)
  fetch = bot.patrol.next_fetch(bot.now) else panic("the third check is due")
  _ = bot.patrol.report(fetch.ticket, page(1), bot.now)
  bot.restart()
  expect bot.run([(home, page(2))], 50).is_empty()
}

test "after a restart, an open fetch is made again, and every site rests first" {
  var bot = Bot.new([link, "https://b.org/x"])
  open = bot.patrol.next_fetch(on_day(0)) else panic("a.org is ready")
  throttled = bot.patrol.next_fetch(on_day(0)) else panic("b.org is ready")
  _ = bot.patrol.report(throttled.ticket, :answer(Answer { status: 429, retry_after: 1h }), bot.now)
  _ = bot.patrol.add("https://b.org/y", on_day(0))
  bot.restart()

  expect bot.patrol.next_fetch_time() == on_day(0) + 10s
  expect bot.patrol.next_fetch(on_day(0) + 10s)?.url == link
  expect bot.patrol.report(open.ticket, page(1), on_day(0) + 10s) fails :unknown_ticket
  expect bot.patrol.next_fetch_time() == on_day(0) + 1h
}

test "a snapshot that's cut short or has a flipped bit is refused" {
  saved = Bot.new([link]).patrol.save()
  for at in 0..saved.size {
    var flipped = copy saved
    flipped[at] ^= 1
    expect Patrol.restore(flipped, Policy {}, on_day(0)) fails :damaged_snapshot
    expect Patrol.restore(saved[..at], Policy {}, on_day(0)) fails :damaged_snapshot
  }
}

test "a link whose fetch was open at a restart can be removed" {
  var bot = Bot.new([link])
  expect bot.patrol.next_fetch(on_day(0)) is not none
  bot.restart()
  expect bot.patrol.remove(link) and bot.patrol.next_fetch_time() is none
}

test "a resolver that refuses its home page is shown to be up by a link that it sends on" {
  (working, missing) = ("https://doi.example/1", "https://doi.example/2")
  var bot = Bot.new([working])
  _ = bot.patrol.add(missing, on_day(1))
  web: Web = [("https://doi.example/", code(403)), (working, redirect(302, link)), (link, page(1))]
  expect bot.run(web, 16) is [Instruction { link: dead, decision: :mark_dead(_) }]
    and dead == missing
}

// It was saved before addresses were hashed. The store's home page was served on day 10, for
// another link's sake.
const old_snapshot: [u8] = embed "tests/day-11.snapshot"

test "a success in an older snapshot still counts" {
  patrol = Patrol.restore(old_snapshot, Policy {}, on_day(11))
  store = "https://files.example/"
  expect patrol.status(store)?.failures.size == 2
  expect Address.parse(store) is some(address)
    and patrol.served.since(address, on_day(10))
    and not patrol.served.since(address, on_day(11))
}
