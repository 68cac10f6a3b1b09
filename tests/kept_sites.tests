// A site whose links were all kept for one trouble, and which then has a spell of another.

import ../src/evidence { Reason }
import ../src/policy { day }
import ../src/response { Response }
import ./helpers/bot { Bot }
import ./helpers/newspaper { day_of, on_day, pages_in }
import ./helpers/web { code, page }

const paper = "https://paper.example/"
const links: List<Text> = pages_in(paper, 2000)

// Every address gives the usual response, and the links are kept for it on day 40.
fn kept_site(urls: [Text], usual: Response = code(403), reason: Reason = :blocked) -> Bot {
  var bot = Bot.new(urls)
  bot.run_on([("*", usual)], 40)
  expect bot.rule_on_group(:keep, "paper.example", reason) == urls.sorted()
  bot.given.clear()
  bot
}

// Runs until day 405. Only the first fetch from this day on gets the odd response.
fn Bot.run_with_one(edit self, odd: Response, from_day: Int, usual: Response = code(403)) {
  var is_given = false
  @run_against(405, (_, now, _) => {
    if is_given or now < on_day(from_day) { return usual }
    is_given = true
    odd
  })

  expect is_given
}

fn Bot.expect_no_question(self) { expect @given.size == 0 and @patrol.questions().is_empty() }

test "one timeout, server error or 429 doesn't undo the year" {
  set_time_limit(120s)
  var bot = Bot { ..kept_site(links), restarts_daily: each(false, true) }
  bot.run_with_one(each(:no_answer, code(500), code(429)), from_day: 100)
  bot.expect_no_question()
  bot.run_on([("*", code(403))], 450)
  for url in links { bot.expect_asked(url, :blocked, 405, 407) }
}

test "nor does it on a site with few links" {
  var bot = kept_site(links[..each(1, 3, 20)])
  bot.run_with_one(:no_answer, from_day: 300)
  bot.expect_no_question()
}

test "nor does one block, on a site that was kept for its outage" {
  var bot = kept_site(links, usual: :no_answer, reason: :outage)
  bot.run_with_one(code(403), from_day: 100, usual: :no_answer)
  bot.expect_no_question()
}

test "nor do twenty days with no answer" {
  var bot = kept_site(links)
  bot.run_against(405, (_, now, _) => if 100 <= day_of(now) < 120 { :no_answer } else { code(403) })
  bot.expect_no_question()
}

test "short spells don't add up" {
  var bot = kept_site(links)
  bot.run_against(405, (_, now, _) => {
    code(if day_of(now) >= 60 and day_of(now) % 20 == 0 { 429 } else { 403 })
  })

  bot.expect_no_question()
}

test "a kept site that goes down for good reaches a person after the patience" {
  var bot = Bot { ..kept_site(links), restarts_daily: each(false, true) }
  bot.run_on([("*", code(403))], 100)
  bot.run_on([("*", :no_answer)], 200)
  for url in links { bot.expect_asked(url, :outage, 130, 132) }
}

test "that patience is the policy's, and starts again with one response of the kept kind" {
  var bot = kept_site(links)
  bot.policy.patience = 5 * day
  bot.restart()
  bot.run_against(120, (_, now, _) => {
    if day_of(now) < 100 or day_of(now) == 105 { code(403) } else { :no_answer }
  })

  for url in links { bot.expect_asked(url, :outage, 111, 112) }
}

test "a link whose year is over, or that was kept for something else, gets no more patience" {
  (expired, broken, current) = ("{paper}1", "{paper}2", "{paper}3")
  var bot = Bot.new([expired, broken, current])
  bot.run_on([(paper, page(1)), (broken, code(500)), ("*", code(403))], 40)
  expect bot.rule(:keep, expired).size == 1
  bot.run_on([(paper, page(1)), (broken, code(500)), ("*", code(403))], 350)
  expect bot.rule(:keep, broken).size == 1 and bot.rule(:keep, current).size == 1
  bot.given.clear()

  // These take all of the site's turns, and its trouble changes every day.
  for i in 0..300 { _ = bot.patrol.add("{paper}new/{i}", on_day(0)) }
  bot.run_against(450, (_, now, _) => code(if day_of(now) % 2 == 0 { 403 } else { 429 }))

  // The run began with a check on day 335. Throttling holds off the comparisons, so only a 429 can
  // send the site to a person.
  bot.expect_asked(broken, :throttled, 365, 366)
  bot.expect_asked(expired, :throttled, 405, 406)
  expect bot.given.get(current) is none
}

test "a link that's added later is asked about alone" {
  added = "{paper}new"
  var bot = kept_site(links)
  bot.run_on([("*", code(403))], 200)
  _ = bot.patrol.add(added, on_day(200))
  bot.run_on([("*", code(403))], 405)
  bot.expect_asked(added, :blocked, 200, 202)
  expect bot.given.size == 1
}

test "a kept site's pages are marked dead if they go missing" {
  var bot = kept_site(links)
  bot.run_on([("*", code(403))], 100)
  bot.run_on([(paper, page(1))], 150)

  // A link that was checked just before day 100 isn't due for a month.
  for url in links { bot.expect_dead(url, 145) }
  expect bot.given.values().map(given => day_of(given[0].at)).min() == 114
}

// It was saved before a site's kinds of trouble were told apart. Both sites have given 403 since
// day 0, and their links were kept for that on day 40. The other site then had one timeout on day
// 100, which sent its links to a person, who has just kept them for that outage.
const old_snapshot: [u8] = embed "day-102.snapshot"

test "a site in an older snapshot gets all of its patience" {
  var bot = Bot.from_snapshot(old_snapshot, 102)
  bot.run_against(200, (url, now, _) => {
    if url.starts_with(paper) and day_of(now) < 110 { :no_answer } else { code(403) }
  })

  for i in 0..40 {
    bot.expect_asked("https://other.example/{i}", :blocked, 132, 133)
  }

  expect bot.given.size == 40
}

table Trouble | reason: Reason | response: Response {
  forbidden   | :blocked       | code(403)
  captcha     | :blocked       | :blocked
  too_many    | :throttled     | code(429)
  crashing    | :outage        | code(500)
  silent      | :outage        | :no_answer
}

type Days = Int where 1 <= it <= 40

data Spell { trouble: Trouble, days: Days, restarts_daily: Bool }

// The site gets about a fetch a day, so none of these links has two turns, and each question is
// about the whole site.
test "a kept site is asked about just when other trouble has lasted for the patience" (
  usual: Trouble,
  spells: [Spell; 6],
) {
  set_time_limit(120s)
  urls = links[..300]
  var bot = kept_site(urls, usual.response, usual.reason)
  var other_since: Moment? = none, expected: (Moment, Reason)? = none
  for Spell { trouble, days, restarts_daily } in spells {
    bot.restarts_daily = restarts_daily
    bot.run_against(day_of(bot.now) + days, (_, now, _) => {
      other_since = if trouble.reason == usual.reason { none } else { other_since else now }
      if expected is none and other_since is some(since) and now - since >= 30 * day {
        expected = (now, trouble.reason)
      }

      trouble.response
    })

    if expected is some((time, reason)) {
      for url in urls {
        bot.expect_asked(url, reason, day_of(time), day_of(time) + 1)
      }

      expect bot.given.all((_, given) => given[0].at == time)
      return
    }

    bot.expect_no_question()
  }
}
