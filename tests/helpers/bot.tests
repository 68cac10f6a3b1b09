// A bot that fetches as soon as it may and is answered at once, and what it has seen and been told.

import ../../patrol { Instruction, Patrol }
import ../../src/evidence { Decision, Question, Reason, Standing }
import ../../src/policy { Policy, day }
import ../../src/questions { Choice, GroupName, Ruling, Settled }
import ../../src/response { Response }
import ./newspaper { Newspaper, day_of, home, on_day }
import ./web { Web, code, page }

pub data Given { instruction: Instruction, at: Moment }

pub data Bot {
  patrol: Patrol,
  policy: Policy = Policy {},
  restarts_daily: Bool = false,
  now: Moment = Moment.epoch(),
  // Every block rests its site for at least a minute.
  blocked_until: Map<Text, Moment> = Map(),
  fetch_times: List<Moment> = [],
  visits: Map<Text, List<Moment>> = Map(),
  // The visits that were answered with a 200.
  served: Map<Text, List<Moment>> = Map(),
  // The instructions about each link.
  given: Map<Text, List<Given>> = Map(),
}

pub fn Bot.new(urls: [Text], restarts_daily: Bool = false, policy: Policy = Policy {}) -> Bot {
  var patrol = Patrol.new(policy)
  for url in urls { _ = patrol.add(url, on_day(0)) }
  Bot { patrol, policy, restarts_daily }
}

// Carries on from a snapshot that an earlier release saved on this day.
pub fn Bot.from_snapshot(saved: [u8], number: Int) -> Bot {
  Bot { patrol: Patrol.restore(saved, Policy {}, on_day(number)), now: on_day(number) }
}

pub fn restart(edit patrol: Patrol, now: Moment, policy: Policy = Policy {}) {
  patrol = Patrol.restore(patrol.save(), policy, now)
}

pub fn Bot.restart(edit self) { restart(edit @patrol, @now, @policy) }

pub fn Bot.run(edit self, site: Newspaper, until_day: Int = 120) {
  @run_against(until_day, (url, now, _) => site.respond(url, now))
}

// For sites that are given by their routes. The newspaper's home page works, unless one covers it.
pub fn Bot.run_on(edit self, routes: Web, until_day: Int = 120) {
  all_routes = routes + [(home, page(0))]
  @run_against(until_day, (url, _, _) => web.respond(all_routes, url))
}

// For a site whose answers depend on what the patrol is doing.
pub fn Bot.run_against(edit self, until_day: Int, respond: fn(Str, Moment, Patrol) -> Response) {
  for number in day_of(@now)..until_day {
    @run_until(on_day(number + 1), [], respond)
    if @restarts_daily { @restart() }
  }
}

// A job like linkbot's, which restarts as each day begins, asks for some links and runs for a
// while. It may also ask for them again after every fetch.
pub data Job { length: Duration = 10m, asks_for: List<Text> = [], keeps_asking: Bool = false }

pub fn Bot.run_job(edit self, job: Job, until_day: Int, respond: fn(Str, Moment) -> Response) {
  for number in day_of(@now)..until_day {
    @restart()
    for url in job.asks_for { _ = @patrol.check_now(url, @now) }
    asks_again = if job.keeps_asking { job.asks_for[..] } else { [] }
    @run_until(@now + job.length, asks_again, (url, now, _) => respond(url, now))
    @now = on_day(number + 1)
  }
}

fn Bot.run_until(
  edit self,
  end: Moment,
  asks_again: [Text],
  respond: fn(Str, Moment, Patrol) -> Response,
) {
  while @patrol.next_fetch_time() is some(time) and time < end {
    @now = max(@now, time)
    fetch = @patrol.next_fetch(@now) else panic("a fetch was promised for now")
    response = respond(fetch.url, @now, @patrol)
    expect @now >= (@blocked_until.get(fetch.site) else @now)
    if response == code(403) or response is :blocked { @blocked_until[fetch.site] = @now + 1m }

    @fetch_times.push(@now)
    @visits.get_or_insert(fetch.url, []).push(@now)
    if response is :answer(answer) and answer.status == 200 {
      @served.get_or_insert(fetch.url, []).push(@now)
    }

    for instruction in @patrol.report(fetch.ticket, response, @now) {
      @given.get_or_insert(instruction.link, []).push(Given { instruction, at: @now })
    }

    for url in asks_again { _ = @patrol.check_now(url, @now) }
  }

  @now = end
}

// The open question about a link.
pub fn Bot.question(self, url: Str) -> Question? {
  listed = @patrol.questions().flat_map(group => group.questions)
  listed.first_where(open => open.link == url)?.asked.question
}

pub fn Bot.standing(self, url: Str) -> Standing? { @patrol.status(url)?.standing }

// Every instruction so far, a link at a time.
pub fn Bot.instructions(self) -> List<Instruction> {
  @given.values().flat_map(all => all.map(given => given.instruction))
}

// The instructions about a link, with their days.
pub fn Bot.decisions(self, url: Str) -> List<(Int, Decision)> {
  (@given.get(url) else []).map(given => (day_of(given.at), given.instruction.decision))
}

// A ruling's time is when it's given, unless the person saw the list on an earlier day.
pub fn Bot.rule(edit self, choice: Choice, url: Str, seen_on: Int? = none) -> List<Settled> {
  @patrol.rule(Ruling { choice, subject: :link(url), time: seen_on.map(on_day) else @now }, @now)
}

pub fn Bot.rule_on_group(
  edit self,
  choice: Choice,
  site: Str,
  reason: Reason,
  seen_on: Int? = none,
) -> List<Text> {
  ruling = Ruling {
    choice,
    subject: :group(GroupName { site, reason }),
    time: seen_on.map(on_day) else @now,
  }

  @patrol.rule(ruling, @now).map(settled => settled.link)
}

// The longest that an address has gone without a visit, from day 0 until now.
pub fn Bot.longest_wait(self, url: Str) -> Duration {
  var longest = 0s, last = on_day(0)
  for time in (@visits.get(url) else []) + [@now] {
    longest = max(longest, time - last)
    last = time
  }

  longest
}

pub fn Bot.expect_working(self, url: Str) {
  expect @given.get(url) is none
  expect @longest_wait(url) <= 32 * day
}

pub fn Bot.expect_asked(self, url: Str, reason: Reason, first_day: Int, last_day: Int) {
  expect @given.get(url) is some([only])
    and only.instruction.decision == :ask(Question { reason })
    and on_day(first_day) <= only.at <= on_day(last_day)
}

// Expects one question, which says where the link has moved to.
pub fn Bot.expect_unconfirmed(self, url: Str, new_url: Str, number: Int) {
  expect @given.get(url) is some([only])
    and only.instruction.decision == :ask(Question { reason: :unconfirmed_move, new_url })
    and on_day(number) <= only.at < on_day(number + 1)
}

pub fn Bot.expect_updated(self, url: Str, new_url: Str, number: Int) {
  expect @given.get(url) is some([only])
    and only.instruction.decision is :update(update)
    and update.new_url == new_url
    and on_day(number) <= only.at < on_day(number + 1)
}

pub fn Bot.expect_dead(self, url: Str, last_day: Int) {
  expect @given.get(url) is some([only])
    and only.instruction.decision is :mark_dead(_)
    and only.at <= on_day(last_day)
}
