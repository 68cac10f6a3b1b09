// Runs a bot with many fetches open against an erratic web, and checks the rules in NOTES.md from
// the outside, going only by what was fetched, answered and instructed.

import random
import ../patrol { Fetch, Instruction, Patrol, Status }
import ../src/evidence { Decision, Question, Reason }
import ../src/policy { Policy, day }
import ../src/questions { Choice }
import ../src/response { Response }
import ./helpers/bot { restart }
import ./helpers/editor { Editor }
import ./helpers/erratic {
  ErraticWeb, error_page, home_page, links, path_of, pick, real_page, site_of,
}
import ./helpers/person { Person }
import ./helpers/visits { Visit, Visits, redirect_target }
import ./helpers/web { code }

// A plain model of how long a site is left alone.
data Rest { until: Moment = Moment.epoch(), backoff: Duration = 0s }

fn Rest.record(edit self, visit: Visit) {
  if [code(404), real_page, home_page, error_page].has(visit.response) {
    @backoff = 0s
  } else if redirect_target(visit) is some(target) {
    if site_of(target) != site_of(visit.url) { @backoff = 0s }
  } else if visit.response is not :abandoned {
    @backoff = min(max(2 * @backoff, 1m), day)
  }

  asked = if visit.response is :answer(answer) { answer.retry_after } else { 0s }
  @until = visit.at + max(10s, max(asked, @backoff))
}

type World {
  rng: random.Rng,
  web: ErraticWeb,
  patrol: Patrol,
  person: Person?,
  editor: Editor?,
  now: Moment = Moment.epoch(),
  open: List<Fetch> = [],
  rests: Map<Text, Rest> = Map.of(links, link => (site_of(link), Rest {})),
  visits: Visits = Visits.new(),
  instructions: List<Instruction> = [],
  // The questions that were asked about many links at once.
  site_questions: List<Decision> = [],
}

fn World.start_fetches(edit self) {
  while @patrol.next_fetch(@now) is some(fetch) {
    site = site_of(fetch.url)
    expect not @open.any(other => site_of(other.url) == site)
    expect @now >= @rests[site].until
    if @editor?.site_passed_by(fetch, @visits, @now) is some(passed) {
      expect @now < @rests[passed].until or @open.any(other => other.site == passed)
    }

    @open.push(fetch)
  }
}

fn World.report(edit self, fetch: Fetch, response: Response) {
  visit = Visit { url: fetch.url, response, at: @now }
  @rests[site_of(fetch.url)].record(visit)
  @visits.add(visit)

  before = @statuses()
  instructions = @patrol.report(fetch.ticket, response, @now)
  @check_new_failures(before)
  for instruction in instructions { @check(instruction) }
  if instructions is [_, ..] {
    // The first may be from a link's own check, and the rest are for the whole site.
    for instruction in instructions[1..] { @check_patience(instruction.link, site_of(fetch.url)) }
  }

  if edit @person is some(person) { person.hear(instructions, @patrol, @now) }
  if edit @editor is some(editor) { editor.look(@patrol, @visits, @now) }
  if instructions is [_, second, ..] { @site_questions.push(second.decision) }
  @instructions.append(instructions)
}

// A kept link doesn't go to a person with its site if that has given its trouble in the last month.
fn World.check_patience(self, link: Str, site: Str) {
  kept = @person?.kept_for(link, @now) else return
  if @visits.last_trouble(site, kept) is some(time) { expect @now - time > 30 * day }
}

fn expect_enough_days(times: [Moment]) {
  expect times.size >= 3 and times[times.size - 1] - times[0] >= 14 * day
  for i in 1..times.size { expect times[i] - times[i - 1] >= day }
}

fn World.check(self, instruction: Instruction) {
  link = instruction.link
  match instruction.decision {
    :mark_dead(times) => {
      expect_enough_days(times)
      for time in times { expect @visits.shows_failure(link, time) }
      expect not @visits.shows_success(link, times[0], @now)
    }
    :update(update) => {
      expect path_of(update.new_url) == path_of(link)
      expect_enough_days(update.seen)
      for time in update.seen { expect @visits.shows_move(link, update.new_url, time) }
    }
    :ask(_) => {}
  }
}

fn World.statuses(self) -> List<Status> {
  links.map(link => @patrol.status(link) else panic("a link has been dropped"))
}

// Each failure is checked as it's counted, since most never lead to a mark.
fn World.check_new_failures(self, before: [Status]) {
  for i, status in @statuses() {
    if status.failures == before[i].failures { continue }
    latest = status.failures.last() else continue
    expect status.failures == before[i].failures + [latest]
    expect @visits.shows_failure(links[i], latest)
  }
}

fn World.restart(edit self) {
  before = @statuses()
  restart(edit @patrol, @now)
  @open = []
  for _, edit rest in @rests { rest.until = max(rest.until, @now + 10s) }
  expect @statuses() == before
}

// Waits until the patrol has work. Only a site's rest may keep a link waiting after it's due.
fn World.wait(edit self) {
  next = @patrol.next_fetch_time() else panic("every link has been forgotten")
  for i, status in @statuses() {
    expect status.due <= @now + 30 * day

    // At worst it loses one turn, and waits both times behind 20 links at a fetch a day.
    // Requested links go ahead of all that.
    last = @visits.last_time(links[i]) else Moment.epoch()
    yielded = @editor?.time_taken_at(site_of(links[i]), since: last) else 0s
    expect @now - last - yielded <= 2 * (30 + 20) * day
    if status.due >= next { continue }

    if not (@visits.last_time(links[i]) is some(time) and time >= status.due) {
      site = site_of(links[i])
      expect @rests[site].until >= next

      // Nor is it passed over for ever. Each link that's ahead of it needs a few fetches.
      expect @visits.count_at(site, since: status.due) <= 5 * links.size
    } else {
      // Its check has begun, and may have been redirected to any site.
      expect @rests.any((_, rest) => rest.until >= next)
    }
  }

  if edit @editor is some(editor) { editor.wait(@visits, @now, max(@now, next)) }
  @now = max(@now, next)
}

fn World.step(edit self) {
  @start_fetches()
  @now += pick(edit @rng, [1s, 9s, 1m])
  if edit @person is some(person) { person.act(edit @patrol, @now) }
  if edit @editor is some(editor) { editor.act(edit @patrol, @now) }
  if @rng.chance(0.02) {
    @restart()
  } else if @rng.chance(0.01) {
    link = pick(edit @rng, links)
    expect @patrol.remove(link) and @patrol.add(link, @now)
    if edit @person is some(person) { person.forget(link) }
    if edit @editor is some(editor) { editor.forget(link) }
  } else if @open.is_empty() {
    @wait()
  } else {
    fetch = @open.swap_remove(@rng.below(@open.size))
    @report(fetch, @web.respond(fetch.url, @now))
  }
}

// Mends the web, and runs long enough for every link to be checked a few times.
fn World.recover(edit self) {
  end = @now + 100 * day
  while @now < end {
    @start_fetches()
    while @open.pop() is some(fetch) {
      @report(fetch, if path_of(fetch.url).starts_with("/story") { real_page } else { code(404) })
    }

    @wait()
  }
}

fn run(seed: Int, person: Person? = none, editor: Editor? = none) -> World {
  var world = World {
    rng: random.new(~seed),
    web: ErraticWeb.new(seed),
    patrol: Patrol.new(Policy {}),
    person,
    editor,
  }

  for link in links { _ = world.patrol.add(link, world.now) }
  while world.now < Moment.epoch() + 365 * day { world.step() }
  world.recover()
  world
}

test "the rules hold on an erratic web, and no link is forgotten" (seed: Int) {
  set_time_limit(120s)
  world = run(seed)
  for link in links { expect world.patrol.status(link)?.standing == :alive }
}

test "the erratic web leads to each kind of instruction, and of lasting trouble" {
  set_time_limit(120s)
  worlds = List.filled_by(12, seed => run(seed))
  decisions = worlds.flat_map(world => world.instructions.map(given => given.decision))
  expect decisions.any(decision => decision is :mark_dead(_))
  expect decisions.any(decision => decision is :update(_))
  expect decisions.any(decision => decision is :ask(_))
  for reason in [Reason.blocked, :throttled, :outage] {
    expect worlds.any(world => world.site_questions.has(:ask(Question { reason })))
  }
}

test "they still hold while a person rules on the questions" (seed: Int) {
  set_time_limit(120s)
  world = run(seed, Person.new(seed ^ 1))
  person = world.person else panic("it was given one")
  for link in links {
    expect world.patrol.status(link)?.standing
      == if person.has_retired_for_good(link) { :retired } else { :alive }
  }
}

test "that person makes use of each ruling" {
  set_time_limit(120s)

  // Only about one world in eight has an approval.
  people = List.filled_by(48, seed => run(seed, Person.new(seed ^ 1)).person)
  for choice in Choice.all {
    expect people.any(person => person?.used.has(choice) == true)
  }
}

test "they still hold while an editor asks for checks, and each request is answered" (seed: Int) {
  set_time_limit(120s)
  world = run(seed, Person.new(seed ^ 1), Editor.new(seed ^ 2))
  expect world.editor is some(editor) and editor.answered > 0
  expect not world.statuses().any(status => status.is_requested)
}
