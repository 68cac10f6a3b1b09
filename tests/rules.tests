// Runs a bot with many fetches open against an erratic web, and checks the rules in NOTES.md from
// the outside, going only by what was fetched, answered and instructed.

import random
import url
import ../patrol { Fetch, Instruction, Patrol }
import ../src/policy { Policy, day }
import ../src/response { Answer, Response }
import ../src/web { code, page, redirect }

const hosts: List<Text> = ["a.org", "www.a.org", "b.org", "c.org"]

// Each link has a path of its own, which it keeps through any redirect but one to a home page.
const links: List<Text> = List.filled_by(8, i => "http://{hosts[i % 4]}/story{i}")

const real_page = page(1)
const home_page = page(2)
const error_page = page(9)

data Visit { path: Text, response: Response, at: Moment }

type World {
  rng: random.Rng,
  patrol: Patrol,
  now: Moment = Moment.epoch(),
  open: List<Fetch> = [],
  rests_until: Map<Text, Moment> = Map(),
  visits: List<Visit> = [],
  instructions: List<Instruction> = [],
}

fn path_of(address: Str) -> Text { (url.parse(address) else panic("not an address")).path }

fn site_of(address: Str) -> Text {
  (url.parse(address)?.raw_host else panic("no host")).trim_prefix("www.")
}

fn World.pick<T: Copy>(edit self, items: [T]) -> T { items[@rng.below(items.size)] }

// Each address has a usual response, so that evidence builds up, and often gives another.
fn World.erratic_response(edit self, address: Str) -> Response {
  path = path_of(address)
  if @rng.chance(0.25) {
    host = @pick(hosts)
    return @pick([
      if path.starts_with("/story") { real_page } else { home_page },
      error_page,
      code(403),
      code(404),
      code(500),
      :answer(Answer { status: 429, retry_after: 5h }),
      redirect(301, "http://{host}/"),
      redirect(302, "http://{host}{path}"),
      :no_answer,
      :blocked,
      :abandoned,
    ])
  }

  match path {
    "/" => home_page
    "/story0" => real_page
    "/story1" => if address.starts_with("https") {
      real_page
    } else {
      redirect(301, "https://b.org{path}")
    }
    "/story2" => redirect(301, "/")
    "/story3" => code(403)
    else => if site_of(address) == "b.org" { error_page } else { code(404) }
  }
}

fn World.start_fetches(edit self) {
  while @patrol.next_fetch(@now) is some(fetch) {
    site = site_of(fetch.url)
    expect not @open.any(other => site_of(other.url) == site)
    expect @now >= (@rests_until.get(site) else @now)
    @open.push(fetch)
  }
}

fn World.report(edit self, fetch: Fetch, response: Response) {
  asked = if response is :answer(answer) { answer.retry_after } else { 0s }
  @rests_until[site_of(fetch.url)] = @now + max(asked, 10s)
  @visits.push(Visit { path: path_of(fetch.url), response, at: @now })
  for instruction in @patrol.report(fetch.ticket, response, @now) {
    @check(instruction)
    @instructions.push(instruction)
  }
}

fn World.check(self, instruction: Instruction) {
  path = path_of(instruction.link)
  visits = @visits.filter(visit => visit.path == path)
  match instruction.decision {
    :mark_dead(times) => {
      expect times.size >= 3 and times[times.size - 1] - times[0] >= 14 * day
      for i in 1..times.size { expect times[i] - times[i - 1] >= day }
      for time in times {
        expect visits.any(visit => visit.at == time and [code(404), error_page].has(visit.response))
      }

      expect not visits.any(visit => visit.at >= times[0] and visit.response == real_page)
    }
    :update(update) => expect path_of(update.new_url) == path
    :ask(_) => {}
  }
}

fn World.step(edit self) {
  @start_fetches()
  @now += @pick([1s, 9s, 1m])
  if @rng.chance(0.02) {
    @patrol = Patrol.restore(@patrol.save(), Policy {}, @now)
    @open = []
  } else if @rng.chance(0.01) {
    link = @pick(links)
    expect @patrol.remove(link) and @patrol.add(link, @now)
  } else if @open.is_empty() {
    @now = max(@now, @patrol.next_fetch_time() else panic("every link has been forgotten"))
  } else {
    fetch = @open.swap_remove(@rng.below(@open.size))
    @report(fetch, @erratic_response(fetch.url))
  }
}

// Mends the web, and runs long enough for every link to be checked a few times.
fn World.recover(edit self) {
  end = @now + 100 * day
  while @now < end {
    @start_fetches()
    while @open.pop() is some(fetch) {
      @report(fetch, if path_of(fetch.url).starts_with("/story") { real_page } else { code(404) })
    }

    @now = max(@now, @patrol.next_fetch_time() else panic("every link has been forgotten"))
  }
}

fn run(seed: Int) -> World {
  var world = World { rng: random.new(seed), patrol: Patrol.new(Policy {}) }
  for link in links { _ = world.patrol.add(link, world.now) }
  for _ in 0..1000 { world.step() }
  world.recover()
  world
}

test "the rules hold on an erratic web, and no link is forgotten" (seed: Int) {
  set_time_limit(120s)
  world = run(seed)
  for link in links { expect world.patrol.status(link)?.standing == :alive }
}

test "the erratic web leads to each kind of instruction" {
  decisions = [1, 2, 3].flat_map(seed => run(seed).instructions.map(given => given.decision))
  expect decisions.any(decision => decision is :mark_dead(_))
  expect decisions.any(decision => decision is :update(_))
  expect decisions.any(decision => decision is :ask(_))
}
