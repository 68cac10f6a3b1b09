// A job that's too short to visit all of its sites in one run.

import ../patrol { Patrol }
import ../src/policy { Policy }
import ./newspaper { Bot, on_day, stories_at, usual_response }

// Restarts, waits for a minute and takes some fetches. Returns their sites.
fn run_on_day(edit patrol: Patrol, number: Int, fetches: Int, pause: Duration) -> List<Text> {
  patrol = Patrol.restore(patrol.save(), Policy {}, on_day(number))
  var sites = List<Text>()
  for i in 0..fetches {
    now = on_day(number) + 1m + i * pause
    fetch = patrol.next_fetch(now) else continue
    expect patrol.report(fetch.ticket, usual_response(fetch.url), now).is_empty()
    sites.push(fetch.site)
  }

  sites
}

test "three sites share two fetches a day" {
  sites: List<Text> = ["a.example", "b.example", "c.example"]
  links = sites.flat_map(site => stories_at("https://{site}/", 20))
  var patrol = Bot.new(links).patrol, visited = List<Text>()
  for number in 0..365 { visited.append(run_on_day(edit patrol, number, 2, 1m)) }
  for site in sites { expect visited.count(other => other == site) >= 200 }
  expect links.all(url => patrol.status(url)?.standing == :alive)
}

test "7,000 sites are all visited in two days of 6,000 fetches" {
  set_time_limit(120s)
  sites = List.filled_by(7000, i => "s{i.zero_pad(4)}.example")
  var patrol = Bot.new(sites.flat_map(site => stories_at("https://{site}/", 20))).patrol
  var visited = Set<Text>()
  for number in 0..2 { visited.extend(run_on_day(edit patrol, number, 6000, 100ms)) }
  expect visited.size == sites.size
}
