// A job that's too short to visit all of its sites in one run.

import ../patrol { Patrol }
import ../src/policy { Policy }
import ./helpers/bot { Bot, restart }
import ./helpers/newspaper { on_day, stories_at, usual_response }
import ./helpers/web { code, page }

// Restarts, waits for a minute and takes some fetches. Returns their sites.
fn run_on_day(edit patrol: Patrol, number: Int, fetches: Int, pause: Duration) -> List<Text> {
  restart(edit patrol, on_day(number))
  var sites = List<Text>()
  for i in 0..fetches {
    now = on_day(number) + 1m + i * pause
    fetch = patrol.next_fetch(now) else continue
    expect patrol.report(fetch.ticket, usual_response(fetch.url), now).is_empty()
    sites.push(fetch.site)
  }

  sites
}

test "three sites share two fetches a day" {
  sites: List<Text> = ["a.example", "b.example", "c.example"]
  links = sites.flat_map(site => stories_at("https://{site}/", 20))
  var patrol = Bot.new(links).patrol, visited = List<Text>()
  for number in 0..365 { visited.append(run_on_day(edit patrol, number, 2, 1m)) }
  for site in sites { expect visited.count(other => other == site) >= 200 }
  expect links.all(url => patrol.status(url)?.standing == :alive)
}

test "7,000 sites are all visited in two days of 6,000 fetches" {
  set_time_limit(120s)
  sites = List.filled_by(7000, i => "s{i.zero_pad(4)}.example")
  var patrol = Bot.new(sites.flat_map(site => stories_at("https://{site}/", 20))).patrol
  var visited = Set<Text>()
  for number in 0..2 { visited.extend(run_on_day(edit patrol, number, 6000, 100ms)) }
  expect visited.size == sites.size
}

type Few = Int where 0 <= it < 5

// A link is added with a due time up to two days either side of now. A fetch's number chooses its
// response.
type Step = add(Few, Few) | fetch(Few) | wait(Few) | restart

// No link gets a page, since a restart does forget the probes that those share.
test "a restart rests each known site, and doesn't change whose turn it is" (
  rounds: List<[Step; 8]>,
) {
  var steady = Patrol.new(Policy {}), restarted = Patrol.new(Policy {})
  var now = on_day(0), rested_at = now, known = Set<Text>(), resting = Set<Text>()
  for i, step in rounds.flat_map(round => copy round[..]) {
    match step {
      :add(site, due) => {
        (url, time) = ("https://s{site}.example/{i}", now + (due - 2) * 24h)
        expect steady.add(url, time) and restarted.add(url, time)
        known.add("s{site}.example")
      }
      :wait(minutes) => now += minutes * 1m
      :restart => {
        restart(edit restarted, now)
        (rested_at, resting) = (now + 10s, known)
      }
      :fetch(number) => {
        if now < rested_at {
          var early = copy restarted
          while early.next_fetch(now) is some(fetch) { expect not resting.has(fetch.site) }
          now = rested_at
        }

        expected = steady.next_fetch(now)
        expect restarted.next_fetch(now) == expected
        fetch = expected else continue
        usual = if fetch.url.ends_with("/") { page(0) } else { code(404) }
        response = [code(403), code(429), usual, usual, usual][number]
        expect restarted.report(fetch.ticket, response, now)
          == steady.report(fetch.ticket, response, now)
      }
    }
  }
}
