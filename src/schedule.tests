import ../tests/helpers/web { page }
import ./address { Address }
import ./policy { Policy }

fn at(seconds: Int) -> Moment { Moment.epoch() + seconds * 1s }

fn resting_until(seconds: Int) -> Pace {
  address = Address.parse("https://a.org/") else panic("it's valid")
  var pace = Pace.new()
  pace.record(address, page(1), at(seconds - 1), Policy { site_gap: 1s })
  pace
}

test "a site serves one fetch at a time, and rests between them" {
  var schedule = Schedule.new(), precedence = Precedence.new()
  schedule.enqueue("a.org", "later", at(2))
  schedule.enqueue("a.org", "sooner", at(1))
  expect schedule.start(at(0), edit precedence) is none and schedule.next_start() == at(1)
  expect schedule.start(at(5), edit precedence)?.link == "sooner"
  expect schedule.start(at(1_000_000), edit precedence) is none and schedule.next_start() is none

  schedule.finish("a.org", resting_until(20))
  expect schedule.start(at(19), edit precedence) is none
  expect schedule.start(at(20), edit precedence)?.link == "later"
}

test "a busy site doesn't hold up another" {
  var schedule = Schedule.new(), precedence = Precedence.new()
  schedule.enqueue("a.org", "a1", at(0))
  schedule.enqueue("a.org", "a2", at(0))
  schedule.enqueue("b.org", "b1", at(1))
  expect schedule.start(at(1), edit precedence)?.link == "a1"
  expect schedule.start(at(1), edit precedence)?.link == "b1"
  expect schedule.links_waiting_at("a.org") == ["a2"]
}

test "a link that leaves the queue isn't served" {
  var schedule = Schedule.new()
  schedule.enqueue("a.org", "a1", at(0))
  schedule.dequeue("a.org", "a1", at(0))
  expect schedule.next_start() is none
}

test "a requested link goes ahead on any site, but waits for its own site's rest" {
  var schedule = Schedule.new(), precedence = Precedence.new()
  schedule.enqueue("a.org", "oldest", at(0))
  schedule.enqueue("b.org", "older", at(1))
  schedule.enqueue("b.org", "second", at(5), request: 2)
  schedule.enqueue("c.org", "first", at(5), request: 1)
  schedule.finish("c.org", resting_until(20))
  expect schedule.start(at(19), edit precedence)?.link == "second"
  expect schedule.start(at(20), edit precedence)?.link == "first"
  expect schedule.start(at(20), edit precedence)?.link == "oldest"
  expect schedule.start(at(20), edit precedence) is none
}

type SiteNumber = Int where 0 <= it < 4
type Second = Int where 0 <= it < 10

type Step =
  | enqueue(SiteNumber, Second, Second?)
  | dequeue(Second)
  | start(Second)
  | finish(SiteNumber, Second)

data Waiting { site: Text, link: Text, due: Moment, request: Int? }

// A plain model, which searches all of the links for each turn.
data Model {
  waiting: List<Waiting> = [],
  open: Set<Text> = Set(),
  rests: Map<Text, Moment> = Map(),
}

fn Model.ready_at(self, site: Str) -> Moment {
  due = @waiting.filter(w => w.site == site).map(w => w.due).min() else panic("a link waits there")
  max(due, @rests.get(site) else due)
}

fn Model.start(edit self, now: Moment) -> Turn? {
  ready = @waiting.filter(w => not @open.has(w.site) and @ready_at(w.site) <= now)
  first = try ready.min_by(
    w => (w.request is none, w.request else 0, @ready_at(w.site), w.site[..], w.due, w.link[..])
  )

  @waiting.retain(w => w.link != first.link)
  @open.add(first.site)
  Turn { site: first.site, link: first.link }
}

test "the turns match a plain model, even if the clock jumps about" (rounds: List<[Step; 8]>) {
  var schedule = Schedule.new(), precedence = Precedence.new(), model = Model {}
  for i, step in rounds.flat_map(round => copy round[..]) {
    match step {
      :enqueue(site, due, urgency) => {
        request = urgency.map(number => number * 1_000_000 + i)
        schedule.enqueue("{site}", "{i}", at(due), request)
        model.waiting.push(Waiting { site: "{site}", link: "{i}", due: at(due), request })
      }
      :dequeue(position) => if position < model.waiting.size {
        Waiting { site, link, due, request } = model.waiting.remove(position)
        schedule.dequeue(site, link, due, request)
      }
      :start(now) => {
        expect schedule.start(at(now), edit precedence) == model.start(at(now))
      }
      :finish(site, end) => {
        schedule.finish("{site}", resting_until(end))
        model.open.swap_remove("{site}")
        model.rests["{site}"] = at(end)
      }
    }
  }
}
