fn at(seconds: Int) -> Moment { Moment.epoch() + seconds * 1s }

fn resting_until(seconds: Int) -> Pace {
  var pace = Pace.new()
  pace.rest_until(at(seconds))
  pace
}

test "a site serves one request at a time, and rests between them" {
  var schedule = Schedule.new()
  schedule.enqueue("a.org", "later", at(2))
  schedule.enqueue("a.org", "sooner", at(1))
  expect schedule.start(at(0)) is none and schedule.next_start() == at(1)
  expect schedule.start(at(5))?.link == "sooner"
  expect schedule.start(at(1_000_000)) is none and schedule.next_start() is none

  schedule.finish("a.org", resting_until(20))
  expect schedule.start(at(19)) is none
  expect schedule.start(at(20))?.link == "later"
}

test "a busy site doesn't hold up another" {
  var schedule = Schedule.new()
  schedule.enqueue("a.org", "a1", at(0))
  schedule.enqueue("a.org", "a2", at(0))
  schedule.enqueue("b.org", "b1", at(1))
  expect schedule.start(at(1))?.link == "a1"
  expect schedule.start(at(1))?.link == "b1"
  expect schedule.links_waiting_at("a.org") == ["a2"]
}

test "a link that leaves the queue isn't served" {
  var schedule = Schedule.new()
  schedule.enqueue("a.org", "a1", at(0))
  schedule.dequeue("a.org", "a1", at(0))
  expect schedule.next_start() is none
}
