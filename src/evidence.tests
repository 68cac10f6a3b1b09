import ./policy { day }

fn on_day(number: Int) -> Moment { Moment.epoch() + number * day }

// Records each verdict on its day, and returns the decisions with their days.
fn decisions(checks: [(Int, Verdict)], policy: Policy = Policy {}) -> List<(Int, Decision)> {
  var evidence = Evidence.new(), made = List<(Int, Decision)>()
  for (number, verdict) in checks {
    if evidence.record(verdict, on_day(number), policy) is some(decision) {
      made.push((number, decision))
    }
  }

  made
}

fn dead_on(days: [Int]) -> Decision { :mark_dead(days.map(on_day)) }

test "three failures over two weeks mark a link dead, once" {
  expect decisions([(0, :missing), (7, :missing), (14, :missing), (21, :missing)])
    == [(14, dead_on([0, 7, 14]))]
}

test "failures have to be both enough and spread over the span" {
  expect decisions([(0, :missing), (400, :missing)]).is_empty()
  expect decisions([(0, :missing), (1, :missing), (13, :missing), (14, :missing)])
    == [(14, dead_on([0, 1, 13, 14]))]
}

test "failures on both sides of one midnight count once" {
  policy = Policy { required_days: 2, evidence_span: 0s }
  var evidence = Evidence.new()
  expect evidence.record(:missing, on_day(1) - 1m, policy) is none
  expect evidence.record(:missing, on_day(1) + 1m, policy) is none
  expect evidence.record(:missing, on_day(2) - 1m, policy) is some(:mark_dead(_))
}

test "a clock that jumps back adds no failures" {
  expect decisions([(100, :missing), (0, :missing), (50, :missing), (100, :missing)]).is_empty()
}

test "a success starts the count again, even a doubtful one" {
  success = each(Verdict.alive, :doubtful(:unverified))
  expect decisions([(0, :missing), (7, :missing), (8, success), (14, :missing), (21, :missing)])
    .is_empty()
}

test "a check that learned nothing neither counts nor starts the count again" {
  nothing = Verdict.unknown(each(Reason.blocked, :throttled, :outage, :broken))
  expect decisions([(0, :missing), (7, :missing), (14, nothing), (21, :missing)])
    == [(21, dead_on([0, 7, 21]))]
}

test "a link that's in question is checked sooner" {
  var evidence = Evidence.new()
  _ = evidence.record(:alive, on_day(0), Policy {})
  expect evidence.time_to_next_check(Policy {}) == 30 * day
  _ = evidence.record(:missing, on_day(30), Policy {})
  expect evidence.time_to_next_check(Policy {}) == 7 * day
}
