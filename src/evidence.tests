import ./policy { day }

fn on_day(number: Int) -> Moment { Moment.epoch() + number * day }

// Records each verdict on its day, and returns the decisions with their days.
fn decisions(checks: [(Int, Verdict)], policy: Policy = Policy {}) -> List<(Int, Decision)> {
  var evidence = Evidence.new(), made = List<(Int, Decision)>()
  for (number, verdict) in checks {
    if evidence.record(verdict, on_day(number), policy) is some(decision) {
      made.push((number, decision))
    }
  }

  made
}

fn dead_on(days: [Int]) -> Decision { :mark_dead(days.map(on_day)) }

fn update_to(new_url: Str, days: [Int]) -> Decision {
  :update(Update { new_url, seen: days.map(on_day) })
}

fn ask(reason: Reason, new_url: Str? = none) -> Decision { :ask(Question { reason, new_url }) }

fn moved_to(url: Str) -> Verdict {
  :moved(Destination { url, fingerprint: 1, keeps_name: true })
}

// The same verdict once a week, from the first day to the last.
fn weekly(verdict: Verdict, first: Int, last: Int) -> List<(Int, Verdict)> {
  List.filled_by((last - first) / 7 + 1, week => (first + 7 * week, verdict))
}

test "three failures over two weeks mark a link dead, once" {
  expect decisions([(0, :missing), (7, :missing), (14, :missing), (21, :missing)])
    == [(14, dead_on([0, 7, 14]))]
}

test "failures have to be both enough and spread over the span" {
  expect decisions([(0, :missing), (400, :missing)]).is_empty()
  expect decisions([(0, :missing), (1, :missing), (13, :missing), (14, :missing)])
    == [(14, dead_on([0, 1, 13, 14]))]
}

test "failures on both sides of one midnight count once" {
  policy = Policy { required_days: 2, evidence_span: 0s }
  var evidence = Evidence.new()
  expect evidence.record(:missing, on_day(1) - 1m, policy) is none
  expect evidence.record(:missing, on_day(1) + 1m, policy) is none
  expect evidence.record(:missing, on_day(2) - 1m, policy) is some(:mark_dead(_))
}

test "a clock that jumps back adds no failures" {
  expect decisions([(100, :missing), (0, :missing), (50, :missing), (100, :missing)]).is_empty()
}

test "a success starts the count again, even a doubtful one" {
  success = each(Verdict.alive(1), moved_to("b"), :doubtful(:unverified))
  expect decisions([(0, :missing), (7, :missing), (8, success), (14, :missing), (21, :missing)])
    .is_empty()
}

test "a check that learned nothing neither counts nor starts the count again" {
  nothing = Verdict.unknown(each(Reason.blocked, :throttled, :outage, :broken))
  expect decisions([(0, :missing), (7, :missing), (14, nothing), (21, :missing)])
    == [(21, dead_on([0, 7, 21]))]
}

test "a link that's in question is checked sooner" {
  var evidence = Evidence.new()
  _ = evidence.record(:alive(1), on_day(0), Policy {})
  expect evidence.time_to_next_check(Policy {}) == 30 * day
  _ = evidence.record(:missing, on_day(30), Policy {})
  expect evidence.time_to_next_check(Policy {}) == 7 * day
}

test "a move that holds for two weeks updates the citation, once" {
  checks = weekly(moved_to("b"), 0, 21)
    + weekly(:unknown(:outage), 28, 70)
    + weekly(moved_to("b"), 77, 140)
  expect decisions(checks) == [(14, update_to("b", [0, 7, 14]))]
}

test "anything that contradicts a move starts its count again" {
  other = each(moved_to("c"), :alive(1), :missing, :doubtful(:home_redirect))
  checks = weekly(moved_to("b"), 0, 7) + [(8, other)] + weekly(moved_to("b"), 14, 28)
  expect decisions(checks) == [(28, update_to("b", [14, 21, 28]))]
}

test "a move to different content goes to a person" {
  expect decisions(weekly(:alive(2), 0, 0) + weekly(moved_to("b"), 7, 70))
    == [(21, ask(:content_changed, "b"))]
  expect decisions(weekly(:alive(1), 0, 0) + weekly(moved_to("b"), 7, 70)) is [(21, :update(_))]
}

test "a link that stays in question goes to a person, once" {
  expect decisions(weekly(:unknown(:blocked), 0, 700)) == [(35, ask(:blocked))]
  expect decisions(weekly(:doubtful(:all_alike), 0, 700)) == [(35, ask(:all_alike))]
}

test "a success starts the wait for a person again" {
  blocked = Verdict.unknown(:blocked)
  expect decisions(weekly(blocked, 0, 28) + weekly(:alive(1), 29, 29) + weekly(blocked, 35, 63))
    .is_empty()
}

test "checks that keep contradicting each other go to a person" {
  other = each(moved_to("c"), :missing)
  checks = List.filled_by(20, week => (7 * week, if week % 2 == 0 { moved_to("b") } else { other }))
  expect decisions(checks) == [(35, ask(:inconsistent))]
}

test "a link that a person was asked about can still be marked dead" {
  expect decisions(weekly(:unknown(:outage), 0, 35) + weekly(:missing, 42, 56))
    == [(35, ask(:outage)), (56, dead_on([42, 49, 56]))]
}

test "a dead link that works again goes to a person, and needs new failures to die again" {
  checks = weekly(:missing, 0, 14)
    + weekly(:unknown(:outage), 21, 70)
    + weekly(:alive(1), 77, 84)
    + weekly(:missing, 91, 105)
  expect decisions(checks)
    == [(14, dead_on([0, 7, 14])), (77, ask(:revived)), (105, dead_on([91, 98, 105]))]
}

test "a lost turn counts as a block, but never gets ahead of a decision" {
  (verdict, expected) = each<(Verdict, Decision?)>(
    (Verdict.unknown(:blocked), ask(:blocked)),
    (Verdict.missing, none),
    (moved_to("https://b.org/x"), none),
  )

  var evidence = Evidence.new()
  _ = evidence.record(verdict, on_day(0), Policy {})
  expect evidence.pass_over(:blocked, on_day(30), Policy {}) == expected
}

test "nor does it make a link that's on its way to one wait a month, after a person was asked" {
  var evidence = Evidence.new()
  _ = evidence.refer(:blocked, on_day(0))
  _ = evidence.record(each(Verdict.missing, moved_to("b")), on_day(0), Policy {})
  _ = evidence.pass_over(:blocked, on_day(7), Policy {})
  expect evidence.time_to_next_check(Policy {}) == 7 * day
}

test "a link is known to work until a check says otherwise, even if its site is referred" {
  var evidence = Evidence.new()
  expect not evidence.is_known_to_work()
  _ = evidence.record(:alive(1), on_day(0), Policy {})
  expect evidence.is_known_to_work()

  var referred = copy evidence
  expect referred.refer(:blocked, on_day(0)) is not none and referred.is_known_to_work()
  _ = evidence.record(each(Verdict.missing, :unknown(:blocked)), on_day(30), Policy {})
  expect not evidence.is_known_to_work()
}

test "a check also says otherwise of a link that has been referred" {
  var evidence = Evidence.new()
  _ = evidence.record(:alive(1), on_day(0), Policy {})
  _ = evidence.refer(:blocked, on_day(0))
  verdict = each(Verdict.missing, :unknown(:blocked), :doubtful(:all_alike))
  expect evidence.record(verdict, on_day(30), Policy {}) is none
  expect not evidence.is_known_to_work()
}

test "a dead link that turns up at a new address goes to a person, who is told where" {
  expect decisions(weekly(:missing, 0, 14) + weekly(moved_to("b"), 44, 44))
    == [(14, dead_on([0, 7, 14])), (44, ask(:revived, "b"))]
}

// Kept on day 40, after a question with this reason.
fn kept_for(reason: Reason) -> Evidence {
  var evidence = Evidence.new()
  evidence.keep(Question { reason }, on_day(40))
  evidence
}

test "a kept link that loses its turn stays kept, and isn't asked about at once after its year" {
  var evidence = kept_for(:blocked)
  expect evidence.pass_over(:blocked, on_day(404), Policy {}) is none and evidence.standing is :kept
  expect evidence.pass_over(:blocked, on_day(405), Policy {}) is none
  expect evidence.record(:unknown(:blocked), on_day(405), Policy {}) == ask(:blocked)
}

test "a kept link is referred with its site for another reason, or after its year, and only once" {
  var evidence = kept_for(:blocked)
  expect evidence.refer(:blocked, on_day(405) - 1us) is none
  (reason, number) = each((Reason.outage, 41), (Reason.blocked, 405))
  expect evidence.refer(reason, on_day(number)) == ask(reason)
  expect evidence.record(:unknown(reason), on_day(number + 1), Policy {}) is none
}

test "a link that's kept although its checks contradict each other is checked monthly" {
  var evidence = kept_for(:inconsistent)
  _ = evidence.record(moved_to("a"), on_day(41), Policy {})
  expect evidence.record(moved_to("b"), on_day(48), Policy {}) is none
    and evidence.standing is :kept
  expect evidence.time_to_next_check(Policy {}) == 30 * day
}

test "a kept link isn't known to work once a check has met its trouble" {
  var evidence = kept_for(:blocked)
  _ = evidence.record(:alive(1), on_day(50), Policy {})
  _ = evidence.record(:unknown(:blocked), on_day(80), Policy {})
  expect evidence.standing is :kept and not evidence.is_known_to_work()
}
