// One link on patrol: where it waits, and how its check goes on and ends.

part of patrol

type Link {
  due: Moment,
  evidence: Evidence = Evidence.new(),
  // It's boxed because most links are between checks.
  check: Box<Check>? = none,
  // The fetch that's open for this link. A restore clears it. It's saved all the same, since a
  // type that skips a field can't be proved to read back.
  ticket: Int? = none,
  // The question about it that's open. Read it by `open_question`.
  asked: Box<Asked>? = none,
  // The request to check it now, until that check has ended.
  request: RequestNumber? = none,
  // See detours.stet.
  detour: Box<Detour>? = none,
}

Link is Bytes { request as "rank" }

fn address_of(url: Str) -> Address {
  Address.parse(url) else panic("a link's address was read when it was added")
}

fn Link.next_address(self, url: Str) -> Address {
  if @check is some(check) { return check.next_address() }
  address_of(url)
}

fn Link.is_requested(self) -> Bool { @request is not none }

fn Link.has_reached_page(self) -> Bool { @check is some(check) and check.has_reached_page() }

fn Link.compared_address(self) -> Address? { (try @check).compared_address() }

fn Link.enqueue(self, url: Str, edit schedule: Schedule, policy: Policy) {
  claim any site: Text { schedule.has_waiting(site, url, @due, @request) }
  claim every site: Text { schedule.agrees_on(old schedule, site) }
  claim every link: Text { schedule.keeps_places(old schedule, link) }

  schedule.enqueue(@next_address(url).site, url, @due, @request)
  if @recall(policy) is some((site, time)) { schedule.enqueue(site, url, time) }
}

fn Link.dequeue(self, url: Str, edit schedule: Schedule, policy: Policy) {
  schedule.dequeue(@next_address(url).site, url, @due, @request)
  if @recall(policy) is some((site, time)) { schedule.dequeue(site, url, time) }
}

// Begins a check, unless one is under way and goes on in this turn.
fn Link.take_turn(
  edit self,
  turn: Turn,
  edit schedule: Schedule,
  edit served: Served,
  policy: Policy,
) {
  if @is_away() {
    @take_turn_while_away(turn, edit schedule, edit served, policy)
  }

  if @check is none { @check = Box.of(Check.new(address_of(turn.link))) }
}

// What a response means for the check of the link whose turn it was.
type Progress =
  // The check needs another fetch.
  | goes_on
  // The check has lost its turn to a comparison, which met this trouble.
  | passed_over(Reason)
  | concluded(Conclusion)

// Takes in the response to a fetch for the link's own check.
fn Link.step(
  edit self,
  response: Response,
  now: Moment,
  edit probes: Probes,
  witnesses: WitnessPair,
) -> Progress {
  edit check = @check else panic("a link with a fetch open is being checked")
  conclusion = check.step(response, now, edit probes, witnesses)

  // The rest of a check can wait for days, and a ruling may come first.
  if edit @asked is some(asked) { asked.value = asked.after_leading_to(check.reached_url()) }
  :concluded(conclusion else return :goes_on)
}

// A check that has reached its page isn't passed over, since what it found mustn't be lost. Nor is
// one that was asked for.
fn Link.after_failed_comparison(self, response: Response) -> Progress {
  if @has_reached_page() or @is_requested() { return :goes_on }
  :passed_over(trouble_in(response) else :outage)
}

// Whether this site has done its part in the link's check.
fn Link.is_done_at(self, site: Str, progress: Progress) -> Bool {
  match progress {
    :goes_on => @check is some(check) and check.next_address().site != site
    :passed_over(_) => false
    :concluded(_) => true
  }
}

// Ends the check, unless it goes on.
fn Link.act_on(
  edit self,
  progress: Progress,
  served: Served,
  now: Moment,
  policy: Policy,
) -> Decision? {
  proved require if progress is :concluded(found) { found.findings.support(found.verdict) }

  match progress {
    :goes_on => none
    :passed_over(reason) => @pass_over(reason, now, policy)
    :concluded(found) => @conclude(found, served, now, policy)
  }
}

// A failure doesn't count if the page has been served since the failures began.
fn Link.weigh(self, found: Conclusion, served: Served) -> Verdict {
  if found.verdict is not :missing { return found.verdict }
  Landing { walk, at, .. } = found.findings.page
  first = @evidence.failures.times.first() else at
  is_contradicted = served.since(walk.start, first) or served.since(walk.address, first)
  if is_contradicted { :doubtful(:inconsistent) } else { :missing }
}

// Ends a check with what it found.
fn Link.conclude(
  edit self,
  found: Conclusion,
  served: Served,
  now: Moment,
  policy: Policy,
) -> Decision? {
  proved require found.findings.support(found.verdict)
  claim @check is none and @has_taken_in(old self, found.findings)
  claim if result is some(decision) {
    @has_grounds(old self, decision, found.findings, served, policy)
  }

  claim if @evidence.standing is :dead and old @evidence.standing is not :dead {
    result is some(:mark_dead(_))
  }

  claim is_new_or_left(@open_question(), (old self).open_question(), now)
  claim if @open_question()?.question.new_url is some(url) {
    found.findings.show_move_to(url)
      or ((old self).open_question()?.question.new_url == url
        and not found.findings.show_other_end_than(url))
  }

  verdict = @weigh(found, served)
  if @asked is some(asked) {
    @asked = asked.after(verdict, found.findings.reached_url()).map(left => Box.of(left))
  }

  decision = @evidence.record(verdict, found.findings.page.at, policy)
  @request = none
  @end_check(decision, now, policy)
  decision
}

// Ends a check that has lost its turn to a comparison.
fn Link.pass_over(edit self, reason: Reason, now: Moment, policy: Policy) -> Decision? {
  claim @check is none and result is none | some(:ask(_))
  claim @open_failures() == (old self).open_failures()
    and (@evidence.standing is :dead) == (old @evidence.standing is :dead)
    and @evidence.was_seen_alive() == (old @evidence).was_seen_alive()
    and every url: Text { @evidence.sightings(url) == (old @evidence).sightings(url) }
  claim @open_question() == (old self).open_question()
    or @open_question() == Asked { question: Question { reason }, at: now }
    or @open_question() is none

  decision = @evidence.pass_over(reason, now, policy)
  @end_check(decision, now, policy)
  decision
}

// A question replaces any that's open, and a mark or an update closes it. It dates from the report
// and not from the page's fetch, since a list that was made in between didn't have it.
fn Link.note(edit self, decision: Decision, now: Moment) {
  @asked = if decision is :ask(question) { Box.of(Asked { question, at: now }) } else { none }
}

fn Link.end_check(edit self, decision: Decision?, now: Moment, policy: Policy) {
  if decision is some(made) { @note(made, now) }
  @check = none
  @due = now + @evidence.time_to_next_check(policy)
}
