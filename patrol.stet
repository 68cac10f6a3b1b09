// Chooses which cited links to recheck, and decides when one is dead or has moved. The bot that
// calls this keeps the network, the edits and the clock.

// A panic would cost the bot all that it had learned since its last snapshot.
must only panic explicitly

part src/patrol/comparisons
part src/patrol/detours
part src/patrol/link
part src/patrol/rulings
part src/patrol/snapshots
part src/patrol/terms
part src/patrol/witnesses

import bytes { Bytes }
import crc
import ./src/address { Address }
import ./src/check { Check, Conclusion }
import ./src/evidence { Decision, Evidence, Question, Reason, Standing, Verdict }
import ./src/findings { Findings, Landing, WitnessPair }
import ./src/inquiry { Comparison, Inquiry, Witness }
import ./src/pace { Pace, trouble_in }
import ./src/policy { Policy, day }
import ./src/precedence { Precedence }
import ./src/probes { Probes }
import ./src/questions { Asked, Group, OpenQuestion, Ruling, Settled, Subject, groups_at }
import ./src/response { Response }
import ./src/schedule { RequestNumber, Schedule, Turn }
import ./src/served { Served }
import ./src/streak { are_required_days }
import ./src/walk { Walk, is_page }

pub type Patrol {
  policy: Policy,
  // Each link is under its address as it was cited, which is what the bot has to find and edit.
  links: Map<Text, Link> = Map(),
  // A link waits in here, unless it has a fetch open.
  schedule: Schedule = Schedule.new(),
  open_fetches: Map<Int, OpenFetch> = Map(),
  next_ticket: Int = 1,
  // No request that's waiting has a higher number. This isn't saved.
  last_request: RequestNumber = 0,
  precedence: Precedence = Precedence.new(),
  probes: Probes = Probes.new(),
  // By site, the link that last worked there, or the next to try if that has closed.
  witnesses: Map<Text, Witness> = Map(),
  // By site, when its links were last searched for another that works. This isn't saved.
  searched_at: Map<Text, Moment> = Map(),
  // One for each site that's in a run of bad responses.
  inquiries: Map<Text, Inquiry> = Map(),
  served: Served = Served.new(),
  // By site, the links that have an open question, and some that have had one. This isn't saved.
  asked_about: Map<Text, Set<Text>> = Map(),
  // The check that the last report ended, if it ended one.
  pub readonly ended: ProofOnly<Ended?> = proof_only(none),
}
  // No site has two fetches open.
  claim every ticket, fetch in @open_fetches {
    every other_ticket, other in @open_fetches {
      ticket == other_ticket or fetch.address.site != other.address.site
    }
  }
  claim every ticket, fetch in @open_fetches {
    ticket < @next_ticket and @schedule.is_open(fetch.address.site)
  }

  // A fetch for a link's check goes to the address that the check is waiting for.
  claim every ticket, fetch in @open_fetches {
    if @link_awaiting(ticket) is some(url) {
      @check_of(url) is some(check) and check.next_address() == fetch.address
    }
  }

  // The policy never changes, and a page that was served is never forgotten.
  claim every method { @policy == old @policy }
  claim every method {
    every address: Address {
      every time: Moment {
        if (old self).was_served(address, time) { @was_served(address, time) }
      }
    }
  }

  // Only a report or a ruling changes the evidence about a link that stays on patrol, or what its
  // check has found, unless that check starts again.
  claim every pub method except [report, remove, rule] {
    every url: Text { @has_same_evidence(old self, url) }
  }
  claim every pub method except [next_fetch, report, remove, rule] {
    every url: Text { @findings_of(url) == (old self).findings_of(url) }
  }
  claim every pub method except [report, remove, rule] {
    every url: Text { @question_of(url) == (old self).question_of(url) }
  }

  // No link is forgotten, unless the bot removes it.
  claim every method except [remove] {
    every url: Text {
      if (old self).keeps_track_of(url) { @keeps_track_of(url) }
    }
  }
  claim every method except [add, remove] {
    every url: Text { @has_link(url) == (old self).has_link(url) }
  }
  claim every method {
    if (old self).can_free_each_site() { @can_free_each_site() }
  }

  // A link that's asked for keeps its place, until a report ends its check or it's removed.
  claim every pub method except [check_now, report, remove] {
    every url: Text { @request_of(url) == (old self).request_of(url) }
  }
  claim every _, link in @links {
    if link.request is some(number) { number <= @last_request }
  }

  // Only a report closes a fetch, or changes a site's rest.
  claim every method except [report] {
    every ticket, fetch in old @open_fetches { @open_fetches.get(ticket) == fetch }
  }
  claim every method except [report] {
    every site: Text {
      @schedule.rests_until(site) == (old @schedule).rests_until(site)
    }
  }

// A fetch that hasn't been reported yet.
data OpenFetch {
  link: Text,
  due: Moment,
  address: Address,
  started_at: Moment,
  // The comparison that this is part of, if one has taken the link's turn.
  comparison: Comparison?,
  // Where its walk began, if that's a home page or a link that's fetched for comparison.
  compared: Address?,
}

// Tells the bot to fetch one address, without following redirects, and to report by the ticket.
pub data Fetch { ticket: Int, site: Text, url: Text }

// Tells the bot what to do about a link, which is spelled as it was added.
pub data Instruction { link: Text, decision: Decision }

// `is_requested` says that a check was asked for by `check_now`, and hasn't ended.
pub data Status { standing: Standing, failures: List<Moment>, due: Moment, is_requested: Bool }

pub type Problem =
  | bad_policy(Text)
  | bad_url
  | bad_status
  | unknown_ticket
  | damaged_snapshot
  | future_ruling
  | unknown_link

export fn default_policy() -> Policy { Policy {} }

export fn Patrol.new(policy: Policy) -> Patrol fails Problem {
  if policy.flaw() is some(flaw) { fail :bad_policy(flaw) }
  Patrol { policy }
}

// Puts a link on patrol, with its first check at `due`. Returns false if it was there already.
export fn Patrol.add(edit self, url: Str, due: Moment) -> Bool fails Problem {
  claim every other: Text { @check_of(other) == (old self).check_of(other) }
  claim if succeeds {
    result == not (old self).has_link(url) and if result { @keeps_track_of(url) }
  }

  address = Address.parse(url) else fail :bad_url
  if @links.has(url) { return false }
  @links[url] = Link { due }
  @schedule.enqueue(address.site, url, due)
  true
}

// Forgets a link, and returns false if it wasn't there. A fetch that's open for it still has to be
// reported.
export fn Patrol.remove(edit self, url: Str) -> Bool {
  claim @failures_of(url).is_empty() and @check_of(url) is none
  claim every other: Text {
    @request_of(other) == if other == url { none } else { (old self).request_of(other) }
  }

  claim every other: Text {
    @question_of(other) == if other == url { none } else { (old self).question_of(other) }
  }

  claim every other: Text {
    other == url
      or (@has_same_evidence(old self, other) and @check_of(other) == (old self).check_of(other))
  }

  claim every other: Text {
    if other != url and (old self).keeps_track_of(other) { @keeps_track_of(other) }
  }

  link = @links.swap_remove(url) else return false
  if link.ticket is none { link.dequeue(url, edit @schedule, @policy) }
  if edit @asked_about.get(address_of(url).site) is some(urls) { urls.swap_remove(url) }
  true
}

// Makes a link due, and puts its check ahead of all but those that were asked for earlier, unless
// its site's requests are giving way. Returns false if it has been asked for already.
export fn Patrol.check_now(edit self, url: Str, now: Moment) -> Bool fails Problem {
  claim succeeds == (old self).has_link(url)
  claim if succeeds { result == ((old self).request_of(url) is none) }
  claim if fails or not result { identical(self, old self) }

  // It changes no other link, and only this one's due time and request.
  claim every other: Text {
    other == url or identical(@links.get(other), (old @links).get(other))
  }

  claim if (old @links).get(url) is some(before) {
    @links.get(url) is some(link)
      and identical(link, Link { ..before, due: link.due, request: link.request })
  }

  // The link is due, and behind just those that were asked for earlier.
  claim if succeeds and result {
    @links.get(url) is some(link)
      and link.due <= now
      and link.request is some(number)
      and every other: Text {
        if (old self).request_of(other) is some(earlier) { earlier < number }
      }
  }

  edit link = @links.get(url) else fail :unknown_link
  if link.is_requested() { return false }

  if link.ticket is none { link.dequeue(url, edit @schedule, @policy) }
  link.due = min(link.due, now)
  @last_request += 1
  link.request = @last_request
  if link.ticket is none { link.enqueue(url, edit @schedule, @policy) }
  true
}

export fn Patrol.urls(self) -> List<Text> { @links.keys() }

export fn Patrol.status(self, url: Str) -> Status? {
  link = try @links.get(url)
  Status {
    standing: link.evidence.standing,
    failures: link.evidence.failures.times,
    due: link.due,
    is_requested: link.is_requested(),
  }
}

// When `next_fetch` will next have something, unless a link is added or asked for, or a fetch is
// reported first.
export fn Patrol.next_fetch_time(self) -> Moment? { @schedule.next_start() }

// Returns a fetch that the bot may start now. Its site gets no other until it has been reported.
export fn Patrol.next_fetch(edit self, now: Moment) -> Fetch? {
  claim (result is not none) == ((old self).next_fetch_time() is some(time) and time <= now)
  claim if result is some(fetch) {
    @open_fetches.get(fetch.ticket) is some(open)
      and fetch.site == open.address.site
      and fetch.url == open.address.fetch_url()
      and now >= (@schedule.rests_until(fetch.site) else now)
  }

  // A new check begins at the link's own address. It only replaces one that waits at another site,
  // and any success of that one's is remembered.
  claim every url: Text {
    @check_of(url) == (old self).check_of(url)
      or (@check_of(url) is some(check)
        and Address.parse(url) == check.cited()
        and check.found() is none
        and if (old self).check_of(url) is some(earlier) {
          earlier.next_address().site != earlier.cited().site
            and if earlier.found() is some(found) { @remembers(found) }
        })
  }

  // A fetch is either part of a link's check, or known to be for comparison. It's both if that
  // check is on its way to a home page or to another link.
  claim if result is some(fetch) {
    if @link_awaiting(fetch.ticket) is some(url) {
      @check_of(url) is some(check)
        and if check.compared_address() is some(start) { @is_comparing(fetch.ticket, start) }
    } else {
      @open_fetches.get(fetch.ticket)?.comparison is some(comparison)
        and @is_comparing(fetch.ticket, comparison.walk.start)
    }
  }

  turn = try @schedule.start(now, edit @precedence)
  ticket = @next_ticket
  @next_ticket += 1
  edit taker = @links.get(turn.link) else panic("a link leaves the schedule when it's removed")
  taker.take_turn(turn, edit @schedule, edit @served, @policy)
  taker.ticket = ticket

  comparison = @comparison_for(turn, now)
  link = @waiting_link(turn.link)
  address = comparison?.walk.address else link.next_address(turn.link)
  if address.site != turn.site { panic("a link waits at the site of its next fetch") }

  @open_fetches[ticket] = OpenFetch {
    link: turn.link,
    due: link.due,
    address,
    started_at: now,
    compared: comparison?.walk.start else link.compared_address(),
    comparison,
  }

  Fetch { ticket, site: turn.site, url: address.fetch_url() }
}

fn Patrol.waiting_link(self, url: Str) -> read Link {
  @links.get(url) else panic("a link leaves the schedule when it's removed")
}

// Takes in how a fetch ended, and returns what the bot should now do. Each instruction is given
// once.
export fn Patrol.report(
  edit self,
  ticket: Int,
  response: Response,
  now: Moment,
) -> List<Instruction> fails Problem {
  // Only this fetch is closed, and its site now rests.
  claim every other: Int {
    other == ticket or @open_fetches.get(other) == (old @open_fetches).get(other)
  }

  claim if succeeds {
    not @open_fetches.has(ticket)
      and (old @open_fetches).get(ticket) is some(fetch)
      and @schedule.rests_until(fetch.address.site) is some(end)
      and end >= now + @policy.site_gap
      and if response is :answer(answer) { end >= now + min(answer.retry_after, @policy.patience) }
  }

  // Each instruction has grounds in the check that this report ends, and in the evidence before it.
  claim if succeeds {
    every given in result { @has_grounds(old self, given.link, given.decision) }
  }

  // That check is all that changes any link's evidence.
  claim if succeeds {
    every url: Text {
      if @ended is some(ended) and ended.link == url {
        @has_taken_in(old self, url, ended.findings)
      } else {
        @has_same_evidence(old self, url)
      }
    }
  }

  // And it's all that ends a request for a check.
  claim if succeeds {
    every url: Text { @keeps_request(old self, url) }
  }

  // A new question dates from this report, and any address that one has is from its link's checks.
  claim if succeeds {
    every url: Text {
      is_new_or_left(@question_of(url), (old self).question_of(url), (old self).end_of(ticket, now))
        and @has_grounds_for_new_url(old self, url)
    }
  }

  // The response goes to the check that was waiting for it, and to no other.
  claim if succeeds {
    every url: Text {
      if (old self).link_awaiting(ticket) == url {
        @has_heard(old self, url, response, (old self).end_of(ticket, now))
      } else {
        @has_heard_nothing(old self, url)
      }
    }
  }

  // A page that's served for comparison is remembered.
  claim if succeeds and is_page(response) {
    every address: Address {
      if (old self).is_comparing(ticket, address) {
        @was_served(address, (old self).end_of(ticket, now))
      }
    }
  }

  // So is one that a check finds to be a success.
  claim if succeeds and @ended is some(ended) { @remembers(ended.findings) }

  // Only a bad response can send other links to a person.
  claim if succeeds and is_harmless(response) {
    every given in result { given.link == (old @open_fetches).get(ticket)?.link }
  }

  // And it sends none that's kept for trouble that may still be what's wrong at its site.
  claim if succeeds and (old @open_fetches).get(ticket) is some(fetch) {
    every given in result {
      given.link == fetch.link
        or not @is_kept_for_trouble_at(
          fetch.address.site,
          given.link,
          (old self).end_of(ticket, now),
        )
    }
  }

  // The bot is told of each link that's found dead.
  claim if succeeds {
    every url: Text {
      if @is_dead(url) and not (old self).is_dead(url) {
        any given in result { given.link == url and given.decision is :mark_dead(_) }
      }
    }
  }

  // Any valid report of an open fetch is accepted, and one that's refused changes nothing.
  claim succeeds
    == ((old @open_fetches).has(ticket)
      and if response is :answer(answer) { 100 <= answer.status <= 999 })
  claim if fails { identical(self, old self) }

  if response is :answer(answer) and not 100 <= answer.status <= 999 { fail :bad_status }
  fetch = @open_fetches.swap_remove(ticket) else fail :unknown_ticket
  site = fetch.address.site

  // If the clock was set back during the fetch, the site still gets all of its rest.
  ended_at = max(now, fetch.started_at)
  var pace = @schedule.pace(site)
  pace.record(fetch.address, response, ended_at, @policy)
  @schedule.finish(site, pace)

  if fetch.compared is some(start) and response.is_page() {
    @served.note(start, ended_at)
    @served.note(fetch.address, ended_at)
  }

  var has_comparison_failed = false
  if pace.strikes() == 0 {
    @end_inquiry(fetch)
  } else {
    has_comparison_failed = @inquire(fetch, response)
  }

  var instructions = List<Instruction>()
  if @advance(fetch, ticket, response, has_comparison_failed, ended_at) is some(decision) {
    instructions.push(Instruction { link: fetch.link, decision })
  }

  if trouble_in(response) is not none
      and pace.lasting_trouble(ended_at, @policy) is some(reason)
      and (reason is :throttled or (@inquiries.get(site)?.shows_refusal() else false)) {
    instructions.append(@refer_links_at(site, reason, ended_at))
  }

  for given in instructions {
    if given.decision is :ask(_) {
      @asked_about.get_or_insert(address_of(given.link).site, Set()).add(given.link)
    }
  }

  instructions
}

// Gives a response to the link that was waiting for it, and queues that link's next fetch.
fn Patrol.advance(
  edit self,
  fetch: OpenFetch,
  ticket: Int,
  response: Response,
  has_comparison_failed: Bool,
  now: Moment,
) -> Decision? {
  claim every url: Text {
    if url == fetch.link and fetch.comparison is none and (old @links).get(url)?.ticket == ticket {
      @has_heard(old self, url, response, now)
    } else {
      @has_heard_nothing(old self, url)
    }
  }

  claim every url: Text {
    if @is_dead(url) and not (old self).is_dead(url) {
      url == fetch.link and result is some(:mark_dead(_))
    }
  }

  claim if (old @links).get(fetch.link)?.ticket == ticket { @keeps_track_of(fetch.link) }
  claim if result is some(decision) { @has_grounds(old self, fetch.link, decision) }
  claim if @ended is some(ended) { @remembers(ended.findings) }
  claim every url: Text { @keeps_request(old self, url) }
  claim every url: Text {
    is_new_or_left(@question_of(url), (old self).question_of(url), now)
      and @has_grounds_for_new_url(old self, url)
  }

  claim every url: Text {
    if @ended is some(ended) and ended.link == url {
      @has_taken_in(old self, url, ended.findings)
    } else {
      @has_same_evidence(old self, url)
    }
  }

  @ended = proof_only(none)
  (url, site) = (fetch.link, fetch.address.site)
  witnesses = @witnesses_for(fetch, response)

  // The link may have been removed since, and even added again.
  edit link = try @links.get(url)
  if link.ticket != ticket { return none }
  link.ticket = none

  leg = link.leg_to(site, @schedule, now)
  progress = match fetch.comparison {
    none => link.step(response, now, edit @probes, witnesses)
    some(_) if has_comparison_failed => link.after_failed_comparison(response)
    some(_) => Progress.goes_on
  }

  if not link.is_requested() and link.is_done_at(site, progress) {
    @precedence.note_other_check(site)
  }

  decision = link.act_on(progress, @served, now, @policy)
  link.update_detour(leg, progress, now, @policy)
  link.enqueue(url, edit @schedule, @policy)

  if progress is :concluded(found) {
    @ended = proof_only(Ended { link: url, findings: found.findings })
    found.findings.share_success(edit @served)
    @update_witnesses(url, found, now)
  }

  decision
}
