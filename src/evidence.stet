// What a link's checks add up to over the weeks, and when that's enough to act on.

import bytes { Bytes }
import ./policy { Policy, day }
import ./streak { Streak, are_required_days }

// The bot's hash of a page's text. Two pages are taken to be the same if theirs are equal.
pub type Fingerprint = u64

// `keeps_name` says whether the new address has the name of the one that was cited.
pub data Destination { url: Text, fingerprint: Fingerprint, keeps_name: Bool }

// What one check found.
pub type Verdict =
  | alive(Fingerprint)
  // The page works at a new address, which it redirects to permanently.
  | moved(Destination)
  // The page is gone from a site that's up. This is the only verdict that counts as a failure.
  | missing
  // The page claimed success, but it may not be the one that was cited.
  | doubtful(Reason)
  // Nothing was learned about the page.
  | unknown(Reason)

// Why a link needs a person.
pub type Reason =
  // The site refuses the bot.
  | blocked
  // The site tells the bot to slow down.
  | throttled
  // The site's home page doesn't work either.
  | outage
  // The site is up, but the page has a server error, no answer or a redirect that leads nowhere.
  | broken
  // The link leads to a home page.
  | home_redirect
  // The link redirects to where invented addresses lead too, such as an error or sign-in page.
  | catch_all_redirect
  // The link, the home page and invented addresses all give one page, as a parked domain does.
  | all_alike
  // The page claims success, but the fetches that would confirm it got no usable answer.
  | unverified
  // The checks keep contradicting each other, as when each redirect names a different address.
  | inconsistent
  // The link has moved, but the page there isn't the one that was last seen at the old address.
  | content_changed
  // The link was marked dead, and works again. Its domain may have a new owner.
  | revived
  // The link was never seen alive, and has moved to an address that doesn't keep its name.
  | unconfirmed_move
  // The page is the one that an invented address in its section gives.
  | section_error
  // An earlier release asked about it, and didn't record why.
  | unrecorded

pub type Standing =
  | unchecked
  | alive
  // The last check didn't find it alive, and there's no decision yet.
  | suspect
  // A person was asked about it.
  | referred
  | moved
  | dead
  // A person ruled that it's gone.
  | retired
  // A person ruled that the citation works, and no check has found anything new since.
  | kept

// A link is marked dead with the times of its failures.
pub type Decision = mark_dead(List<Moment>) | update(Update) | ask(Question)

// `seen` has the times when the link was found to redirect there.
pub data Update { new_url: Text, seen: List<Moment> }

// `new_url` is where the link has moved to, if it has.
pub data Question { reason: Reason, new_url: Text? = none }

pub type Evidence {
  pub readonly standing: Standing = :unchecked,
  // The failures since the last success.
  pub readonly failures: Streak = Streak.new(),
  move: Move? = none,
  // What the page was when it was last alive.
  fingerprint: Fingerprint? = none,
  // When it last became suspect, or the epoch if it hasn't since it was last alive.
  suspect_since: Moment = Moment.epoch(),
  // Whether the last check found a failure or a move, which are the evidence for an edit.
  is_gathering: Bool = false,
  // The last ruling, while it has an effect. It's boxed because few links have one.
  ruled: Box<Ruled>? = none,
}

pub Evidence is Bytes

// A permanent redirect that every check has agreed on since it was first seen.
data Move { url: Text, sightings: Streak = Streak.new(), is_decided: Bool = false }

// A ruling, with the question that it settled.
type Ruled = gone(Question) | keep(Keep)

// Nobody is asked this question again before `until`. It's remembered past then, until it's asked.
data Keep { question: Question, until: Moment }

const keep_period = 365 * day

pub fn Evidence.new() -> Evidence { Evidence {} }

// The days on which the link was found to have moved to this address.
pub spec fn Evidence.sightings(self, url: Str) -> [Moment] {
  if @move is some(move) and move.url == url { move.sightings.times } else { [] }
}

pub spec fn Evidence.was_seen_alive(self) -> Bool { @fingerprint is not none }

spec fn Evidence.has_keep(self) -> Bool { @ruled?.value is some(:keep(_)) }

// A ruling to keep the link that hasn't run out stops its question from being asked again, and only
// a mark or an update ends it.
spec fn Evidence.honors_keep(self, before: Evidence, decision: Decision?, at: Moment) -> Bool {
  some(:keep(keep)) = before.ruled?.value else return true
  at >= keep.until or match decision {
    some(:mark_dead(_) | :update(_)) => @ruled is none
    some(:ask(question)) => question != keep.question and @ruled == before.ruled
    none => @ruled == before.ruled
  }
}

// Whether the article says that the link is dead, on the patrol's word or a person's.
fn Evidence.is_marked(self) -> Bool { @standing is :dead | :retired }

// Adds the verdict of a check. A decision is returned once, by the check that completes it.
pub fn Evidence.record(edit self, verdict: Verdict, at: Moment, policy: Policy) -> Decision? {
  spec before = old @failures.times

  // Only a missing page adds a failure, and any sign of success clears them.
  claim match verdict {
    :missing => @failures.times == before or @failures.times == before + [at]
    :unknown(_) => @failures.times == before
    :alive(_) | :moved(_) => @failures.times.is_empty()
    :doubtful(_) => @failures.times.is_empty() or @standing is :dead | :retired
  }

  // A link is marked dead exactly when a failure completes the evidence.
  claim (result is some(:mark_dead(_)))
    == (verdict is :missing
      and old @standing is not :dead | :retired
      and @failures.is_enough(policy))
  claim if result is some(:mark_dead(times)) { times == @failures.times }
  claim if old @standing is :dead {
    @standing is :dead or @failures.times.is_empty()
  } else {
    (@standing is :dead) == (result is some(:mark_dead(_)))
  }

  // Only a ruling retires a link, and it then stays so until a person is asked again.
  claim if old @standing is :retired and @standing is not :retired {
    result is some(:ask(question)) and question.reason is :revived and @failures.times.is_empty()
  } else {
    (@standing is :retired) == (old @standing is :retired)
  }

  claim if @standing is :retired { result is none }

  // Only a move to an address adds to its sightings, and any other news of the page clears them. So
  // may a check of a link that a person has kept.
  claim every url: Text {
    is_reset = (old self).has_keep() and @sightings(url).is_empty()
    if old @standing is :dead | :retired {
      @sightings(url) == (old self).sightings(url)
    } else if verdict is :unknown(_) {
      @sightings(url) == (old self).sightings(url) or is_reset
    } else if verdict is :moved(destination) and destination.url == url {
      @sightings(url) == (old self).sightings(url)
        or @sightings(url) == (old self).sightings(url) + [at]
        or @sightings(url) == [at]
        or is_reset
    } else {
      @sightings(url).is_empty()
    }
  }

  claim if @was_seen_alive() { (old self).was_seen_alive() or verdict is :alive(_) }

  // A citation is only replaced by the address that this check found it to have moved to, and once
  // that has been seen on the required days.
  claim if result is some(:update(update)) {
    verdict is :moved(destination)
      and update.new_url == destination.url
      and ((old self).was_seen_alive() or destination.keeps_name)
      and update.seen == @sightings(update.new_url)
      and are_required_days(update.seen, policy)
  }

  // A failure or a move that isn't decided yet is followed up soon, whoever has been asked. No
  // other link that has gone to a person is, and nor is one that stands as they ruled.
  claim if @standing is :suspect
      or (verdict is :missing and @standing is not :dead | :retired | :kept)
      or (verdict is :moved(_) and not @has_decided_move() and @standing is not :retired | :kept) {
    @time_to_next_check(policy) == policy.retry_interval
  } else {
    @time_to_next_check(policy) == policy.recheck_interval
  }

  claim old @standing is :dead | :retired or @honors_keep(old self, result, at)

  // A link is only referred by a question, and that only gives an address that this check found.
  claim if @standing is :referred and result is not some(:ask(_)) {
    result is none and old @standing is :referred and verdict is not :alive(_)
  }

  claim if result is some(:ask(question)) and question.new_url is some(url) {
    verdict is :moved(destination) and destination.url == url
  }

  @is_gathering = verdict is :missing | :moved(_)
  if @is_marked() { return @record_while_marked(verdict) }

  match verdict {
    :alive(fingerprint) => {
      self = Evidence { standing: :alive, fingerprint, ruled: @ruled }
      none
    }
    :moved(destination) => @record_move(destination, at, policy)
    :missing => @record_failure(at, policy)
    :doubtful(reason) => {
      // It may have been a real success, so the failures before it can't be relied on.
      @failures = Streak.new()
      @move = none
      @record_concern(reason, at, policy)
    }
    :unknown(reason) => @record_concern(reason, at, policy)
  }
}

// Only a person takes back a mark, so all that matters now is whether the link works again.
fn Evidence.record_while_marked(edit self, verdict: Verdict) -> Decision? {
  new_url: Text? = match verdict {
    :alive(_) => none
    :moved(destination) => destination.url
    :missing | :doubtful(_) | :unknown(_) => return none
  }

  // A page from before the mark is kept, since the domain may have a new owner.
  if verdict is :alive(fingerprint) and @fingerprint is none { @fingerprint = fingerprint }
  @failures = Streak.new()
  if @is_gone_despite(new_url) { return none }
  @ruled = none
  @standing = :referred
  :ask(Question { reason: :revived, new_url })
}

// Whether the person who retired the link knew that it gives a page, here or at this new address.
fn Evidence.is_gone_despite(self, new_url: Text?) -> Bool {
  @standing is :retired
    and @ruled?.value is some(:gone(question))
    and (question.reason is :revived or (new_url is not none and new_url == question.new_url))
}

fn Evidence.record_failure(edit self, at: Moment, policy: Policy) -> Decision? {
  was_moving = @move is not none
  @move = none
  @failures.add(at)
  if @failures.is_enough(policy) {
    @standing = :dead
    @ruled = none
    return :mark_dead(@failures.times)
  }

  if was_moving { return @record_concern(:inconsistent, at, policy) }
  @suspect(at)
  none
}

fn Evidence.record_move(
  edit self,
  destination: Destination,
  at: Moment,
  policy: Policy,
) -> Decision? {
  is_contradiction =
    not @failures.times.is_empty() or (@move is some(earlier) and earlier.url != destination.url)
  @failures = Streak.new()
  if is_contradiction { @move = none }

  var move = @move else Move { url: destination.url }
  if move.is_decided { return none }

  doubt = @doubt_about(destination).map(reason => Question { reason, new_url: destination.url })
  if doubt is some(question) and @kept_until(question) is not none {
    // If a person is asked again, that decides the move, as it did the first time.
    @move = Move { ..move, is_decided: not @is_kept(question, at) }
    return @record_kept_trouble(question, at)
  }

  move.sightings.add(at)
  move.is_decided = move.sightings.is_enough(policy)
  @move = move

  if not move.is_decided {
    if is_contradiction { return @record_concern(:inconsistent, at, policy) }
    @suspect(at)
    return none
  }

  if doubt is some(question) { return @ask(question) }
  @standing = :moved
  @ruled = none
  :update(Update { new_url: destination.url, seen: move.sightings.times })
}

// A removed page can redirect just as a moved one does. If there's no earlier page to compare with,
// only the name tells them apart.
fn Evidence.doubt_about(self, destination: Destination) -> Reason? {
  match @fingerprint {
    some(known) => if known == destination.fingerprint { none } else { :content_changed }
    none => if destination.keeps_name { none } else { :unconfirmed_move }
  }
}

// Handles a check that brought no decision closer, and asks a person if it has been long enough.
fn Evidence.record_concern(edit self, reason: Reason, at: Moment, policy: Policy) -> Decision? {
  question = Question { reason }
  if @kept_until(question) is not none { return @record_kept_trouble(question, at) }
  @ask_after_patience(reason, at, policy)
}

fn Evidence.ask_after_patience(edit self, reason: Reason, at: Moment, policy: Policy) -> Decision? {
  @suspect(at)
  if at - @suspect_since < policy.patience { return none }
  @refer(reason, at)
}

// Handles the very trouble that a person ruled on. It needs no patience once the ruling has run
// out.
fn Evidence.record_kept_trouble(edit self, question: Question, at: Moment) -> Decision? {
  // Either way, the link is no longer known to work.
  @suspect(at)
  if not @is_kept(question, at) { return @ask(question) }
  @stand_as_kept()
  none
}

// When the ruling to keep the link runs out, if it settled this same question.
fn Evidence.kept_until(self, question: Question) -> Moment? {
  :keep(keep) = try @ruled?.value else return none
  if keep.question == question { keep.until } else { none }
}

fn Evidence.is_kept(self, question: Question, at: Moment) -> Bool {
  @kept_until(question) is some(until) and at < until
}

// The reason that a person kept the link for, while that ruling lasts.
pub fn Evidence.kept_for(self, at: Moment) -> Reason? {
  :keep(keep) = try @ruled?.value else return none
  if at < keep.until { keep.question.reason } else { none }
}

fn Evidence.stand_as_kept(edit self) {
  @standing = :kept
  @is_gathering = false

  // A decided move would hush the later checks, which have to count as they do for a working link.
  if edit @move is some(move) and move.is_decided { move = Move { url: move.url } }
}

fn Evidence.ask(edit self, question: Question) -> Decision {
  if @kept_until(question) is not none { @ruled = none }
  @standing = :referred
  :ask(question)
}

fn Evidence.has_decided_move(self) -> Bool { @move is some(move) and move.is_decided }

fn Evidence.suspect(edit self, at: Moment) {
  if @has_decided_move() { return }
  if @standing is :unchecked | :alive | :moved | :kept {
    @standing = :suspect
    @suspect_since = at
  } else if @standing is :referred and @suspect_since == Moment.epoch() {
    // It was referred along with its whole site, while it was alive.
    @suspect_since = at
  }
}

// Asks a person, unless the bot has already been told what to do about this link.
pub fn Evidence.refer(edit self, reason: Reason, at: Moment) -> Decision? {
  claim result is none | some(:ask(_))
  claim @failures == old @failures
  claim @honors_keep(old self, result, at)

  question = Question { reason }
  if @standing is :referred | :moved | :dead | :retired or @is_kept(question, at) { return none }
  @ask(question)
}

// Notes that a comparison failed in this link's turn. That counts as the link's own trouble, unless
// it's on its way to being marked dead or updated, which a question mustn't get ahead of.
pub fn Evidence.pass_over(edit self, reason: Reason, at: Moment, policy: Policy) -> Decision? {
  claim result is none | some(:ask(_))
  claim @failures == old @failures
  claim @honors_keep(old self, result, at)

  if @is_marked() or @move is not none or not @failures.times.is_empty() { return none }

  // The link itself may work, so a ruling that has run out is no reason to ask at once.
  question = Question { reason }
  if @is_kept(question, at) { return @record_kept_trouble(question, at) }
  @ask_after_patience(reason, at, policy)
}

// Takes in a person's ruling that the link is gone, which answers this question.
pub fn Evidence.retire(edit self, question: Question) {
  @standing = :retired
  @move = none
  @ruled = Box.of(Ruled.gone(question))
}

// Takes in a person's ruling that the link has moved to this address.
pub fn Evidence.approve(edit self, new_url: Str) {
  @standing = :moved
  @failures = Streak.new()
  @move = Move { url: new_url, is_decided: true }
  @ruled = none
}

// Takes in a person's ruling, as of `time`, that the citation works despite this question.
pub fn Evidence.keep(edit self, question: Question, time: Moment) {
  claim @ruled?.value == Ruled.keep(Keep { question, until: time + 365 * 24h })
  claim every at: Moment {
    @kept_for(at) == if at < time + 365 * 24h { question.reason } else { none }
  }

  @failures = Streak.new()
  @ruled = Box.of(Ruled.keep(Keep { question, until: time + keep_period }))
  @stand_as_kept()
}

// Whether the link was alive at its last check, or has been found at a new address. The standing
// can't say, since a whole site's links may be referred without a check.
pub fn Evidence.is_known_to_work(self) -> Bool {
  claim if result { @failures.times.is_empty() }

  // An older snapshot can have failures on a link that never became suspect.
  if not @failures.times.is_empty() or @standing is :retired { return false }
  @move is not none or (@fingerprint is not none and @suspect_since == Moment.epoch())
}

pub fn Evidence.time_to_next_check(self, policy: Policy) -> Duration {
  is_undecided = @is_gathering and not @is_marked() and not @has_decided_move()
  if @standing is :suspect or is_undecided {
    policy.retry_interval
  } else {
    policy.recheck_interval
  }
}
