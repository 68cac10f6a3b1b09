// An editor who asks for the erratic web's links at random, and a plain model of what's waiting.

import random
import ../../patrol { Fetch, Patrol, Status }
import ./erratic { links, pick, site_of }
import ./visits { Visits }

pub type Editor {
  rng: random.Rng,
  // The links that wait, in the order of asking, and when each became due.
  waiting: Map<Text, Moment> = Map(),
  // By site, the waits during which a requested link was first in line there.
  holdups: Map<Text, List<(Moment, Moment)>> = Map(),
  pub readonly answered: Int = 0,
}

pub fn Editor.new(seed: Int) -> Editor { Editor { rng: random.new(seed) } }

fn status_of(patrol: Patrol, link: Str) -> Status {
  patrol.status(link) else panic("a link has been dropped")
}

// Now and then asks for some links.
pub fn Editor.act(edit self, edit patrol: Patrol, now: Moment) {
  if not @rng.chance(0.01) { return }
  for _ in 0..pick(edit @rng, [1, 1, 3, 20]) { @ask(edit patrol, pick(edit @rng, links), now) }
}

fn Editor.ask(edit self, edit patrol: Patrol, link: Str, now: Moment) {
  (before, questions) = (links.map(url => status_of(patrol, url)), patrol.questions())
  expect patrol.check_now(link, now) != @waiting.has(link)
  expect patrol.questions() == questions
  for i, url in links {
    asked = Status { ..before[i], due: min(before[i].due, now), is_requested: true }
    expect status_of(patrol, url) == if url == link { asked } else { before[i] }
  }

  @waiting[link] = status_of(patrol, link).due
}

// A request only ends once its link has been fetched, and has been given its next turn.
pub fn Editor.look(edit self, patrol: Patrol, visits: Visits, now: Moment) {
  for link, due in copy @waiting {
    status = status_of(patrol, link)
    if status.is_requested {
      expect status.due == due
    } else {
      expect visits.between(link, due, now).any(visit => visit.url == link) and status.due > now
      @forget(link)
      @answered += 1
    }
  }
}

// The site where a fetch should have gone instead of this one, unless that's busy or resting.
pub fn Editor.site_passed_by(self, fetch: Fetch, visits: Visits, now: Moment) -> Text? {
  first = try @waiting.keys().first()
  has_begun = not visits.between(first, @waiting[first], now).is_empty()
  if has_begun or fetch.site == site_of(first) { none } else { site_of(first) }
}

pub fn Editor.wait(edit self, visits: Visits, start: Moment, end: Moment) {
  for link, due in @waiting {
    site = site_of(visits.between(link, due, start).last()?.url else link)
    @holdups.get_or_insert(site, []).push_unique((start, end))
  }
}

pub fn Editor.time_taken_at(self, site: Str, since: Moment) -> Duration {
  var total = 0s
  for (start, end) in @holdups.get(site) else [] {
    if start >= since { total += end - start }
  }

  total
}

pub fn Editor.forget(edit self, link: Str) { @waiting.retain((url, _) => url != link) }
