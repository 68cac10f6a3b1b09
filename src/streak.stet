// The separate days on which the same thing was seen.

import bytes { Bytes }
import ./policy { Policy, day }

pub type Streak { pub readonly times: List<Moment> = [] }
  claim are_separate_days(@times)

pub Streak is Bytes

// Days are separate if they're 24 hours apart, so that no midnight makes one bad hour count twice.
pub spec fn are_separate_days(times: [Moment]) -> Bool {
  every i in 1..times.size { times[i] - times[i - 1] >= 24h }
}

// Whether these are the days that the policy requires before a link is marked dead or updated.
pub spec fn are_required_days(times: [Moment], policy: Policy) -> Bool {
  times.size >= max(1, policy.required_days)
    and are_separate_days(times)
    and times[times.size - 1] - times[0] >= policy.evidence_span
}

pub fn Streak.new() -> Streak {
  claim result.times.is_empty()

  Streak {}
}

// Counts a sighting, unless it's less than a day after the last one that counted.
pub fn Streak.add(edit self, at: Moment) {
  if @times.last() is some(last) and at - last < day { return }
  @times.push(at)
}

pub fn Streak.is_enough(self, policy: Policy) -> Bool {
  claim result == are_required_days(@times, policy)

  [first, ..] = @times else return false
  @times.size >= policy.required_days and @times[@times.size - 1] - first >= policy.evidence_span
}
