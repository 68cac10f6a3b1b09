// Follows an address through its redirects. Each hop is a fetch of its own, so that it waits for
// its own site's turn.

import ./address { Address }
import ./evidence { Fingerprint }
import ./response { Response }

// Browsers give up at the same number.
const max_redirects = 20

pub data Walk {
  start: Address,
  // Where the walk has got to.
  address: Address,
  redirects: Size = 0,
  // The addresses that redirected it, in order.
  via: List<Address> = [],
  // Whether every redirect so far was permanent.
  is_permanent: Bool = true,
}

// How a walk ended.
pub type Outcome =
  | page(Fingerprint)
  | gone
  | blocked
  | throttled
  // The server answered with an error, or with a redirect that can't be followed.
  | error
  | no_answer

// Whether a walk may end in this way, given the last response. So a block, throttling or an error
// is never taken for a missing page or a working one, and nor is either of those overlooked.
pub spec fn is_outcome_of(outcome: Outcome, response: Response) -> Bool {
  match response {
    :answer(answer) if answer.status is 404 | 410 => outcome is :gone
    :answer(answer) if is_page(response) => outcome == :page(answer.fingerprint)
    else => outcome is not :gone | :page(_)
  }
}

pub spec fn is_page(response: Response) -> Bool {
  response is :answer(answer) and answer.status is 200..=299 | 304 and answer.status != 202
}

pub fn Walk.new(start: Address) -> Walk { Walk { start, address: start } }

// Takes in the response to a fetch of `address`. Returns none if another fetch is needed.
pub fn Walk.step(edit self, response: Response) -> Outcome? {
  claim (result is some(:gone)) == (response is :answer(given) and given.status is 404 | 410)
  claim (result is some(:page(_))) == is_page(response)
  claim if result is some(outcome) { is_outcome_of(outcome, response) and self == old self }
  claim @start == old @start

  // It never moves on from an address without remembering it.
  claim self == old self or @via == old @via + [old @address]

  // A walk is only permanent if each of its redirects was.
  claim if @is_permanent and self != old self {
    old @is_permanent and response is :answer(given) and given.status is 301 | 308
  }

  answer = match response {
    :answer(answer) => answer
    :no_answer => return :no_answer
    :blocked => return :blocked
    :abandoned => return none
  }

  match answer.meaning() {
    :success => :page(answer.fingerprint)
    :permanent_redirect => @follow(answer.location, is_permanent: true)
    :temporary_redirect => @follow(answer.location, is_permanent: false)
    :gone => :gone
    :refused => :blocked
    :throttled => :throttled
    :error => :error
  }
}

fn Walk.follow(edit self, location: Str, is_permanent: Bool) -> Outcome? {
  if @redirects >= max_redirects { return :error }
  target = @address.follow(location) else return :error
  @via.push(replace(edit @address, target))
  @redirects += 1
  @is_permanent = @is_permanent and is_permanent
  none
}
