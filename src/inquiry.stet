// Finds out whether a site's blocks and errors concern all of it or only some pages, by fetching a
// page that ought to work. Such a comparison takes the turn of a link and isn't added to it, so a
// site that does refuse everything, or is down, gets no more fetches.

import bytes { Bytes }
import ./address { Address }
import ./evidence { Reason }
import ./pace { trouble_in }
import ./response { Response }
import ./walk { Walk }

// A link that worked at its last check, and an address of it that the site served or sent on.
pub data Witness { link: Text, address: Address }

// A walk to the page of a link that's known to work, or to the home page if there's no link.
pub data Comparison { walk: Walk, link: Text? = none }

pub type Target = latest_witness | home | other_witness

// It lasts as long as the site's run of bad responses does.
pub type Inquiry {
  // The blocks and errors since a comparison last failed, or the site last throttled the bot.
  blocks: Size = 0,
  pub readonly errors: Size = 0,
  pub readonly failed_comparisons: Size = 0,
  // How many of the run's responses were for each home page.
  home_tries: Map<Address, Size> = Map(),
  // A comparison that has been redirected within the site, and needs another fetch.
  pub readonly redirected: Comparison? = none,
  // The links that lost their last turn to a comparison that failed, and when each had been due.
  pub readonly passed_over: Map<Text, Moment> = Map(),
  // The bad responses in requested links' turns, since any other link last had a turn.
  pub readonly requested_strikes: Size = 0,
}

pub Inquiry is Bytes

pub fn Inquiry.new() -> Inquiry { Inquiry {} }

// Whether a comparison should take this link's turn. If the first fails, the second always follows.
// No link loses two turns in a row, or it might never be checked. Errors don't interrupt a check,
// since that goes on to the home page anyway.
pub fn Inquiry.wants_turn_of(self, link: Str, is_pressing: Bool, has_reached_page: Bool) -> Bool {
  (@blocks >= 2 or (@blocks + @errors >= 2 and not has_reached_page))
    and (is_pressing or @failed_comparisons == 1)
    and not @passed_over.has(link)
}

// What to compare with next. A home page that has failed in this run is only tried now and then, in
// case it has come back.
pub fn Inquiry.target(self, has_witness: Bool, home: fn() -> Address) -> Target {
  attempt = if has_witness { @failed_comparisons } else { @failed_comparisons + 1 }
  if attempt == 0 { return :latest_witness }
  if (attempt > 1 and attempt % 4 == 1) or @tries_of(home()) == 0 { :home } else { :other_witness }
}

// Chooses among a site's working links. Whole sections are closed at once, so steps of the golden
// ratio keep each choice far from the earlier ones.
pub fn Inquiry.pick(self, links: [Text]) -> read Text? {
  thousandths = @failed_comparisons % 1000 * 618 % 1000
  links.get(links.size * thousandths / 1000)
}

pub fn Inquiry.tries_of(self, home: Address) -> Size { @home_tries.get(home) else 0 }

pub fn Inquiry.note_try(edit self, home: Address) { @home_tries.get_or_insert(home, 0) += 1 }

pub fn Inquiry.note_turn(edit self, is_requested: Bool, response: Response) {
  if not is_requested {
    @requested_strikes = 0
  } else if trouble_in(response) is not none {
    @requested_strikes += 1
  }
}

// Whether both the home page and a working link, if there is one, have had their chance.
pub fn Inquiry.shows_refusal(self) -> Bool { @failed_comparisons >= 2 }

// Takes in the response to a link's own fetch, which didn't end the run.
pub fn Inquiry.record(edit self, link: Str, response: Response) {
  reason = trouble_in(response) else return
  _ = @passed_over.swap_remove(link)
  @count(reason)
}

// Takes in a response to a comparison, which didn't end the run. Returns true if the comparison has
// failed, and so the link whose turn it took is passed over.
pub fn Inquiry.record_comparison(
  edit self,
  take comparison: Comparison,
  response: Response,
  link: Str,
  due: Moment,
) -> Bool {
  if comparison.walk.step(response) is none {
    @redirected = comparison
    return false
  }

  @redirected = none
  @failed_comparisons += 1
  @passed_over[link] = due
  @blocks = 0
  @errors = 0
  if trouble_in(response) is some(reason) { @count(reason) }
  true
}

// Throttling is about the bot and not about a page, so it needs no comparison.
fn Inquiry.count(edit self, reason: Reason) {
  if reason is :blocked { @blocks += 1 }
  if reason is :outage { @errors += 1 }
  if reason is :throttled {
    @blocks = 0
    @errors = 0
  }
}
