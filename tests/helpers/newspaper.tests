// The site that most tests use, with its addresses and the days on which it changes.

import ../../src/policy { day }
import ../../src/response { Response }
import ./web { code, page }

pub const home = "https://news.example/"

pub fn story(number: Int, top: Str = home) -> Text { "{top}story/{number}" }

pub fn stories_at(top: Str, count: Int) -> List<Text> {
  List.filled_by(count, i => story(i + 1, top))
}

pub fn paid(number: Int) -> Text { "{home}paid/{number}" }

// Pages directly in a folder, which are named by their numbers from 0.
pub fn pages_in(folder: Str, count: Int) -> List<Text> { List.filled_by(count, i => "{folder}{i}") }

// On every site, the pages under /paid/ are forbidden, and all others but invented ones work.
pub fn usual_response(url: Str) -> Response {
  if url.contains("link-patrol-probe") { return code(404) }
  if url.contains("/paid/") { return code(403) }
  page(if url.ends_with("/") { 0 } else { 1 })
}

pub fn on_day(number: Int) -> Moment { Moment.epoch() + number * day }

pub fn day_of(time: Moment) -> Int { (time - on_day(0)) / day }

// What an address answers, before and after the day when the site changes.
pub data Page { before: Response, after: Response }

pub fn steady(response: Response) -> Page { Page { before: response, after: response } }

pub data Newspaper {
  pages: Map<Text, Page> = Map.of_pairs([(home, steady(page(0)))]),
  // The sections that have their own answer for every other address in them.
  error_pages: Map<Text, Page> = Map(),
  // What every other address answers.
  invented: Page = steady(code(404)),
  change_day: Int = 0,
}

pub fn Newspaper.respond(self, url: Str, now: Moment) -> Response {
  found = @pages.get(url) else @error_pages.get(url.cut_last('/').0) else @invented
  if now < on_day(@change_day) { found.before } else { found.after }
}
