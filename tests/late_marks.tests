// How late a mark can be on a site that refuses its home page, when links that worked there close.

import ./helpers/bot { Bot }
import ./helpers/newspaper { Newspaper, Page, day_of, home, pages_in, steady }
import ./helpers/web { code, page }

const missing = "{home}b"
const working: List<Text> = pages_in("{home}a/", 10)

// /b is always missing. The other links work, but those in `closed` only until the given day.
fn file_store(closed: [Int], change_day: Int, status: Int = 403) -> Newspaper {
  var site = Newspaper { change_day }
  site.pages[home] = steady(code(403))
  for i, url in working {
    before = page(u64(i + 1))
    site.pages[url] = Page { before, after: if closed.has(i) { code(status) } else { before } }
  }

  site
}

// The day of the mark.
fn Bot.day_marked(self) -> Int? {
  given = try @given.get(missing)?.last()
  if given.instruction.decision is :mark_dead(_) { day_of(given.at) } else { none }
}

fn day_marked(site: Newspaper) -> Int? {
  var bot = Bot.new(working + [missing])
  bot.run(site)
  bot.day_marked()
}

test "a mark is on time if the link that worked last stays open" {
  expect day_marked(file_store([], 5)) == 14
  expect day_marked(file_store([0, 1, 2, 3, 4, 5, 6, 7, 8], 5)) == 14
}

test "it's a week late if that link has closed, vanished or broken" {
  expect day_marked(file_store([9], 5, each(403, 404, 500))) == 21
}

test "or has been removed" {
  var bot = Bot.new(working + [missing])
  bot.run(file_store([], 5), 5)
  expect bot.patrol.remove(working[9])
  bot.run(file_store([], 5))
  expect bot.day_marked() == 21
}

test "each closed link that's tried costs another week, until the links are rechecked" {
  expect day_marked(file_store([9, 0], 5)) == 28
  expect day_marked(file_store([9, 0, 1], 5)) == 35
  expect day_marked(file_store([9, 0, 1, 2, 3, 4, 5, 6], 5)) == 42
}

type Day = Int where 0 <= it <= 14

test "so it's four weeks late at most, if a few links stay open" (closed: [u8; 7], day: Day) {
  expect day_marked(file_store(closed.map(i => Int(i) % 10), day)) is some(marked) and marked <= 42
}

// The site is taken to refuse everything, and its one working link loses its turn.
test "if nearly all close, a person is asked first, and the mark is months late" {
  var bot = Bot.new(working + [missing])
  bot.run(file_store([0, 1, 2, 3, 4, 6, 7, 8, 9], 1))
  expect bot.given.get(missing) is some([first, _]) and first.instruction.decision is :ask(_)
  expect bot.day_marked() == 79
}
