// The list of open questions, and when a question leaves it or loses its new address.

import ../src/evidence { Question, Reason }
import ../src/questions { Asked }
import ../src/response { Response }
import ./helpers/backlog { backlog_on, flood, moved_link, moved_story, paywall, vanished }
import ./helpers/bot { Bot }
import ./helpers/newspaper { day_of, home, paid, story }
import ./helpers/web { Web, code, page, redirect }

fn Bot.groups(self) -> List<(Text, Reason, List<Text>)> {
  @patrol.questions()
    .map(group => (group.site, group.reason, group.questions.map(open => open.link)))
}

test "the list has the largest group first, and is the same after a restart" {
  var bot = backlog_on(40)
  expect bot.groups() == [
    ("gone.example", :outage, vanished.sorted()),
    ("news.example", :blocked, [paid(1), paid(2), paid(3)]),
    ("news.example", :unconfirmed_move, [moved_link]),
  ]

  groups = bot.patrol.questions()
  Asked { question, at } = groups[2].questions[0].asked
  expect question.new_url == flood and at.map(day_of) == 14
  for group in groups {
    for open in group.questions { expect open.asked.at == bot.given[open.link][0].at }
  }

  bot.restart()
  expect bot.patrol.questions() == groups
}

test "ties go by the cited site, and then by the name of the reason" {
  (away, slow, alike) = ("http://www.Z.example/1", "https://a.example/1", "https://a.example/2")
  var bot = Bot.new([away, slow, alike, paid(1)])
  bot.run_on(
    paywall()
      + [("http://www.z.example/1", redirect(302, paid(2))), (slow, code(429))]
      + [("https://a.example/*", page(1))]
  )

  expect bot.groups() == [
    ("a.example", :all_alike, [alike]),
    ("a.example", :throttled, [slow]),
    ("news.example", :blocked, [paid(1)]),
    ("z.example", :blocked, [away]),
  ]
}

test "a question is closed when its link is found alive, marked dead or updated" {
  var bot = Bot.new([paid(1)])
  bot.run_on(paywall(), 60)
  expect bot.question(paid(1)) == Question { reason: :blocked }
  moved = "{home}archive/1"
  bot.run_on([(paid(1), each(page(1), code(404), redirect(301, moved))), (moved, page(1))], 80)
  expect bot.groups().is_empty()
}

test "or removed, even if it's added again" {
  var bot = Bot.new([paid(1)])
  bot.run_on(paywall(), 40)
  expect bot.patrol.remove(paid(1)) and bot.groups().is_empty()
  expect bot.patrol.add(paid(1), bot.now) and bot.groups().is_empty()
}

test "a later question replaces it" {
  var bot = Bot.new([moved_link])
  bot.run_on([(moved_link, code(403))], 60)
  bot.run_on(moved_story(), 79)
  expect bot.question(moved_link) == Question { reason: :blocked }
  bot.run_on(moved_story(), 80)
  expect bot.groups() == [("news.example", :unconfirmed_move, [moved_link])]
}

test "a revived link stays on the list when it's found alive, but without a new address" {
  var bot = Bot.new([moved_link])
  bot.run_on([], 40)
  bot.run_on(moved_story(), 50)
  expect bot.question(moved_link) == Question { reason: :revived, new_url: flood }
  bot.run_on([(moved_link, page(8))], 120)
  expect bot.standing(moved_link) == :alive
  expect bot.question(moved_link) == Question { reason: :revived }
}

// The story's question after one more check, with these routes in place of the usual ones.
fn question_after(routes: Web) -> Question? {
  var bot = Bot.new([moved_link])
  bot.run_on(moved_story(), 30)
  bot.run_on(routes + moved_story(), 45)
  bot.question(moved_link)
}

test "a question loses its address if the link is missing, or leads anywhere else" {
  other = "{home}other"
  routes = each<Web>(
    [(moved_link, code(404))],
    [(flood, code(410))],
    [(moved_link, redirect(301, "/"))],
    [(moved_link, redirect(301, other)), (other, page(8))],
    [(moved_link, redirect(302, other)), (other, code(403))],
    [(flood, redirect(301, other)), (other, :no_answer)],
    [(moved_link, page(8)), ("{home}link-patrol-*", code(429))],
  )

  expect question_after(routes) == Question { reason: :unconfirmed_move }
}

test "or if that address has become a home page or an error page" {
  routes = each<Web>([(home, redirect(302, flood))], [("{home}link-patrol-*", page(8))])
  expect question_after(routes) == Question { reason: :unconfirmed_move }
}

test "but not for a check that learns nothing new" {
  trouble = each(code(403), code(429), code(500), Response.no_answer)
  expect question_after([(each<Text>(moved_link, flood, home), trouble)])
    == Question { reason: :unconfirmed_move, new_url: flood }
}

// It was saved before questions were. /paid/1, /paid/2 and /story/8 had gone to a person, /story/2
// was dead and /story/3 alive.
const old_snapshot: [u8] = embed "day-40.snapshot"

test "the links that an older snapshot sent to a person are listed as unrecorded" {
  var bot = Bot { ..Bot.from_snapshot(old_snapshot, 40), restarts_daily: each(false, true) }
  expect bot.groups() == [("news.example", :unrecorded, [paid(1), paid(2), moved_link])]
  expect bot.patrol.questions()[0].questions.all(open => open.asked == Asked.unrecorded())

  bot.run_on([(paid(1), page(1)), (story(3), page(3))] + paywall() + moved_story())
  expect bot.groups() == [("news.example", :unrecorded, [paid(2), moved_link])]
    and bot.given.is_empty()
}
