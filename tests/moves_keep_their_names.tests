// A removed page can redirect just as a moved one does, so a link that was never seen alive is only
// updated if it keeps its name.

import ./helpers/bot { Bot }
import ./helpers/newspaper { home, stories_at, story }
import ./helpers/web { Web, page, redirect }

fn moved(url: Str, target: Str, fingerprint: u64 = 1) -> Web {
  [(url, redirect(301, target)), (target, page(fingerprint))]
}

test "removed stories aren't updated to an error, subscription or section page" {
  stories = stories_at(home, 50)
  target = home + each("errors/404.html", "subscribe?next=/story/N", "story/")
  targets = List.filled_by(50, i => target.replace("N", "{i + 1}"))
  var routes: Web = [], bot = Bot.new(stories, restarts_daily: each(false, true))
  for i, url in stories { routes.append(moved(url, targets[i])) }
  bot.run_on(routes)
  for i, url in stories { bot.expect_unconfirmed(url, targets[i], 14) }
}

test "nor to a home page that only the www. name leads to" {
  front = "{home}portal/front"
  var bot = Bot.new([story(1)])
  bot.run_on(moved(story(1), front) + moved("https://www.news.example/", front))
  bot.expect_unconfirmed(story(1), front, 14)
}

test "a link that keeps its name is updated" {
  (url, target) = each<(Text, Text)>(
    ("http://news.example/view.php?id=5", "{home}view.php?id=5"),
    ("{home}story/Big-Flood.html", "https://paper.example/2020/big-flood/"),
    (story(7), "{story(7)}/big-flood"),
  )

  var bot = Bot.new([url])
  bot.run_on(
    moved(url, target) + [("http://news.example/", page(0)), ("https://paper.example/", page(2))]
  )
  bot.expect_updated(url, target, 14)
}

test "one that loses its name or its query goes to a person" {
  (url, target) = each<(Text, Text)>(
    ("{home}view.php?id=5", "{home}view.php"),
    (story(8), "{home}2020/big-flood"),
    ("{home}?p=8", "{home}2020/big-flood?p=8"),
  )

  var bot = Bot.new([url])
  bot.run_on(moved(url, target))
  bot.expect_unconfirmed(url, target, 14)
}

test "a link that was seen alive is updated under any name" {
  var bot = Bot.new([story(8)])
  bot.run_on([(story(8), page(8))], 20)
  bot.run_on(moved(story(8), "{home}2020/big-flood", 8))
  bot.expect_updated(story(8), "{home}2020/big-flood", 44)
}

test "so is one that was only seen alive after it was marked dead" {
  var bot = Bot.new([story(8)])
  bot.run_on([], 20)
  bot.run_on([(story(8), page(8))], 50)
  bot.run_on(moved(story(8), "{home}2020/big-flood", 8), 150)
  expect bot.given.get(story(8)) is some([_, _, last]) and last.instruction.decision is :update(_)
}

// It was saved before names were compared. Each story has been found to have moved on days 30 and
// 37, and the first is partway through its third check. Only story 8 was ever alive.
const old_snapshot: [u8] = embed "day-44.snapshot"

test "the moves that are under way in an older snapshot follow the same rule" {
  (error, titled, dated) = ("{home}errors/404.html", "{story(7)}/big-flood", "{home}2020/big-flood")
  var bot = Bot.from_snapshot(old_snapshot, 44)
  bot.run_on(moved(story(1), error, 404) + moved(story(7), titled, 7) + moved(story(8), dated, 8))
  bot.expect_unconfirmed(story(1), error, 44)
  bot.expect_updated(story(7), titled, 44)
  bot.expect_updated(story(8), dated, 44)
}
