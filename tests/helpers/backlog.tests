// A patrol with many questions for a person, which the tests of the list and of rulings share.

import ../../src/evidence { Decision, Question, Reason }
import ./bot { Bot }
import ./newspaper { home, pages_in, paid, story }
import ./web { Web, code, page, redirect }

pub const moved_link = story(8)
pub const flood = "{home}2020/big-flood"
pub const vanished: List<Text> = pages_in("https://gone.example/", 2000)

pub fn ask(reason: Reason, new_url: Str? = none) -> Decision { :ask(Question { reason, new_url }) }

pub fn paywall() -> Web {
  [(paid(1), code(403)), (paid(2), code(403)), (paid(3), code(403))]
}

pub fn moved_story() -> Web { [(moved_link, redirect(301, flood)), (flood, page(8))] }

pub fn troubled_web() -> Web {
  paywall() + moved_story() + [("https://gone.example/*", :no_answer)]
}

// Runs the links of a vanished site, three forbidden ones and a moved one.
pub fn backlog_on(number: Int) -> Bot {
  var bot = Bot.new([moved_link, paid(3), paid(1), paid(2)] + vanished)
  bot.run_on(troubled_web(), number)
  bot
}
