// Draws sites with any mix of working and failing pages, in any order. Each link has to get what
// it would if it were the only one.

import ../src/policy { day }
import ./helpers/bot { Bot }
import ./helpers/newspaper { Newspaper, Page, home, on_day, steady, story }
import ./helpers/web { code, page, redirect }

const change_day = 20

const old_port = "http://news.example:8080/"
const resolver = "https://doi.example/"
const front = "{home}portal/front"
const no_such_story = page(404_404)

// A stranded link is at a port that doesn't answer, and a removed one gives its section's error
// page. One that's sent home has a temporary redirect to a copy of the home page. The last three
// work until the day of the change.
type Fate = works | forbidden | broken | stranded | removed | sent_home | closes | vanishes | moves

type Count = Int where 1 <= it <= 60
type Hours = Int where 0 <= it <= 48

// Links that are checked one after another. They may be cited by way of another site's redirect.
data Section { fate: Fate, count: Count, first_due: Hours, is_resolved: Bool }

type Sections = List<Section> where it.size <= 6
type Home = works | redirects | missing | refused

data Cited { url: Text, fate: Fate, due: Moment }

fn Newspaper.add_home(edit self, kind: Home) {
  @pages["{home}en/"] = steady(page(0))
  @pages[front] = steady(page(0))
  @pages[home] = steady(match kind {
    :works => page(0)
    :redirects => redirect(302, "/en/")
    :missing => code(404)
    :refused => code(403)
  })

  if kind is :refused { @invented = steady(code(403)) }
}

fn Newspaper.add_section(edit self, name: Str, section: Section, start: Moment) -> List<Cited> {
  if section.fate is :removed { @error_pages["{home}{name}"] = steady(no_such_story) }

  var links = List<Cited>()
  for i in 0..section.count {
    top = if section.fate is :stranded { old_port } else { home }
    var url = "{top}{name}/story{i}"
    story = page(u64(@pages.size))
    @pages["{url}-new"] = steady(story)
    @pages[url] = match section.fate {
      :works => steady(story)
      :forbidden => steady(code(403))
      :broken => steady(code(500))
      :stranded => steady(:no_answer)
      :removed => steady(no_such_story)
      :sent_home => steady(redirect(302, front))
      :closes => Page { before: story, after: code(403) }
      :vanishes => Page { before: story, after: code(404) }
      :moves => Page { before: story, after: redirect(301, "{url}-new") }
    }

    if section.is_resolved and section.fate is not :moves {
      resolved = "{resolver}{name}/story{i}"
      @pages[resolved] = steady(redirect(302, url))
      url = resolved
    }

    links.push(Cited { url, fate: section.fate, due: start + section.first_due * 1h })
  }

  links
}

// A missing home page is an outage, and one that can't be seen might be where a link has moved to.
table can_be_judged(fate: Fate, kind: Home) -> Bool {
  :vanishes | :missing             => false
  :moves    | :missing or :refused => false
  _         | _                    => true
}

fn expect_each_link_judged_alone(
  sections: [Section],
  kind: Home,
  restarts_daily: Bool,
  resolver_has_home: Bool = false,
  are_requested: Bool = false,
) {
  var site = Newspaper { change_day }, links = List<Cited>()
  site.add_home(kind)
  site.pages[old_port] = steady(:no_answer)
  site.pages[resolver] = steady(if resolver_has_home { page(0) } else { code(404) })

  // A site whose home page is refused can only be known by links that have worked, so some go
  // first.
  if kind is :refused {
    first = Section { fate: :works, count: 60, first_due: 0, is_resolved: false }
    links = site.add_section("first", first, on_day(0))
  }

  for i, section in sections {
    if can_be_judged(section.fate, kind) {
      // A folder with a digit in its name isn't probed, so half of them have none.
      name = if i % 2 == 0 or section.fate is :removed { "s".repeat(i + 1) } else { "section{i}" }
      links.append(site.add_section(name, section, on_day(0) + 1h))
    }
  }

  // If a port is down and no link works, the site may be taken to be down. So one works, behind
  // them.
  if sections.any(section => section.fate is :stranded) {
    last = Section { fate: :works, count: 1, first_due: 1, is_resolved: false }
    links.append(site.add_section("last", last, on_day(0)))
  }

  var bot = Bot.new([], restarts_daily)
  for link in links { _ = bot.patrol.add(link.url, link.due) }
  if are_requested {
    for link in links.sorted_by(cited => cited.due) { _ = bot.patrol.check_now(link.url, link.due) }
  }

  bot.run(site, 80)

  for link in links {
    match link.fate {
      :works => {
        bot.expect_working(link.url)
        expect bot.visits.get(link.url) is some([first, ..]) and first < link.due + day
      }
      :forbidden => bot.expect_asked(link.url, :blocked, 30, 40)
      :broken => bot.expect_asked(
        link.url,
        if kind is :works | :redirects { :broken } else { :outage },
        30,
        40,
      )
      :stranded => bot.expect_asked(link.url, :outage, 30, 40)
      :removed => bot.expect_asked(link.url, :section_error, 30, 40)
      :sent_home if kind is :missing | :refused => bot.expect_working(link.url)
      :sent_home => bot.expect_asked(link.url, :home_redirect, 30, 40)
      :closes => bot.expect_asked(link.url, :blocked, 60, 70)
      :vanishes if link.url.starts_with(resolver) and not resolver_has_home => {
        bot.expect_asked(link.url, :outage, 60, 70)
      }
      :vanishes => bot.expect_dead(link.url, 50)
      :moves => expect bot.given.get(link.url) is some([only])
        and only.instruction.decision is :update(_)
        and only.at <= on_day(50)
    }
  }
}

test "forbidden and stranded pages concern no other link" (
  sections: Sections,
  kind: Home,
  restarts_daily: Bool,
  resolver_has_home: Bool,
) {
  set_time_limit(120s)
  expect_each_link_judged_alone(sections, kind, restarts_daily, resolver_has_home)
}

test "nor do they if every link's first check is asked for" (
  sections: Sections,
  kind: Home,
  restarts_daily: Bool,
  resolver_has_home: Bool,
) {
  set_time_limit(120s)
  expect_each_link_judged_alone(
    sections,
    kind,
    restarts_daily,
    resolver_has_home,
    are_requested: true,
  )
}

// Each of these links needs a probe at the resolver, and those come together once its links have
// all been sent on.
test "nor do invented addresses that are forbidden" {
  sections = [
    Section { fate: :forbidden, count: 2, first_due: 0, is_resolved: true },
    Section { fate: :works, count: 1, first_due: 1, is_resolved: true },
    Section { fate: :works, count: 11, first_due: 0, is_resolved: true },
  ]

  expect_each_link_judged_alone(sections, :refused, restarts_daily: false)
}

// The link that worked last has closed, so the others are only reached in time if no comparison is
// spent on a home page that has just been refused.
test "nor do pages with errors, on a site whose home page is refused" {
  sections = [
    Section { fate: :broken, count: 2, first_due: 46, is_resolved: false },
    Section { fate: :closes, count: 1, first_due: 0, is_resolved: false },
  ]

  expect_each_link_judged_alone(sections, :refused, restarts_daily: false)
}
