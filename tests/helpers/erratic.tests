// A web whose pages change their habits, and whose sites block the bot or go down for weeks.

import random
import url
import ../../src/policy { day }
import ../../src/response { Answer, Response }
import ./web { code, page, redirect }

const hosts: List<Text> = ["a.org", "www.a.org", "b.org", "c.org"]

// Each link has a path of its own, which it keeps through any redirect but one to a home page.
pub const links: List<Text> = List.filled_by(40, i => "http://{hosts[i % 4]}/story{i}")

pub const real_page = page(1)
pub const home_page = page(2)
pub const error_page = page(9)

pub fn path_of(address: Str) -> Text { (url.parse(address) else panic("not an address")).path }

pub fn site_of(address: Str) -> Text {
  (url.parse(address)?.raw_host else panic("no host")).trim_prefix("www.")
}

pub fn pick<T: Copy>(edit rng: random.Rng, items: [T]) -> T { items[rng.below(items.size)] }

// What a story usually does, so that evidence builds up.
type Habit = works | moves | leads_home | forbidden | missing

// What a whole site does for a while. One that's `emptied` gives a 404 for its home page too.
type Weather = fair | refuses_home | refuses_all | throttles | down | emptied

data Spell<T> { kind: T, until: Moment }

pub type ErraticWeb {
  rng: random.Rng,
  // How often a fetch gets some other response than the usual one.
  noise: F64,
  habits: Map<Text, Spell<Habit>> = Map(),
  weather: Map<Text, Spell<Weather>> = Map(),
}

pub fn ErraticWeb.new(seed: Int) -> ErraticWeb {
  var rng = random.new(seed)
  noise = pick(edit rng, [0.02, 0.1, 0.25])
  ErraticWeb { rng, noise }
}

fn ErraticWeb.habit_of(edit self, path: Str, now: Moment) -> Habit {
  if @habits.get(path) is some(spell) and now < spell.until { return spell.kind }
  kind = pick(edit @rng, Habit.all[..] + [Habit.works, :works, :missing])
  @habits[path] = Spell { kind, until: now + (1 + @rng.below(150)) * day }
  kind
}

fn ErraticWeb.weather_at(edit self, site: Str, now: Moment) -> Weather {
  if @weather.get(site) is some(spell) and now < spell.until { return spell.kind }
  kind = pick(edit @rng, Weather.all[..] + [Weather.fair, :fair, :fair, :refuses_home])
  @weather[site] = Spell { kind, until: now + pick(edit @rng, [1h, 30h, 20 * day, 70 * day]) }
  kind
}

pub fn ErraticWeb.respond(edit self, address: Str, now: Moment) -> Response {
  path = path_of(address)
  match @weather_at(site_of(address), now) {
    :fair => {}
    :refuses_home => if path == "/" { return code(403) }
    :refuses_all => return pick(edit @rng, [code(403), :blocked])
    :throttles => return :answer(Answer { status: 429, retry_after: 5h })
    :down => return pick(edit @rng, [code(500), :no_answer])
    :emptied => return code(404)
  }

  if @rng.chance(@noise) { return @odd_response(path) }
  if path == "/" { return home_page }
  match if path.starts_with("/story") { @habit_of(path, now) } else { :missing } {
    :works => real_page
    :moves => if address.starts_with("https") {
      real_page
    } else {
      redirect(301, "https://b.org{path}")
    }
    :leads_home => redirect(301, "/")
    :forbidden => code(403)
    :missing => if site_of(address) == "b.org" { error_page } else { code(404) }
  }
}

fn ErraticWeb.odd_response(edit self, path: Str) -> Response {
  host = pick(edit @rng, hosts)
  pick(edit @rng, [
    if path.starts_with("/story") { real_page } else { home_page },
    error_page,
    code(403),
    code(404),
    code(500),
    :answer(Answer { status: 429, retry_after: 5h }),
    redirect(301, "http://{host}/"),
    redirect(302, "http://{host}{path}"),
    :no_answer,
    :blocked,
    :abandoned,
  ])
}
