// Says when requested links give way. Once they've gone ahead at a site for a day in which no other
// link was checked there, the others go first for a day.

import bytes { Bytes }
import ./policy { day }

pub type Precedence { by_site: Map<Text, Spell> = Map() }

pub Precedence is Bytes

data Spell { since: Moment, is_giving_way: Bool = false }

pub fn Precedence.new() -> Precedence { Precedence {} }

// Whether the site's requested links give way, if another link is due there now.
pub fn Precedence.gives_way(self, site: Str, now: Moment) -> Bool {
  @spell_at(site, now).is_giving_way
}

fn Precedence.spell_at(self, site: Str, now: Moment) -> Spell {
  spell = @by_site.get(site) else return Spell { since: now }
  if now - spell.since < day { return spell }
  Spell { since: now, is_giving_way: not spell.is_giving_way }
}

// Notes a turn at a site where a requested link waits.
pub fn Precedence.note_turn(edit self, site: Str, is_other_due: Bool, now: Moment) {
  if is_other_due { @by_site[site] = @spell_at(site, now) } else { _ = @by_site.swap_remove(site) }
}

// Notes that the site has done its part in the check of a link that wasn't requested.
pub fn Precedence.note_other_check(edit self, site: Str) {
  if @by_site.get(site)?.is_giving_way == false { _ = @by_site.swap_remove(site) }
}
