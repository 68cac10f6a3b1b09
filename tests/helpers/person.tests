// A person who rules at random on the erratic web's links, and a plain model of what they've been
// asked and have decided.

import random
import ../../patrol { Instruction, Patrol }
import ../../src/evidence { Question, Reason, Standing }
import ../../src/policy { day }
import ../../src/questions { Choice, GroupName, Ruling, Settled, Subject }
import ./erratic { links, path_of, pick, site_of }

data Note { question: Question, at: Moment }

pub type Person {
  rng: random.Rng,
  // The open questions as they were asked, and when.
  open: Map<Text, Note> = Map(),
  // The questions that were answered with each ruling, and the ruling's time.
  retired: Map<Text, Note> = Map(),
  kept: Map<Text, Note> = Map(),
  pub readonly used: Set<Choice> = Set(),
}

pub fn Person.new(seed: Int) -> Person { Person { rng: random.new(seed) } }

// Takes in what a report returned, and checks it against the rulings.
pub fn Person.hear(edit self, instructions: [Instruction], patrol: Patrol, now: Moment) {
  @open.retain(
    (link, note) => note.question.reason is :revived or patrol.status(link)?.standing != :alive
  )

  for Instruction { link, decision } in instructions {
    if @retired.swap_remove(link) is some(note) {
      expect decision is :ask(question)
        and question.reason is :revived
        and note.question.reason is not :revived
        and (question.new_url is none or question.new_url != note.question.new_url)
    }

    if decision is :ask(question) {
      if @kept.get(link) is some(note) and note.question == question {
        expect now >= note.at + 365 * day
      }

      @open[link] = Note { question, at: now }
    } else {
      @forget(link)
    }
  }
}

pub fn Person.forget(edit self, link: Str) {
  _ = @open.swap_remove(link)
  _ = @retired.swap_remove(link)
  _ = @kept.swap_remove(link)
}

// Checks the list against the model. The model only learns from it which addresses were lost.
fn Person.read_list(edit self, patrol: Patrol) {
  var listed = List<Text>()
  for group in patrol.questions() {
    for open in group.questions {
      edit note = @open.get(open.link) else panic("{open.link} has no open question")
      if open.asked.question.new_url is none { note.question.new_url = none }
      expect open.asked.question == note.question and open.asked.at == note.at
      expect group.site == site_of(open.link) and group.reason == note.question.reason
      listed.push(open.link)
    }
  }

  expect listed.sorted() == @open.keys().sorted()
}

fn Person.is_settled_by(self, ruling: Ruling, link: Str) -> Bool {
  note = @open.get(link) else return false
  is_named = match ruling.subject {
    :link(url) => url == link
    :group(name) => name.site == site_of(link) and name.reason == note.question.reason
  }

  is_named
    and note.at < ruling.time
    and (ruling.choice is not :approve or note.question.new_url is not none)
}

fn Person.draw_ruling(edit self, now: Moment) -> Ruling {
  link = pick(edit @rng, links)
  subject: Subject = if @open.get(link) is some(note) and @rng.chance(0.5) {
    :group(GroupName { site: site_of(link), reason: note.question.reason })
  } else {
    :link(link)
  }

  age = pick(edit @rng, [0s, 1h, 20 * day, 300 * day])
  Ruling { choice: pick(edit @rng, Choice.all), subject, time: now - age }
}

// Now and then gives a ruling, and checks that it does just what the model says.
pub fn Person.act(edit self, edit patrol: Patrol, now: Moment) {
  if not @rng.chance(0.03) { return }
  @read_list(patrol)
  ruling = @draw_ruling(now)
  (before, next_fetch) = (links.map(link => patrol.status(link)), patrol.next_fetch_time())
  settled = patrol.rule(ruling, now)
  expect settled.map(done => done.link)
    == links.filter(link => @is_settled_by(ruling, link)).sorted()
  expect patrol.rule(ruling, now).is_empty() and patrol.next_fetch_time() == next_fetch
  for i, link in links {
    expect patrol.status(link)?.due == before[i]?.due
    expect patrol.status(link) == before[i] or settled.any(done => done.link == link)
  }

  for done in settled {
    @note_settled(done, ruling, patrol.status(done.link)?.standing)
  }

  @read_list(patrol)
}

fn Person.note_settled(edit self, done: Settled, ruling: Ruling, standing: Standing?) {
  note = Note { question: @open[done.link].question, at: ruling.time }
  @forget(done.link)
  @used.add(ruling.choice)
  match ruling.choice {
    :gone => {
      expect standing == :retired and done.new_url is none
      @retired[done.link] = note
    }
    :approve => {
      expect standing == :moved and done.new_url == note.question.new_url
      expect done.new_url is some(url) and path_of(url) == path_of(done.link)
    }
    :keep => {
      expect standing == :kept and done.new_url is none
      @kept[done.link] = note
    }
  }
}

// Whether the link was retired in the knowledge that it gives a page.
pub fn Person.has_retired_for_good(self, link: Str) -> Bool {
  @retired.get(link)?.question.reason == :revived
}

// The reason that the link was kept for, while its year lasts.
pub fn Person.kept_for(self, link: Str, now: Moment) -> Reason? {
  note = try @kept.get(link)
  if now < note.at + 365 * day { note.question.reason } else { none }
}
