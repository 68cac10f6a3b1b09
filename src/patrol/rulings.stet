// Lists the questions that wait for a person, and applies that person's rulings.

part of patrol

// The open questions, by site and reason. The largest group is first.
export fn Patrol.questions(self) -> List<Group> {
  var groups = List<Group>()
  for site, _ in @asked_about { groups.append(groups_at(site, @questions_at(site))) }
  groups.sort_by(group => (-group.questions.size, group.site[..], group.reason.name))
  groups
}

fn Patrol.questions_at(self, site: Str) -> List<OpenQuestion> {
  urls = @asked_about.get(site) else return []
  urls.filter_map(url => OpenQuestion {
    link: url,
    asked: try (try @links.get(url)).open_question(),
  })
}

fn Link.open_question(self) -> Asked? {
  if @asked is some(asked) { return asked.value }

  // Only an earlier release leaves a link referred without its question.
  if @evidence.standing is :referred { Asked.unrecorded() } else { none }
}

// Settles the open questions that a person has ruled on, and returns their links in text order.
export fn Patrol.rule(edit self, ruling: Ruling, now: Moment) -> List<Settled> fails Problem {
  claim fails == (ruling.time > now)
  claim if fails { identical(self, old self) }

  // It only settles open questions that were asked before its time, and changes no other link.
  claim if succeeds {
    every done in result {
      (old self).is_open_to(ruling, done.link) and @has_settled(old self, ruling, done)
    }
  }

  claim if succeeds {
    every url: Text {
      identical(@links.get(url), (old @links).get(url)) or any done in result { done.link == url }
    }
  }

  // One that names such a question's link does settle it.
  claim if succeeds and ruling.subject is :link(url) and (old self).is_open_to(ruling, url) {
    result.size == 1
  }

  // It's no evidence, and it leaves due times and rests alone.
  claim every url: Text { @has_gained_nothing(old self, url) }
  claim identical(self, Patrol { ..old self, links: @links })

  if ruling.time > now { fail :future_ruling }

  var settled = List<Settled>()
  for at, url in @links_named_by(ruling.subject) {
    invariant every done in settled {
      (old self).is_open_to(ruling, done.link) and @has_settled(old self, ruling, done)
    }

    invariant every other: Text {
      identical(@links.get(other), (old @links).get(other))
        or any done in settled { done.link == other }
    }

    invariant if ruling.subject is :link(named) and (old self).is_open_to(ruling, named) {
      settled.size == at
    }

    invariant every other: Text { @has_gained_nothing(old self, other) }

    edit link = @links.get(url) else continue
    if link.settle(url, ruling) is some(done) { settled.push(done) }
  }

  settled
}

fn Patrol.links_named_by(self, subject: Subject) -> List<Text> {
  match subject {
    :link(url) => [url]
    :group(name) => @asked_about.get(name.site)?.keys().sorted() else []
  }
}

fn Link.settle(edit self, url: Str, ruling: Ruling) -> Settled? {
  asked = try @open_question()
  if not ruling.covers(asked) { return none }
  var new_url: Text? = none
  match ruling.choice {
    :gone => @evidence.retire(asked.question)
    :approve => {
      approved = try asked.question.new_url
      @evidence.approve(approved)
      new_url = approved
    }
    :keep => @evidence.keep(asked.question, ruling.time)
  }

  @asked = none
  Settled { link: url, new_url }
}
