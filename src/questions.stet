// The questions that wait for a person, what later checks do to them, and the rulings that settle
// them.

import bytes { Bytes }
import ./evidence { Question, Reason, Verdict }

// `at` is none if an earlier release asked it, and kept no record.
pub data Asked { question: Question, at: Moment? }

pub Asked is Bytes

pub fn Asked.unrecorded() -> Asked {
  Asked { question: Question { reason: :unrecorded }, at: none }
}

// What's left of the question after another check, or none if that closes it. `reached_url` is
// where the link led in that check, if it showed that.
pub fn Asked.after(self, verdict: Verdict, reached_url: Text?) -> Asked? {
  claim (result is none) == (verdict is :alive(_) and @question.reason is not :revived)
  claim if result is some(left) { left.at == @at and left.question.reason == @question.reason }

  // No address is added, and none outlasts a missing page or a redirect to a home page.
  claim if result?.question.new_url is some(url) {
    @question.new_url == url and verdict is not :missing | :doubtful(:home_redirect)
  }

  // The article of a revived link has its mark until a person takes it out.
  if verdict is :alive(_) and @question.reason is not :revived { return none }
  match verdict {
    :moved(destination) => @after_leading_to(destination.url)
    :unknown(_) | :doubtful(:unverified) => @after_leading_to(reached_url)

    // Any other doubt means that it has led to a home page or an error page.
    :alive(_) | :missing | :doubtful(_) => @without_new_url()
  }
}

// What's left of the question once a check has followed the link, whatever its verdict will be.
pub fn Asked.after_leading_to(self, url: Text?) -> Asked {
  if url is none or url == @question.new_url { self } else { @without_new_url() }
}

fn Asked.without_new_url(self) -> Asked {
  Asked { ..self, question: Question { reason: @question.reason } }
}

// Whether it was on the list at this time.
fn Asked.is_before(self, time: Moment) -> Bool { @at is none or (@at is some(at) and at < time) }

pub data OpenQuestion { link: Text, asked: Asked }

// The open questions about one site's links that have one reason.
pub data Group { site: Text, reason: Reason, questions: List<OpenQuestion> }

// Splits one site's questions by their reasons.
pub fn groups_at(site: Str, questions: [OpenQuestion]) -> List<Group> {
  questions
    .sorted_by(open => open.link[..])
    .group_by(open => open.asked.question.reason)
    .map((reason, alike) => Group { site, reason, questions: alike })
}

pub type Choice = gone | approve | keep

// What a ruling is about. A link or a site is spelled as it's listed.
pub type Subject = link(Text) | group(GroupName)

pub data GroupName { site: Text, reason: Reason }

// `time` is when the person looked at the list.
pub data Ruling { choice: Choice, subject: Subject, time: Moment }

// Whether this answers a question about its link, or about a link of its site.
pub fn Ruling.covers(self, asked: Asked) -> Bool {
  if @subject is :group(name) and name.reason != asked.question.reason { return false }
  asked.is_before(@time)
}

// A link that the bot should edit on the person's word. Only an approval gives a new address.
pub data Settled { link: Text, new_url: Text? = none }
