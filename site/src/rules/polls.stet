// Changes to the polls of a meeting. None of them changes anything but its own question's poll.
part of meeting

import ./decision { Rule }
import ./opening { Opening, is_fixed_from }
import ./poll { Poll, PollProblem, Step, allows, follows }

// Returns the questions that can still be marked.
pub fn Meeting.without_polls(self) -> List<QuestionId> {
  claim every id: QuestionId {
    result.has(id) == (@questions.has(id) and not @polls.has(id))
  }

  @questions.keys().filter(question => not @polls.has(question))
}

// Returns the meeting that this question is counted from.
pub fn Meeting.as_of(self, question: QuestionId) -> read Meeting {
  if @polls.get(question) is some(poll) { poll.opening.meeting } else { self }
}

pub fn Meeting.open_poll(edit self, question: QuestionId, rule: Rule) {
  claim changes_poll(old self, self, question)
  claim if fails { identical(self, old self) }
  claim if succeeds {
    not (old @polls).has(question)
      and @polls.get(question) is some(poll)
      and is_fixed_from(poll.opening.value, old self, question)
      and poll.rule == rule
      and poll.returns.is_empty()
      and not poll.is_declared
  }

  if not @questions.has(question) { fail PollProblem.no_question }
  if @polls.has(question) { fail PollProblem.already_open }
  @polls[question] = Poll(Opening(self, question), rule)
}

pub fn Meeting.advance_poll(edit self, question: QuestionId, step: Step) {
  claim changes_poll(old self, self, question)
  claim succeeds == ((old @polls).get(question) is some(was) and allows(was, step))
  claim if fails { identical(@polls.get(question), (old @polls).get(question)) }
  claim if succeeds {
    (old @polls).get(question) is some(was)
      and @polls.get(question) is some(now)
      and follows(was, step, now)
  }

  edit poll = @polls.get(question) else fail PollProblem.no_poll
  poll.advance(step)
}

pub fn Meeting.cancel_poll(edit self, question: QuestionId) {
  claim changes_poll(old self, self, question) and not @polls.has(question)

  @polls.swap_remove(question)
}
