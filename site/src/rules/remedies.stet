// Single changes that would make an unused vote count. Each is tried in a count of its own, so none
// is offered that wouldn't work.
import ./count { Votes, count_votes }
import ./meeting { Form, Limit, Limits, Meeting, Member, MemberId, QuestionId }
import ./vote { Vote }

pub type Remedy =
  | attend(MemberId)
  | restore_form(MemberId)
  | allow_handoffs(Limit)
  | allow_holding(Limit)

// `displaced` has the members whose votes count now, and then wouldn't, for each question that has
// any.
pub data Offer { remedy: Remedy, displaced: Map<QuestionId, List<MemberId>> = Map() }

pub fn apply(edit meeting: Meeting, question: QuestionId, remedy: Remedy) {
  claim identical(meeting.polls, (old meeting).polls)
  claim if meeting.polls.has(question) { identical(meeting, old meeting) }
  claim meeting.polls.has(question) or match remedy {
    :attend(id) => meeting.is_present(id, question) == meeting.members.has(id)
    :restore_form(id) => not meeting.is_withdrawn(id, question)
    :allow_handoffs(limit) => meeting.limits == Limits { ..(old meeting).limits, handoffs: limit }
    :allow_holding(limit) => meeting.limits == Limits { ..(old meeting).limits, votes_held: limit }
  }

  // Restoring a form for one question ends an outright withdrawal, as it does in the member's
  // panel.
  claim if remedy is :restore_form(id) and meeting.form(id) is some(form) {
    not form.is_withdrawn_outright
      or meeting.polls.has(question)
      or not meeting.questions.has(question)
  }

  // A remedy for one question marks nothing for another, and frees no vote from its instruction.
  claim every id, _ in (old meeting).members {
    every asked: QuestionId {
      meeting.instruction(id, asked) == (old meeting).instruction(id, asked)
        and if asked != question {
          meeting.is_present(id, asked) == (old meeting).is_present(id, asked)
            and meeting.is_withdrawn(id, asked) == (old meeting).is_withdrawn(id, asked)
        }
    }
  }

  // Nor does it change anything that it doesn't mention.
  claim meeting.title == (old meeting).title
  claim identical(meeting.questions, (old meeting).questions)
  claim if remedy is :attend(_) | :restore_form(_) { meeting.limits == (old meeting).limits }
  claim meeting.members.keys() == (old meeting).members.keys()
  claim every id, was in (old meeting).members {
    meeting.members.get(id) is some(now) and is_remedied(was, now, id, remedy)
  }

  if meeting.polls.has(question) { return }
  match remedy {
    :attend(id) => meeting.set_present(id, [question], true)
    :restore_form(id) => meeting.set_withdrawn(id, [question], false)
    :allow_handoffs(limit) => meeting.limits.handoffs = limit
    :allow_holding(limit) => meeting.limits.votes_held = limit
  }
}

spec fn is_remedied(was: Member, now: Member, id: MemberId, remedy: Remedy) -> Bool {
  if remedy == :attend(id) {
    identical(now, Member { ..was, present_for: now.present_for })
  } else if remedy == :restore_form(id) and was.form is some(form) {
    now.form is some(restored) and identical(now, Member {
      ..was,
      form: Form {
        ..form,
        withdrawn_from: restored.withdrawn_from,
        is_withdrawn_outright: restored.is_withdrawn_outright,
      },
    })
  } else {
    identical(now, was)
  }
}

pub fn offers_for(meeting: Meeting, question: QuestionId, votes: Votes, vote: Vote) -> List<Offer> {
  if meeting.polls.has(question) or not vote.fate.is_unused() { return [] }
  candidates(meeting, votes, vote).filter_map(remedy => {
    var changed = copy meeting
    apply(edit changed, question, remedy)
    after = count_votes(changed, question)
    if not after[vote.owner].fate.is_counted() { return none }
    var displaced = Map<QuestionId, List<MemberId>>()
    displaced[question] = pushed_out(votes, after)

    // A mark is for one question, but the limits are for all that have no poll.
    for other in meeting.without_polls() {
      if other == question or changed.limits == meeting.limits { continue }
      displaced[other] = pushed_out(count_votes(meeting, other), count_votes(changed, other))
    }

    displaced.retain((_, ids) => not ids.is_empty())
    Offer { remedy, displaced }
  })
}

fn pushed_out(before: Votes, after: Votes) -> List<MemberId> {
  before.keys().filter(id => before[id].fate.is_counted() and not after[id].fate.is_counted())
}

fn candidates(meeting: Meeting, votes: Votes, vote: Vote) -> List<Remedy> {
  var found = List<Remedy>()
  match vote.fate {
    :too_long => found.push(:allow_handoffs(vote.trail.handoffs()))
    :over_limit => found.push(:allow_holding(place_in_line(votes, vote)))
    :withdrawn => found.push(:restore_form(vote.trail.last()))
    else => {}
  }

  for step, id in vote.trail.path {
    if step <= meeting.limits.handoffs { found.push(:attend(id)) }
  }

  found
}

// The earliest of the votes that reach a holder has place 1.
fn place_in_line(votes: Votes, vote: Vote) -> Limit {
  var place = 0
  for id, other in votes {
    if other.fate is :by_proxy | :over_limit and other.trail.last() == vote.trail.last() {
      place += 1
    }

    if id == vote.owner { break }
  }

  place
}
