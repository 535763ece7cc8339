// Each question is settled separately: nothing that's marked for one can change another's count.
// Nothing calls this. It's proved for every pair of meetings.
import ./count { Votes, count_votes, earliest_stand, held_by, keeps_limit, member_rank }
import ./meeting { Form, Meeting, Member, MemberId, QuestionId }
import ./trail { Trail, is_trail, next_holder }
import ./vote { Vote, is_sound }

pub proof fn other_questions_make_no_difference(
  one: Meeting,
  other: Meeting,
  question: QuestionId,
) {
  require agree_on(one, other, question)

  claim if count_votes(one, question) returns votes {
    if count_votes(other, question) returns other_votes {
      every id, vote in votes { other_votes.get(id) == vote }
    }
  }

  if count_votes(one, question) returns votes {
    if count_votes(other, question) returns other_votes {
      same_count(one, other, question, other_votes)
      only_one_count(one, question, votes, other_votes)
    }
  }
}

// The two have the same roll, forms and limits, and the same marks for this question. Their other
// questions may differ in any way.
pub spec fn agree_on(one: Meeting, other: Meeting, question: QuestionId) -> Bool {
  one.limits == other.limits and every id: MemberId {
    one.members.has(id) == other.members.has(id)
      and if one.members.has(id) { members_agree(one.members[id], other.members[id], question) }
  }
}

spec fn members_agree(one: Member, other: Member, question: QuestionId) -> Bool {
  one.is_eligible == other.is_eligible
    and one.present_for.has(question) == other.present_for.has(question)
    and match one.form {
      some(form) => other.form is some(other_form) and forms_agree(form, other_form, question)
      none => other.form is none
    }
}

spec fn forms_agree(one: Form, other: Form, question: QuestionId) -> Bool {
  (one.number, one.holder, one.signed) == (other.number, other.holder, other.signed)
    and one.withdrawn_from.has(question) == other.withdrawn_from.has(question)
    and one.instructions.get(question) == other.instructions.get(question)
}

// What `count_votes` claims of its result.
spec fn is_count(meeting: Meeting, question: QuestionId, votes: Votes) -> Bool {
  (every id: MemberId { votes.has(id) == meeting.members.has(id) })
    and (every id, vote in votes { vote.owner == id and is_sound(meeting, question, vote) })
    and keeps_limit(votes, meeting.limits.votes_held)
    and earliest_stand(meeting, votes)
}

// The count's claims ask about nothing on which the two meetings could differ.
proof fn same_count(one: Meeting, other: Meeting, question: QuestionId, votes: Votes) {
  require agree_on(one, other, question), is_count(other, question, votes)
  claim is_count(one, question, votes)

  prove every id: MemberId {
    next_holder(one, question, id) == next_holder(other, question, id)
  }

  prove every id: MemberId {
    one.instruction(id, question) == other.instruction(id, question)
  }

  prove every id: MemberId { member_rank(one, id) == member_rank(other, id) }
}

// The count's claims leave it no freedom.
proof fn only_one_count(meeting: Meeting, question: QuestionId, votes: Votes, others: Votes) {
  require is_count(meeting, question, votes), is_count(meeting, question, others)
  claim every id, vote in votes { others.get(id) == vote }

  prove every id, vote in votes { are_alike(vote, others[id]) } by {
    only_one_way(meeting, question, vote, others[id])
  }

  // That leaves the holding limit, and whatever stands in either count stands in the other.
  prove every id, vote in votes {
    if vote.fate == :by_proxy { others[id].fate == :by_proxy }
  } by {
    // The same lemma serves in both directions.
    stands_in_both(meeting, question, votes, others, id)
  }

  prove every id, vote in others {
    if vote.fate == :by_proxy { votes[id].fate == :by_proxy }
  } by {
    stands_in_both(meeting, question, others, votes, id)
  }
}

// They're the same, unless the holding limit has stopped just one.
spec fn are_alike(vote: Vote, other: Vote) -> Bool {
  vote.trail == other.trail
    and vote.instruction == other.instruction
    and (vote.fate == other.fate
      or (vote.fate is :by_proxy | :over_limit and other.fate is :by_proxy | :over_limit))
}

proof fn only_one_way(meeting: Meeting, question: QuestionId, vote: Vote, other: Vote) {
  require vote.owner == other.owner,
    is_sound(meeting, question, vote),
    is_sound(meeting, question, other)
  claim are_alike(vote, other)

  paths_agree(
    meeting,
    question,
    vote.owner,
    vote.trail,
    other.trail,
    min(vote.trail.path.size, other.trail.path.size) - 1,
  )
  prove vote.trail.path.size == other.trail.path.size
}

proof fn paths_agree(
  meeting: Meeting,
  question: QuestionId,
  owner: MemberId,
  trail: Trail,
  other: Trail,
  step: Int,
) {
  require is_trail(meeting, question, owner, trail), is_trail(meeting, question, owner, other)
  require 0 <= step < min(trail.path.size, other.path.size)
  claim every i in 0..=step { trail.path[i] == other.path[i] }

  if step > 0 {
    paths_agree(meeting, question, owner, trail, other, step - 1)
  }
}

// If one count turned away a vote that stands in the other, then its holder would be full of
// earlier forms. Those would all stand in the other count too, which would put the holder over the
// limit.
proof fn stands_in_both(
  meeting: Meeting,
  question: QuestionId,
  votes: Votes,
  others: Votes,
  me: MemberId,
) {
  require is_count(meeting, question, votes), is_count(meeting, question, others), votes.has(me)
  require every id, vote in votes { are_alike(vote, others[id]) }
  claim if votes[me].fate == :by_proxy { others[me].fate == :by_proxy }

  if votes[me].fate == :by_proxy and others[me].fate == :over_limit {
    holder = votes[me].trail.last()
    prove every id, vote in others {
      if vote.is_held_by(holder) { member_rank(meeting, id) < member_rank(meeting, me) }
    }

    prove every id, vote in others {
      if vote.is_held_by(holder) { votes[id].is_held_by(holder) }
    }

    holds_more(votes, others, holder, me)
  }
}

proof fn holds_more(votes: Votes, others: Votes, holder: MemberId, me: MemberId) {
  require every id: MemberId { votes.has(id) == others.has(id) }
  require every id, vote in others {
    if vote.is_held_by(holder) { votes[id].is_held_by(holder) }
  }

  require votes.has(me), votes[me].is_held_by(holder), not others[me].is_held_by(holder)
  claim held_by(votes, holder) > held_by(others, holder)

  prove is_permutation(votes.keys(), others.keys())
  prove held_by(votes, holder) == votes.keys().count(id => votes[id].is_held_by(holder))
}
