// Says in plain words what became of a vote and why, and how a poll came out.
import ./count { Votes, rank }
import ./meeting { Meeting, MemberId, QuestionId }
import ./poll { Poll }
import ./tally { outcome_of }
import ./trail { next_holder }
import ./vote { Vote }

pub fn explain(meeting: Meeting, question: QuestionId, votes: Votes, vote: Vote) -> Text {
  (owner, last) = (meeting.name(vote.owner), meeting.name(vote.trail.last()))
  match vote.fate {
    :in_person => "{owner} is in the room and votes in person.{overridden(meeting, question, vote)}"
    :by_proxy => "It reaches {last}{by_way_of(meeting, vote)}. {binding(meeting, question, vote)}"
    :over_limit => crowded_out(meeting, votes, vote)
    :too_long => too_long(meeting, vote)
    :circle => circle(meeting, question, vote)
    :holder_absent => "It stops with {last}, who is absent and has signed no form."
    :withdrawn => withdrawn(meeting, vote)
    :no_form => "{owner} is absent and has signed no form."
    :not_eligible => "{owner} isn’t eligible, and has no vote to cast or pass on."
  }
}

// A vote is explained as it was at the opening, and then by what latecomers have to do with it.
pub fn explain_in(poll: Poll, owner: MemberId) -> Text {
  opening = poll.opening
  (meeting, question, vote) = (opening.meeting, opening.question, opening.votes[owner])
  if poll.latecomers.has(owner) {
    return "{meeting.name(owner)} votes in person, on a late card.{overridden(meeting, question, vote)}"
  }

  var story = explain(meeting, question, opening.votes, vote)
  entrusted_to = vote.trail.path.filter(id => poll.latecomers.has(id))
  if vote.fate != :not_eligible and not entrusted_to.is_empty() {
    story.add(" {names(meeting, entrusted_to)} came after the opening, and can’t cast it.")
  }

  gone = poll.taken_from(vote.trail.last())
  if vote.fate == :over_limit and not gone.is_empty() {
    story.add(" {names(meeting, gone)} came late, but that makes no room for it.")
  }

  story
}

pub fn announce(poll: Poll) -> Text {
  choices = poll.opening.asked().choices
  match outcome_of(poll) {
    :carried => "Carried"
    :not_carried => "Not carried"
    :won(winner) => "{choices[winner]} wins"
    :tied(leaders) => "Tied between {listed(leaders.map(leader => choices[leader]))}"
    :no_winner => "Nobody wins"
  }
}

pub fn names(meeting: Meeting, ids: [MemberId]) -> Text {
  listed(ids.map(id => Text(meeting.name(id))))
}

// Gives "Ann", "Ann and Bo" or "Ann, Bo and Cy".
pub fn listed(all: [Text]) -> Text {
  if all.size < 2 { return all.join("") }
  "{all[..all.size - 1].join(", ")} and {all[all.size - 1]}"
}

fn named_holder(meeting: Meeting, id: MemberId) -> Str {
  meeting.name(meeting.form(id)?.holder else panic("only asked of a member with a form"))
}

fn overridden(meeting: Meeting, question: QuestionId, vote: Vote) -> Text {
  if meeting.form(vote.owner) is none or meeting.is_withdrawn(vote.owner, question) { return "" }
  " That overrides the form naming {named_holder(meeting, vote.owner)}."
}

fn by_way_of(meeting: Meeting, vote: Vote) -> Text {
  between = vote.trail.between()
  if between.is_empty() { "" } else { " by way of {names(meeting, between)}" }
}

fn binding(meeting: Meeting, question: QuestionId, vote: Vote) -> Text {
  instruction = vote.instruction else return "No instruction binds it."
  choice = meeting.questions[question].choices[instruction.choice]
  "It must be cast as “{choice}”, as {meeting.name(instruction.author)} wrote."
}

fn crowded_out(meeting: Meeting, votes: Votes, vote: Vote) -> Text {
  holder = vote.trail.last()
  standing = votes.filter_map((id, other) => if other.is_held_by(holder) { id } else { none })
  reaches = "It reaches {meeting.name(holder)}{by_way_of(meeting, vote)}"
  latest = standing.last() else return "{reaches}, but nobody may hold a vote for another."
  limit = standing.size.with_noun("vote", "votes")
  tie = tie_break(meeting, latest, vote.owner)
  why = if tie.is_empty() { "signed earlier." } else { "got in first.{tie}" }
  "{reaches}, who may hold {limit} for others. {names(meeting, standing)} {why}"
}

// A scrutineer will want to know when it wasn't the date that decided.
fn tie_break(meeting: Meeting, winner: MemberId, loser: MemberId) -> Text {
  (some(won), some(lost)) = (meeting.form(winner), meeting.form(loser)) else return ""
  if won.signed.day != lost.signed.day { return "" }
  reason = if rank(won).1 == rank(lost).1 {
    "form no. {won.number} was entered before no. {lost.number}"
  } else if lost.signed.time is none {
    "a form with a time ranks before one without"
  } else {
    "at an earlier time"
  }

  " {meeting.name(winner)} signed on the same day, but {reason}."
}

fn too_long(meeting: Meeting, vote: Vote) -> Text {
  needed = vote.trail.handoffs().with_noun("handoff", "handoffs")
  route = "{meeting.name(vote.trail.last())}{by_way_of(meeting, vote)}"
  "It would take {needed} to reach {route}, and the limit is {meeting.limits.handoffs}."
}

fn circle(meeting: Meeting, question: QuestionId, vote: Vote) -> Text {
  route = vote.trail.path.map(id => Text(meeting.name(id))).join(" to ")
  again = next_holder(meeting, question, vote.trail.last()) else panic("a circle has no end")
  "The forms lead from {route} and back to {meeting.name(again)}, and all of them are absent."
}

fn withdrawn(meeting: Meeting, vote: Vote) -> Text {
  last = vote.trail.last()
  reason = "is absent and withdrew the form naming {named_holder(meeting, last)}."
  if last == vote.owner { return "{meeting.name(last)} {reason}" }
  "It stops with {meeting.name(last)}, who {reason}"
}
