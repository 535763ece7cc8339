// What a member can rely on in the count. Like the other promises in this folder, these are worded
// from the member's side, nothing calls them, and they're proved for every meeting. They read the
// members' own fields, so that a slip in a helper such as `is_present` isn't shared with the count.
import ../cards { deal_cards }
import ../count { count_votes }
import ../meeting { ChoiceId, Meeting, MemberId, QuestionId }
import ../turnout { turnout_of }

pub proof fn no_vote_is_on_the_cards_twice(meeting: Meeting, question: QuestionId) {
  claim if count_votes(meeting, question) returns votes {
    if deal_cards(votes) returns cards {
      every holder, card in cards {
        every other_holder, other_card in cards {
          every i in 0..card.size {
            every j in 0..other_card.size {
              if card[i].owner == other_card[j].owner { holder == other_holder and i == j }
            }
          }
        }
      }
    }
  }
}

pub proof fn attending_overrides_a_proxy(meeting: Meeting, question: QuestionId, me: MemberId) {
  require meeting.members.has(me)
  require meeting.members[me].is_eligible, meeting.members[me].present_for.has(question)

  claim if count_votes(meeting, question) returns votes {
    votes[me].fate == :in_person and votes[me].trail.last() == me and votes[me].instruction is none
  }
}

spec fn written_by(meeting: Meeting, id: MemberId, question: QuestionId) -> ChoiceId? {
  meeting.members.get(id)?.form?.instructions.get(question)
}

pub proof fn my_instruction_survives(meeting: Meeting, question: QuestionId, me: MemberId) {
  claim if count_votes(meeting, question) returns votes {
    if written_by(meeting, me, question) is some(choice) and votes[me].fate == :by_proxy {
      votes[me].instruction?.choice == choice
    }
  }
}

pub proof fn only_those_who_passed_my_vote_on_can_bind_it(
  meeting: Meeting,
  question: QuestionId,
  me: MemberId,
) {
  require meeting.members.has(me)

  claim if count_votes(meeting, question) returns votes {
    path = votes[me].trail.path
    match votes[me].instruction {
      some(bound) => any i in 0..path.size - 1 {
        path[i] == bound.author
          and written_by(meeting, path[i], question) == bound.choice
          and every earlier in 0..i { written_by(meeting, path[earlier], question) is none }
      }
      none => every i in 0..path.size - 1 { written_by(meeting, path[i], question) is none }
    }
  }

  prove every id: MemberId {
    written_by(meeting, id, question) == meeting.instruction(id, question)
  }
}

pub proof fn nobody_uses_my_vote_unasked(meeting: Meeting, question: QuestionId, me: MemberId) {
  require meeting.members.has(me)
  require if meeting.members[me].form is some(form) { form.withdrawn_from.has(question) }

  claim if count_votes(meeting, question) returns votes { votes[me].fate != :by_proxy }
}

pub proof fn only_those_in_the_room_vote(meeting: Meeting, question: QuestionId) {
  claim if count_votes(meeting, question) returns votes {
    every id, vote in votes {
      if vote.fate is :in_person | :by_proxy {
        meeting.members[id].is_eligible
          and meeting.members.get(vote.trail.path[vote.trail.path.size - 1]) is some(caster)
          and caster.present_for.has(question)
      }
    }
  }
}

pub proof fn my_vote_moves_only_by_standing_forms(
  meeting: Meeting,
  question: QuestionId,
  me: MemberId,
) {
  require meeting.members.has(me)

  claim if count_votes(meeting, question) returns votes {
    path = votes[me].trail.path
    path[0] == me
      and (if votes[me].fate is :in_person | :by_proxy { path.size - 1 <= meeting.limits.handoffs })
      and every i in 1..path.size {
        meeting.members.get(path[i - 1]) is some(giver)
          and giver.form is some(form)
          and form.holder == path[i]
          and not form.withdrawn_from.has(question)
          and not giver.present_for.has(question)
      }
  }
}

// A count that refused every proxy would keep most of the promises above, but not this one.
pub proof fn my_vote_is_only_stopped_for_cause(
  meeting: Meeting,
  question: QuestionId,
  me: MemberId,
) {
  require meeting.members.has(me), meeting.members[me].is_eligible

  claim if count_votes(meeting, question) returns votes {
    (path, fate) = (votes[me].trail.path, votes[me].fate)
    meeting.members.get(path[path.size - 1]) is some(last)
      and if last.present_for.has(question) {
        if path.size - 1 > meeting.limits.handoffs {
          fate == :too_long
        } else {
          fate is :in_person | :by_proxy | :over_limit
        }
      } else {
        match last.form {
          none => fate == if path.size == 1 { :no_form } else { :holder_absent }
          some(form) if form.withdrawn_from.has(question) => fate == :withdrawn
          some(form) => fate == :circle and path.has(form.holder)
        }
      }
  }
}

pub proof fn no_card_is_over_the_limit(meeting: Meeting, question: QuestionId) {
  claim if count_votes(meeting, question) returns votes {
    if deal_cards(votes) returns cards {
      every holder, card in cards {
        card.count(vote => vote.owner != holder) <= meeting.limits.votes_held
      }
    }
  }
}

pub proof fn the_quorum_is_of_the_whole_roll(meeting: Meeting, question: QuestionId) {
  claim if count_votes(meeting, question) returns votes {
    if turnout_of(votes, meeting.limits.quorum) returns turnout {
      turnout.eligible() == meeting.members.values().count(member => member.is_eligible)
    }
  }
}
