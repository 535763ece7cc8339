// What a member can rely on, worded from their side and not from how the count is done. Nothing
// calls these. They're proved for every meeting. They read the members' own fields, so that a slip
// in a helper such as `is_present` isn't shared with the count.
import ./cards { belongs_on_card, deal_cards }
import ./count { count_votes, rank }
import ./latecomers { an_absentee_has_no_card, only_the_proxy_loses_a_vote }
import ./meeting { ChoiceId, Form, Meeting, MemberId, QuestionId, Signature }
import ./opening { Opening, is_fixed_from }
import ./poll { Poll, Step, allows, follows }
import ./separation { other_questions_make_no_difference }
import ./tally { tally_of, totals_go_by_the_cards_that_are_back }
import ./turnout { turnout_of }
import ./vote { Vote }

pub proof fn no_vote_is_on_the_cards_twice(meeting: Meeting, question: QuestionId) {
  claim if count_votes(meeting, question) returns votes {
    if deal_cards(votes) returns cards {
      every holder, card in cards {
        every other_holder, other_card in cards {
          every i in 0..card.size {
            every j in 0..other_card.size {
              if card[i].owner == other_card[j].owner { holder == other_holder and i == j }
            }
          }
        }
      }
    }
  }
}

pub proof fn attending_overrides_a_proxy(meeting: Meeting, question: QuestionId, me: MemberId) {
  require meeting.members.has(me)
  require meeting.members[me].is_eligible, meeting.members[me].present_for.has(question)

  claim if count_votes(meeting, question) returns votes {
    votes[me].fate == :in_person and votes[me].trail.last() == me and votes[me].instruction is none
  }
}

spec fn written_by(meeting: Meeting, id: MemberId, question: QuestionId) -> ChoiceId? {
  meeting.members.get(id)?.form?.instructions.get(question)
}

pub proof fn my_instruction_survives(meeting: Meeting, question: QuestionId, me: MemberId) {
  claim if count_votes(meeting, question) returns votes {
    if written_by(meeting, me, question) is some(choice) and votes[me].fate == :by_proxy {
      votes[me].instruction?.choice == choice
    }
  }
}

pub proof fn only_those_who_passed_my_vote_on_can_bind_it(
  meeting: Meeting,
  question: QuestionId,
  me: MemberId,
) {
  require meeting.members.has(me)

  claim if count_votes(meeting, question) returns votes {
    path = votes[me].trail.path
    match votes[me].instruction {
      some(bound) => any i in 0..path.size - 1 {
        path[i] == bound.author
          and written_by(meeting, path[i], question) == bound.choice
          and every earlier in 0..i { written_by(meeting, path[earlier], question) is none }
      }
      none => every i in 0..path.size - 1 { written_by(meeting, path[i], question) is none }
    }
  }

  prove every id: MemberId {
    written_by(meeting, id, question) == meeting.instruction(id, question)
  }
}

pub proof fn nobody_uses_my_vote_unasked(meeting: Meeting, question: QuestionId, me: MemberId) {
  require meeting.members.has(me)
  require if meeting.members[me].form is some(form) { form.withdrawn_from.has(question) }

  claim if count_votes(meeting, question) returns votes { votes[me].fate != :by_proxy }
}

pub proof fn only_those_in_the_room_vote(meeting: Meeting, question: QuestionId) {
  claim if count_votes(meeting, question) returns votes {
    every id, vote in votes {
      if vote.fate is :in_person | :by_proxy {
        meeting.members[id].is_eligible
          and meeting.members.get(vote.trail.path[vote.trail.path.size - 1]) is some(caster)
          and caster.present_for.has(question)
      }
    }
  }
}

pub proof fn my_vote_moves_only_by_standing_forms(
  meeting: Meeting,
  question: QuestionId,
  me: MemberId,
) {
  require meeting.members.has(me)

  claim if count_votes(meeting, question) returns votes {
    path = votes[me].trail.path
    path[0] == me
      and (if votes[me].fate is :in_person | :by_proxy { path.size - 1 <= meeting.limits.handoffs })
      and every i in 1..path.size {
        meeting.members.get(path[i - 1]) is some(giver)
          and giver.form is some(form)
          and form.holder == path[i]
          and not form.withdrawn_from.has(question)
          and not giver.present_for.has(question)
      }
  }
}

// A count that refused every proxy would keep most of the promises above, but not this one.
pub proof fn my_vote_is_only_stopped_for_cause(
  meeting: Meeting,
  question: QuestionId,
  me: MemberId,
) {
  require meeting.members.has(me), meeting.members[me].is_eligible

  claim if count_votes(meeting, question) returns votes {
    (path, fate) = (votes[me].trail.path, votes[me].fate)
    meeting.members.get(path[path.size - 1]) is some(last)
      and if last.present_for.has(question) {
        if path.size - 1 > meeting.limits.handoffs {
          fate == :too_long
        } else {
          fate is :in_person | :by_proxy | :over_limit
        }
      } else {
        match last.form {
          none => fate == if path.size == 1 { :no_form } else { :holder_absent }
          some(form) if form.withdrawn_from.has(question) => fate == :withdrawn
          some(form) => fate == :circle and path.has(form.holder)
        }
      }
  }
}

pub proof fn no_card_is_over_the_limit(meeting: Meeting, question: QuestionId) {
  claim if count_votes(meeting, question) returns votes {
    if deal_cards(votes) returns cards {
      every holder, card in cards {
        card.count(vote => vote.owner != holder) <= meeting.limits.votes_held
      }
    }
  }
}

pub proof fn the_quorum_is_of_the_whole_roll(meeting: Meeting, question: QuestionId) {
  claim if count_votes(meeting, question) returns votes {
    if turnout_of(votes, meeting.limits.quorum) returns turnout {
      turnout.eligible() == meeting.members.values().count(member => member.is_eligible)
    }
  }
}

// The README's order of signing, told without the ranks that the count sorts by.
spec fn comes_before(one: Form, other: Form) -> Bool {
  if one.signed.day != other.signed.day { return one.signed.day < other.signed.day }
  match (one.signed.time, other.signed.time) {
    (some(time), some(other_time)) if time != other_time => time < other_time
    (some(_), none) => true
    (none, some(_)) => false
    else => one.number < other.number
  }
}

pub proof fn ranks_follow_the_order_of_signing(one: Form, other: Form) {
  claim (rank(one) < rank(other)) == comes_before(one, other)
}

fn with_new_form(
  take meeting: Meeting,
  id: MemberId,
  holder: MemberId,
  signed: Signature,
) -> Meeting {
  meeting.entrust(id, holder, signed)
  meeting
}

// Whatever form the rival had before, mine stays as it was. It comes before their new one if I
// signed on an earlier day, or on the same day and they gave no time.
pub proof fn no_new_form_gets_ahead_of_mine(
  meeting: Meeting,
  me: MemberId,
  rival: MemberId,
  holder: MemberId,
  signed: Signature,
) {
  require rival != me, rival != holder, meeting.members.has(rival), meeting.members.has(holder)

  claim if with_new_form(meeting, rival, holder, signed) returns after {
    if meeting.members.get(me)?.form is some(mine) {
      identical(after.members[me].form, some(mine))
        and after.members[rival].form is some(theirs)
        and if mine.signed.day < signed.day
            or (mine.signed.day == signed.day and signed.time is none) {
              comes_before(mine, theirs)
            }
    }
  }
}

pub proof fn no_later_form_takes_my_place(
  meeting: Meeting,
  question: QuestionId,
  me: MemberId,
  rival: MemberId,
) {
  claim if count_votes(meeting, question) returns votes {
    if meeting.members.get(me)?.form is some(mine)
        and meeting.members.get(rival)?.form is some(theirs) {
      if votes[me].fate == :over_limit
          and votes[rival].fate == :by_proxy
          and votes[rival].trail.last() == votes[me].trail.last() {
        theirs.signed.day.day_number() <= mine.signed.day.day_number()
          and comes_before(theirs, mine)
      }
    }
  }
}

// The explanations and the suggested limits count on this.
pub proof fn votes_are_listed_in_the_order_of_signing(meeting: Meeting, question: QuestionId) {
  claim if count_votes(meeting, question) returns votes {
    owners = votes.keys()
    every later in 0..owners.size {
      every earlier in 0..later {
        if meeting.members[owners[earlier]].form is some(first)
            and meeting.members[owners[later]].form is some(second) {
          comes_before(first, second)
        }
      }
    }
  }

  prove every one: Form {
    every other: Form { (rank(one) < rank(other)) == comes_before(one, other) }
  } by {
    ranks_follow_the_order_of_signing(one, other)
  }
}

pub proof fn an_earlier_day_ranks_first(early: Form, late: Form) {
  require early.signed.day.day_number() < late.signed.day.day_number()

  claim rank(early) < rank(late)
}

pub proof fn a_poll_has_my_vote_as_it_was_when_it_opened(
  opening: Opening,
  meeting: Meeting,
  question: QuestionId,
) {
  require is_fixed_from(opening, meeting, question)

  claim if count_votes(meeting, question) returns votes {
    every me: MemberId { opening.votes.get(me) == votes.get(me) }
  }

  other_questions_make_no_difference(opening.meeting, meeting, question)
}

pub proof fn a_latecomer_has_just_their_own_free_vote(poll: Poll, late: MemberId) {
  require poll.latecomers.has(late)

  claim poll.card(late) is [vote] and vote.owner == late and vote.instruction is none
}

pub proof fn no_vote_is_on_a_polls_cards_twice(poll: Poll, one: MemberId, other: MemberId) {
  claim poll.card(one).all_distinct(vote => vote.owner)
  claim every mine in poll.card(one) {
    poll.opening.meeting.is_eligible(mine.owner)
      and every theirs in poll.card(other) { one == other or mine.owner != theirs.owner }
  }

  prove every holder: MemberId {
    every vote in poll.card(holder) {
      if poll.latecomers.has(vote.owner) {
        holder == vote.owner
      } else {
        belongs_on_card(poll.opening.votes, holder, vote)
      }
    }
  }
}

pub proof fn admitting_someone_else_leaves_my_vote_alone(
  before: Poll,
  late: MemberId,
  after: Poll,
  me: MemberId,
) {
  require allows(before, :admit(late)) and follows(before, :admit(late), after) and me != late

  claim if before.votes() returns was and after.votes() returns now { now.get(me) == was.get(me) }
  claim after.card(me) == before.card(me).filter(vote => vote.owner != late)
  claim after.opening.turnout == before.opening.turnout

  if not before.latecomers.has(me) and before.opening.cards.get(me) is some(card) {
    filtering_twice(
      card,
      vote => not before.latecomers.has(vote.owner),
      vote => vote.owner != late,
      vote => not after.latecomers.has(vote.owner),
    )
  }
}

pub proof fn admitting_someone_changes_no_card_that_is_back(
  before: Poll,
  late: MemberId,
  after: Poll,
  holder: MemberId,
) {
  require allows(before, :admit(late)) and follows(before, :admit(late), after)
  require before.returns.has(holder)

  claim after.card(holder) == before.card(holder)
  claim identical(after.returns.get(holder), before.returns.get(holder))

  an_absentee_has_no_card(before.opening.value, late)
  only_the_proxy_loses_a_vote(
    before.opening.value, before.latecomers, after.latecomers, late, holder,
  )
}

pub proof fn no_admission_or_taking_back_changes_a_total(
  before: Poll,
  step: Step,
  after: Poll,
  choice: ChoiceId,
) {
  require step is :admit(_) | :take_back_admission(_)
  require allows(before, step) and follows(before, step, after)

  claim if tally_of(before) returns was and tally_of(after) returns now {
    now.totals.get(choice) == was.totals.get(choice)
  }

  if step is :admit(late) | :take_back_admission(late) {
    an_absentee_has_no_card(before.opening.value, late)
    prove every holder, _ in before.returns { before.card(holder) == after.card(holder) } by {
      only_the_proxy_loses_a_vote(
        before.opening.value, before.latecomers, after.latecomers, late, holder,
      )
    }

    totals_go_by_the_cards_that_are_back(before, after, choice)
  }
}

proof fn filtering_twice(
  card: [Vote],
  first: fn(Vote) -> Bool,
  second: fn(Vote) -> Bool,
  both: fn(Vote) -> Bool,
) {
  require every vote in card { both(vote) == (first(vote) and second(vote)) }

  claim card.filter(first).filter(second) == card.filter(both)

  if card.size > 0 { filtering_twice(card[..card.size - 1], first, second, both) }
}
