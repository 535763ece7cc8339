// What a member can rely on in a poll, whoever comes late.
import ../cards { belongs_on_card }
import ../count { count_votes }
import ../latecomers { an_absentee_has_no_card, only_the_proxy_loses_a_vote }
import ../lemmas { filtering_twice }
import ../meeting { ChoiceId, Meeting, MemberId, QuestionId }
import ../opening { Opening, is_fixed_from }
import ../poll { Poll, Step, allows, follows }
import ../separation { other_questions_make_no_difference }
import ../tally { tally_of, totals_go_by_the_cards_that_are_back }

pub proof fn a_poll_has_my_vote_as_it_was_when_it_opened(
  opening: Opening,
  meeting: Meeting,
  question: QuestionId,
) {
  require is_fixed_from(opening, meeting, question)

  claim if count_votes(meeting, question) returns votes {
    every me: MemberId { opening.votes.get(me) == votes.get(me) }
  }

  other_questions_make_no_difference(opening.meeting, meeting, question)
}

pub proof fn a_latecomer_has_just_their_own_free_vote(poll: Poll, late: MemberId) {
  require poll.latecomers.has(late)

  claim poll.card(late) is [vote] and vote.owner == late and vote.instruction is none
}

pub proof fn no_vote_is_on_a_polls_cards_twice(poll: Poll, one: MemberId, other: MemberId) {
  claim poll.card(one).all_distinct(vote => vote.owner)
  claim every mine in poll.card(one) {
    poll.opening.meeting.is_eligible(mine.owner)
      and every theirs in poll.card(other) { one == other or mine.owner != theirs.owner }
  }

  prove every holder: MemberId {
    every vote in poll.card(holder) {
      if poll.latecomers.has(vote.owner) {
        holder == vote.owner
      } else {
        belongs_on_card(poll.opening.votes, holder, vote)
      }
    }
  }
}

// However the free votes were entered, no choice loses a vote that was bound to it and came back.
pub proof fn my_instruction_is_counted_once_its_card_is_back(poll: Poll, choice: ChoiceId) {
  claim if tally_of(poll) returns tally and poll.cards() returns cards {
    if tally.totals.get(choice) is some(total) {
      total >= cards.keys().sum(holder => {
        bound = cards[holder].count(vote => vote.instruction?.choice == choice)
        if poll.returns.has(holder) { bound } else { 0 }
      })
    }
  }
}

pub proof fn admitting_someone_else_leaves_my_vote_alone(
  before: Poll,
  late: MemberId,
  after: Poll,
  me: MemberId,
) {
  require allows(before, :admit(late)) and follows(before, :admit(late), after) and me != late

  claim if before.votes() returns was and after.votes() returns now { now.get(me) == was.get(me) }
  claim after.card(me) == before.card(me).filter(vote => vote.owner != late)
  claim after.opening.turnout == before.opening.turnout

  if not before.latecomers.has(me) and before.opening.cards.get(me) is some(card) {
    filtering_twice(
      card,
      vote => not before.latecomers.has(vote.owner),
      vote => vote.owner != late,
      vote => not after.latecomers.has(vote.owner),
    )
  }
}

// Poll's own claim keeps a returned card's votes. This also keeps what was entered for it.
pub proof fn admitting_someone_changes_no_card_that_is_back(
  before: Poll,
  late: MemberId,
  after: Poll,
  holder: MemberId,
) {
  require allows(before, :admit(late)) and follows(before, :admit(late), after)
  require before.returns.has(holder)

  claim after.card(holder) == before.card(holder)
  claim identical(after.returns.get(holder), before.returns.get(holder))

  an_absentee_has_no_card(before.opening.value, late)
  only_the_proxy_loses_a_vote(
    before.opening.value, before.latecomers, after.latecomers, late, holder,
  )
}

pub proof fn no_admission_or_taking_back_changes_a_total(
  before: Poll,
  step: Step,
  after: Poll,
  choice: ChoiceId,
) {
  require step is :admit(_) | :take_back_admission(_)
  require allows(before, step) and follows(before, step, after)

  claim if tally_of(before) returns was and tally_of(after) returns now {
    now.totals.get(choice) == was.totals.get(choice)
  }

  if step is :admit(late) | :take_back_admission(late) {
    an_absentee_has_no_card(before.opening.value, late)
    prove every holder, _ in before.returns { before.card(holder) == after.card(holder) } by {
      only_the_proxy_loses_a_vote(
        before.opening.value, before.latecomers, after.latecomers, late, holder,
      )
    }

    totals_go_by_the_cards_that_are_back(before, after, choice)
  }
}
