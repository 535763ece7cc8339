// The poll on one question: its opening, who has come late, and the cards that have come back.
import json { Json }
import ./cards { Cards, deal_cards }
import ./count { Votes }
import ./decision { Rule }
import ./latecomers {
  Latecomers, an_absentee_has_no_card, card_with, may_come_late, only_the_proxy_loses_a_vote,
  proxy_of, unused_with, votes_with,
}
import ./meeting { ChoiceId, MemberId }
import ./opening { Opening }
import ./vote { Vote }

// How many of a card's free votes went to each choice. The rest of them are blank.
pub type Given = Map<ChoiceId, Int>

pub type Poll {
  // The steps that can be undone all share this.
  pub readonly opening: Frozen<Opening>,
  pub readonly rule: Rule,
  pub readonly returns: Map<MemberId, Given> = Map(),
  pub readonly is_declared: Bool = false,
  pub readonly latecomers: Latecomers = Set(),
}
  claim @opening.turnout.is_quorate()
  claim @rule.is_on_ballot(@opening.asked()) and not @rule.abstains_for_the_motion()
  claim every id in @latecomers { may_come_late(@opening.value, id) }
  claim every holder, given in @returns { fits(@opening.value, @latecomers, holder, given) }
  claim every pub method { identical(@opening, old @opening) and @rule == old @rule }
  claim every pub method {
    if old @is_declared {
      identical(@returns, old @returns) and identical(@latecomers, old @latecomers)
    }
  }
  // A card that's in has been cast, so no vote joins it or leaves it.
  claim every pub method {
    every holder, _ in old @returns {
      card_with(@opening.value, @latecomers, holder)
        == card_with(@opening.value, old @latecomers, holder)
    }
  }

pub Poll is Json

spec fn fits(opening: Opening, latecomers: Latecomers, holder: MemberId, given: Given) -> Bool {
  card = card_with(opening, latecomers, holder)
  not card.is_empty()
    and (every choice, count in given { opening.asked().choices.has(choice) and count >= 0 })
    and given.values().sum() <= card.count(vote => vote.instruction is none)
}

pub type PollProblem =
  | no_question
  | already_open
  | no_poll
  | no_quorum
  | not_on_ballot
  | abstains_for_the_motion
  | declared
  | no_card
  | not_whole
  | too_many(free: Int)
  | cards_out
  | not_on_roll
  | not_eligible
  | was_in_room
  | already_admitted
  | already_cast(holder: Text)
  | not_admitted
  | card_is_back
  | holders_card_is_back(holder: Text)

pub fn PollProblem.message(self) -> Text {
  match self {
    :no_question => "That question has been removed."
    :already_open => "This question has a poll already."
    :no_poll => "This question has no poll."
    :no_quorum => "This question has no quorum."
    :not_on_ballot => "That isn’t one of the question’s choices."
    :abstains_for_the_motion => "The motion’s choice can’t also be the abstention."
    :declared => "The result has been declared, so the returns and admissions are locked."
    :no_card => "That member has no card."
    :not_whole => "Enter whole numbers, from 0."
    :too_many(free) => "This card has only {free.with_noun("free vote", "free votes")}."
    :cards_out => "More cards are out than you agreed to."
    :not_on_roll => "They weren’t on the roll when the poll opened."
    :not_eligible => "They weren’t eligible when the poll opened."
    :was_in_room => "They were in the room when the poll opened."
    :already_admitted => "They have a late card already."
    :already_cast(holder) => "Their vote has been cast on {holder}’s card. To let them vote in person, take back that return first."
    :not_admitted => "That member isn’t a latecomer."
    :card_is_back => "That card has been returned. Take back its return first."
    :holders_card_is_back(holder) => "Their vote would go back to {holder}’s card, which has been returned. Take back that return first."
  }
}

pub fn Poll.new(take opening: Opening, rule: Rule) -> Poll {
  claim succeeds
    == (opening.turnout.is_quorate()
      and rule.is_on_ballot(opening.asked())
      and not rule.abstains_for_the_motion())
  claim if succeeds {
    identical(result.opening.value, opening)
      and result.rule == rule
      and result.returns.is_empty()
      and not result.is_declared
  }

  if not opening.turnout.is_quorate() { fail PollProblem.no_quorum }
  if not rule.is_on_ballot(opening.asked()) { fail PollProblem.not_on_ballot }
  if rule.abstains_for_the_motion() { fail PollProblem.abstains_for_the_motion }
  Poll { opening: Frozen.of(opening), rule }
}

pub fn free_votes(card: [Vote]) -> Int { card.count(vote => vote.instruction is none) }

pub fn Poll.votes(self) -> Votes { votes_with(@opening.value, @latecomers) }

pub fn Poll.cards(self) -> Cards {
  claim every holder: MemberId {
    result.has(holder) == @has_card(holder) and (result.get(holder) else []) == @card(holder)
  }

  claim result.values().sum(card => card.size) + @unused()
    == @opening.meeting.members.values().count(member => member.is_eligible)

  deal_cards(@votes())
}

pub fn Poll.unused(self) -> Int { unused_with(@opening.value, @latecomers) }

// This is one of `cards`, without the work of dealing them all.
pub fn Poll.card(self, holder: MemberId) -> List<Vote> {
  card_with(@opening.value, @latecomers, holder)
}

pub fn Poll.has_card(self, holder: MemberId) -> Bool { not @card(holder).is_empty() }

// Returns them in the order of the roll.
pub fn Poll.came_late(self) -> List<MemberId> {
  @opening.meeting.members.keys().filter(id => @latecomers.has(id))
}

// Returns the latecomers whose votes were on this holder's card at the opening.
pub fn Poll.taken_from(self, holder: MemberId) -> List<MemberId> {
  (@opening.cards.get(holder) else return [])
    .map(vote => vote.owner)
    .filter(id => @latecomers.has(id))
}

// Returns their holders, in the order of the roll.
pub fn Poll.cards_out(self) -> List<MemberId> {
  claim every id: MemberId { result.has(id) == (@has_card(id) and not @returns.has(id)) }

  @opening.meeting.members.keys().filter(id => not @returns.has(id) and @has_card(id))
}

// `agreed` has the holders whose cards someone has agreed to declare without.
pub type Step =
  | enter(holder: MemberId, given: Given)
  | take_back(holder: MemberId)
  | admit(latecomer: MemberId)
  | take_back_admission(latecomer: MemberId)
  | declare(agreed: List<MemberId>)
  | reopen

pub spec fn allows(poll: Poll, step: Step) -> Bool {
  match step {
    :enter(holder, given) =>
      not poll.is_declared and fits(poll.opening.value, poll.latecomers, holder, given)
    :take_back(_) => not poll.is_declared
    :admit(id) => not poll.is_declared
      and may_come_late(poll.opening.value, id)
      and not poll.latecomers.has(id)
      and not (proxy_of(poll.opening.value, id) is some(holder) and poll.returns.has(holder))
    :take_back_admission(id) => not poll.is_declared
      and poll.latecomers.has(id)
      and not poll.returns.has(id)
      and not (proxy_of(poll.opening.value, id) is some(holder) and poll.returns.has(holder))
    :declare(agreed) => every holder: MemberId {
      if poll.has_card(holder) { poll.returns.has(holder) or agreed.has(holder) }
    }
    :reopen => true
  }
}

// The step has changed just what it names.
pub spec fn follows(before: Poll, step: Step, after: Poll) -> Bool {
  identical(after.opening, before.opening)
    and after.rule == before.rule
    and after.is_declared == (step is :declare(_))
    and every id: MemberId {
      identical(after.returns.get(id), match step {
        :enter(holder, given) if holder == id => some(given)
        :take_back(holder) if holder == id => none
        else => before.returns.get(id)
      })
        and after.latecomers.has(id) == match step {
          :admit(latecomer) if latecomer == id => true
          :take_back_admission(latecomer) if latecomer == id => false
          else => before.latecomers.has(id)
        }
    }
}

pub fn Poll.advance(edit self, step: Step) {
  claim succeeds == allows(old self, step)
  claim if fails { identical(self, old self) } else { follows(old self, step, self) }

  match step {
    :enter(_, _) | :take_back(_) | :admit(_) | :take_back_admission(_) if @is_declared =>
      fail PollProblem.declared
    :enter(holder, given) => {
      check_return(@opening.value, @latecomers, holder, given)
      @returns[holder] = given
    }
    :take_back(holder) => @returns.swap_remove(holder)
    :admit(id) => {
      @check_admission(id)
      proof an_absentee_has_no_card(@opening.value, id)
      @set_late(id, true)
    }
    :take_back_admission(id) => {
      @check_taking_back(id)
      @set_late(id, false)
    }
    :declare(agreed) => {
      if @cards_out().any(holder => not agreed.has(holder)) { fail PollProblem.cards_out }
      @is_declared = true
    }
    :reopen => @is_declared = false
  }
}

fn Poll.check_admission(self, id: MemberId) {
  claim succeeds
    == (may_come_late(@opening.value, id)
      and not @latecomers.has(id)
      and not (proxy_of(@opening.value, id) is some(holder) and @returns.has(holder)))

  member = @opening.meeting.members.get(id) else fail PollProblem.not_on_roll
  if not member.is_eligible { fail PollProblem.not_eligible }
  if member.present_for.has(@opening.question) { fail PollProblem.was_in_room }
  if @latecomers.has(id) { fail PollProblem.already_admitted }
  if @returned_proxy(id) is some(holder) {
    fail PollProblem.already_cast(@opening.meeting.name(holder))
  }
}

fn Poll.check_taking_back(self, id: MemberId) {
  claim succeeds
    == (@latecomers.has(id)
      and not @returns.has(id)
      and not (proxy_of(@opening.value, id) is some(holder) and @returns.has(holder)))

  if not @latecomers.has(id) { fail PollProblem.not_admitted }
  if @returned_proxy(id) is some(holder) {
    fail PollProblem.holders_card_is_back(@opening.meeting.name(holder))
  }

  if @returns.has(id) { fail PollProblem.card_is_back }
}

// Returns whoever had this member's vote at the opening, if that holder's card is back.
fn Poll.returned_proxy(self, id: MemberId) -> MemberId? {
  holder = try proxy_of(@opening.value, id)
  if @returns.has(holder) { holder } else { none }
}

// This can change only the member's own card and their proxy's, so neither may be back.
fn Poll.set_late(edit self, id: MemberId, is_late: Bool) {
  proved require may_come_late(@opening.value, id)
  proved require not @returns.has(id) and @returned_proxy(id) is none

  if is_late { @latecomers.add(id) } else { @latecomers.swap_remove(id) }
  prove every holder, _ in @returns {
    card_with(@opening.value, @latecomers, holder)
      == card_with(@opening.value, old @latecomers, holder)
  } by {
    only_the_proxy_loses_a_vote(@opening.value, old @latecomers, @latecomers, id, holder)
  }
}

fn check_return(opening: Opening, latecomers: Latecomers, holder: MemberId, given: Given) {
  claim succeeds == fits(opening, latecomers, holder, given)

  card = card_with(opening, latecomers, holder)
  if card.is_empty() { fail PollProblem.no_card }
  free = free_votes(card)
  if given.any((choice, _) => not opening.asked().choices.has(choice)) {
    fail PollProblem.not_on_ballot
  }

  if given.any((_, count) => count < 0) { fail PollProblem.not_whole }

  // Adding up the counts could overflow.
  var left = free
  for count in given.values() {
    if count > left { fail PollProblem.too_many(free) }
    left -= count
  }
}
