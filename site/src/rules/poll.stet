// The poll on one question: the cards as they were at its opening, and those that have come back.
import json { Json }
import ./decision { Rule }
import ./meeting { ChoiceId, MemberId }
import ./opening { Opening }
import ./vote { Vote }

// How many of a card's free votes went to each choice. The rest of them are blank.
pub type Given = Map<ChoiceId, Int>

pub type Poll {
  // The steps that can be undone all share this.
  pub readonly opening: Frozen<Opening>,
  pub readonly rule: Rule,
  pub readonly returns: Map<MemberId, Given> = Map(),
  pub readonly is_declared: Bool = false,
}
  claim @opening.turnout.is_quorate()
  claim @rule.is_on_ballot(@opening.asked()) and not @rule.abstains_for_the_motion()
  claim every holder, given in @returns { fits(@opening.value, holder, given) }
  claim every pub method { identical(@opening, old @opening) and @rule == old @rule }
  claim every pub method {
    if old @is_declared { identical(@returns, old @returns) }
  }

pub Poll is Json

spec fn fits(opening: Opening, holder: MemberId, given: Given) -> Bool {
  opening.cards.get(holder) is some(card)
    and (every choice, count in given { opening.asked().choices.has(choice) and count >= 0 })
    and given.values().sum() <= card.count(vote => vote.instruction is none)
}

pub type PollProblem =
  | no_question
  | already_open
  | no_poll
  | no_quorum
  | not_on_ballot
  | abstains_for_the_motion
  | declared
  | no_card
  | not_whole
  | too_many(free: Int)
  | cards_out

pub fn PollProblem.message(self) -> Text {
  match self {
    :no_question => "That question has been removed."
    :already_open => "This question has a poll already."
    :no_poll => "This question has no poll."
    :no_quorum => "This question has no quorum."
    :not_on_ballot => "That isn’t one of the question’s choices."
    :abstains_for_the_motion => "The motion’s choice can’t also be the abstention."
    :declared => "The result has been declared, so the returns are locked."
    :no_card => "That member has no card."
    :not_whole => "Enter whole numbers, from 0."
    :too_many(free) => "This card has only {free.with_noun("free vote", "free votes")}."
    :cards_out => "More cards are out than you agreed to."
  }
}

pub fn Poll.new(take opening: Opening, rule: Rule) -> Poll {
  claim succeeds
    == (opening.turnout.is_quorate()
      and rule.is_on_ballot(opening.asked())
      and not rule.abstains_for_the_motion())
  claim if succeeds {
    identical(result.opening.value, opening)
      and result.rule == rule
      and result.returns.is_empty()
      and not result.is_declared
  }

  if not opening.turnout.is_quorate() { fail PollProblem.no_quorum }
  if not rule.is_on_ballot(opening.asked()) { fail PollProblem.not_on_ballot }
  if rule.abstains_for_the_motion() { fail PollProblem.abstains_for_the_motion }
  Poll { opening: Frozen.of(opening), rule }
}

pub fn free_votes(card: [Vote]) -> Int { card.count(vote => vote.instruction is none) }

// Returns their holders, in the order of the roll.
pub fn Poll.cards_out(self) -> List<MemberId> {
  claim every id: MemberId {
    result.has(id) == (@opening.cards.has(id) and not @returns.has(id))
  }

  @opening.meeting.members.keys().filter(id => @opening.cards.has(id) and not @returns.has(id))
}

// `agreed` has the holders whose cards someone has agreed to declare without.
pub type Step =
  | enter(holder: MemberId, given: Given)
  | take_back(holder: MemberId)
  | declare(agreed: List<MemberId>)
  | reopen

pub spec fn allows(poll: Poll, step: Step) -> Bool {
  match step {
    :enter(holder, given) => not poll.is_declared and fits(poll.opening.value, holder, given)
    :take_back(_) => not poll.is_declared
    :declare(agreed) => every holder, _ in poll.opening.cards {
      poll.returns.has(holder) or agreed.has(holder)
    }
    :reopen => true
  }
}

// The step has changed just what it names.
pub spec fn follows(before: Poll, step: Step, after: Poll) -> Bool {
  identical(after.opening, before.opening)
    and after.rule == before.rule
    and after.is_declared == (step is :declare(_))
    and every id: MemberId {
      identical(after.returns.get(id), match step {
        :enter(holder, given) if holder == id => some(given)
        :take_back(holder) if holder == id => none
        else => before.returns.get(id)
      })
    }
}

pub fn Poll.advance(edit self, step: Step) {
  claim succeeds == allows(old self, step)
  claim if fails { identical(self, old self) } else { follows(old self, step, self) }

  match step {
    :enter(_, _) | :take_back(_) if @is_declared => fail PollProblem.declared
    :enter(holder, given) => {
      check_return(@opening.value, holder, given)
      @returns[holder] = given
    }
    :take_back(holder) => @returns.swap_remove(holder)
    :declare(agreed) => {
      if @cards_out().any(holder => not agreed.has(holder)) { fail PollProblem.cards_out }
      @is_declared = true
    }
    :reopen => @is_declared = false
  }
}

fn check_return(opening: Opening, holder: MemberId, given: Given) {
  claim succeeds == fits(opening, holder, given)

  free = free_votes(opening.cards.get(holder) else fail PollProblem.no_card)
  if given.any((choice, _) => not opening.asked().choices.has(choice)) {
    fail PollProblem.not_on_ballot
  }

  if given.any((_, count) => count < 0) { fail PollProblem.not_whole }

  // Adding up the counts could overflow.
  var left = free
  for count in given.values() {
    if count > left { fail PollProblem.too_many(free) }
    left -= count
  }
}
