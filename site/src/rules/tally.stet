// Adds up a poll, so that each vote that was eligible at its opening is in the result once.
import ./cards { Cards }
import ./decision { Outcome, Totals, is_outcome }
import ./lemmas { same_terms_give_the_same_sum }
import ./meeting { ChoiceId, MemberId }
import ./poll { Given, Poll }
import ./vote { Vote }

pub data Tally { totals: Totals, blank: Int = 0, unreturned: Int = 0, unused: Int }

// A returned card gives a choice the votes that are bound to it, and the free ones entered for it.
spec fn cast_for(card: [Vote], given: Given?, choice: ChoiceId) -> Int {
  entered = given else return 0
  card.count(vote => vote.instruction?.choice == choice) + (entered.get(choice) else 0)
}

spec fn left_blank(card: [Vote], given: Given?) -> Int {
  entered = given else return 0
  card.count(vote => vote.instruction is none) - entered.values().sum()
}

spec fn left_out(card: [Vote], given: Given?) -> Int {
  if given is none { card.size } else { 0 }
}

spec fn Tally.on_cards(self) -> Int { @totals.values().sum() + @blank + @unreturned }

pub fn tally_of(poll: Poll) -> Tally {
  spec cards = poll.cards()
  claim poll.cards() returns _
  claim every choice: ChoiceId {
    result.totals.has(choice) == poll.opening.asked().choices.has(choice)
  }

  claim every choice, total in result.totals {
    total >= 0
      and total
        == cards.keys().sum(holder => cast_for(cards[holder], poll.returns.get(holder), choice))
  }

  claim result.blank >= 0
    and result.blank
      == cards.keys().sum(holder => left_blank(cards[holder], poll.returns.get(holder)))
  claim result.unreturned
    == cards.keys().sum(holder => left_out(cards[holder], poll.returns.get(holder)))
  claim result.unused == poll.opening.votes.values()
    .count(vote => vote.fate.is_unused() and not poll.latecomers.has(vote.owner))
  claim result.on_cards() + result.unused
    == poll.opening.meeting.members.values().count(member => member.is_eligible)

  totals = Map.of(poll.opening.asked().choices.keys(), choice => (choice, 0))
  dealt = poll.cards()
  var tally = Tally { totals, unused: poll.unused() }
  for done, holder in dealt.keys() {
    spec seen = cards.keys()[..done]

    invariant every choice: ChoiceId {
      tally.totals.has(choice) == poll.opening.asked().choices.has(choice)
    }

    invariant every choice, total in tally.totals {
      total >= 0
        and total == seen.sum(holder => cast_for(cards[holder], poll.returns.get(holder), choice))
    }

    invariant tally.blank >= 0
      and tally.blank == seen.sum(holder => left_blank(cards[holder], poll.returns.get(holder)))
    invariant tally.unreturned
      == seen.sum(holder => left_out(cards[holder], poll.returns.get(holder)))
    invariant tally.on_cards() == seen.sum(holder => cards[holder].size)

    card = dealt[holder]
    if poll.returns.get(holder) is some(given) {
      tally.add(card, given)
    } else {
      tally.unreturned += card.size
    }
  }

  prove cards.values() == cards.keys().map(holder => cards[holder])
  tally
}

fn Tally.add(edit self, card: [Vote], given: Given) {
  claim @unreturned == old @unreturned and @unused == old @unused
  claim every choice: ChoiceId { @totals.has(choice) == (old @totals).has(choice) }
  claim every choice, total in @totals {
    total == (old @totals)[choice] + cast_for(card, given, choice)
  }

  claim @blank == old @blank + left_blank(card, given)
  claim @on_cards() == (old self).on_cards() + card.size

  for done, vote in card {
    invariant every choice, total in @totals {
      total
        == (old @totals)[choice] + card[..done].count(seen => seen.instruction?.choice == choice)
    }

    invariant @blank == old @blank + card[..done].count(seen => seen.instruction is none)
    invariant @on_cards() == (old self).on_cards() + done

    if vote.instruction is some(written) { @totals[written.choice] += 1 } else { @blank += 1 }
  }

  spec before = self
  for done, choice in given.keys() {
    invariant every other, total in @totals {
      total == before.totals[other] + if given.keys()[..done].has(other) { given[other] } else { 0 }
    }

    invariant @blank == before.blank - given.values()[..done].sum()
    invariant @on_cards() == before.on_cards()

    @totals[choice] += given[choice]
    @blank -= given[choice]
  }
}

// The cards that are out have no part in a total, so they may differ in any way.
pub proof fn totals_go_by_the_cards_that_are_back(one: Poll, other: Poll, choice: ChoiceId) {
  require every id: MemberId { identical(one.returns.get(id), other.returns.get(id)) }
  require every holder, _ in one.returns { one.card(holder) == other.card(holder) }
  claim if tally_of(one) returns tally and tally_of(other) returns other_tally {
    if tally.totals.has(choice) and other_tally.totals.has(choice) {
      tally.totals[choice] == other_tally.totals[choice]
    }
  }

  if tally_of(one) returns tally
      and tally_of(other) returns other_tally
      and tally.totals.has(choice)
      and other_tally.totals.has(choice) {
    (cards, others) = (one.cards(), other.cards())
    prove tally.totals[choice] == cards.keys().sum(id => cast_on(one, id, choice))
    prove other_tally.totals[choice] == others.keys().sum(id => cast_on(other, id, choice))
    prove every id: MemberId { cast_on(one, id, choice) == cast_on(other, id, choice) }
    prove every id: MemberId { cards.keys().has(id) or cast_on(one, id, choice) == 0 }
    prove every id: MemberId { others.keys().has(id) or cast_on(other, id, choice) == 0 }
    holders_are_distinct(cards)
    holders_are_distinct(others)
    same_terms_give_the_same_sum(
      cards.keys(),
      others.keys(),
      id => cast_on(one, id, choice),
      id => cast_on(other, id, choice),
    )
    prove tally.totals[choice] == other_tally.totals[choice]
  }
}

spec fn cast_on(poll: Poll, holder: MemberId, choice: ChoiceId) -> Int {
  cast_for(poll.card(holder), poll.returns.get(holder), choice)
}

// The prover is slow to see this for itself, among all that it knows of a poll.
proof fn holders_are_distinct(cards: Cards) { claim cards.keys().all_distinct(id => id) }

pub fn outcome_of(poll: Poll) -> Outcome {
  claim if tally_of(poll) returns tally { is_outcome(poll.rule, tally.totals, result) }

  poll.rule.outcome(tally_of(poll).totals)
}
