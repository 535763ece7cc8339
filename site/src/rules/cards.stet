// The voting cards, which say how many votes each person in the room may cast, and whose.
import ./count { Votes, held_by }
import ./meeting { ChoiceId, MemberId }
import ./vote { Vote }

// Each card is kept under the id of whoever casts it.
pub type Cards = Map<MemberId, List<Vote>>

pub spec fn belongs_on_card(votes: Votes, holder: MemberId, vote: Vote) -> Bool {
  votes.get(vote.owner) == vote
    and (vote.fate is :in_person | :by_proxy)
    and vote.trail.last() == holder
}

pub spec fn cast_by(votes: [Vote], holder: MemberId) -> [Vote] {
  votes.filter(vote => (vote.fate is :in_person | :by_proxy) and vote.trail.last() == holder)
}

pub fn deal_cards(votes: Votes) -> Cards {
  require every id, vote in votes { vote.owner == id }

  // A card has only votes that count and that reached its holder, and has none of them twice.
  claim every holder, card in result {
    card.all_distinct(vote => vote.owner)
      and every vote in card { belongs_on_card(votes, holder, vote) }
  }

  // No vote that counts is left off.
  claim every _, vote in votes {
    if vote.fate is :in_person | :by_proxy {
      result.get(vote.trail.last()) is some(card) and card.has(vote)
    }
  }

  // A card has as many votes for others as the count gave its holder, and no card is empty.
  claim every holder, card in result {
    not card.is_empty() and card.count(vote => vote.fate == :by_proxy) == held_by(votes, holder)
  }

  claim result.values().sum(card => card.size)
    == votes.values().count(vote => vote.fate is :in_person | :by_proxy)

  claim every holder: MemberId {
    (result.get(holder) else []) == cast_by(votes.values(), holder)
  }

  var cards = Cards()
  for done, vote in votes.values() {
    invariant every holder: MemberId {
      (cards.get(holder) else []) == cast_by(votes.values()[..done], holder)
    }

    invariant cards.values().sum(card => card.size)
      == votes.values()[..done].count(dealt => dealt.fate is :in_person | :by_proxy)
    invariant every holder: MemberId {
      (cards.get(holder) else []).count(dealt => dealt.fate == :by_proxy)
        == votes.values()[..done].count(dealt => dealt.is_held_by(holder))
    }

    invariant every holder, card in cards {
      card.all_distinct(dealt => dealt.owner) and every dealt in card {
        votes.keys()[..done].has(dealt.owner) and belongs_on_card(votes, holder, dealt)
      }
    }

    // This vote is on no card yet, which the prover is slow to see for itself.
    prove vote.owner == votes.keys()[done] and not votes.keys()[..done].has(vote.owner)

    if vote.fate.is_counted() { cards.get_or_insert(vote.trail.last(), []).push(vote) }
  }

  cards
}

// Returns the members to name on this holder's card, as being over the limit.
pub fn turned_away_by(votes: Votes, holder: MemberId) -> List<MemberId> {
  claim result.all_distinct(id => id)
  claim every id: MemberId {
    result.has(id)
      == (votes.get(id) is some(vote) and vote.fate == :over_limit and vote.trail.last() == holder)
  }

  votes.keys().filter(id => votes[id].is_turned_away_by(holder))
}

// Returns how many of these votes count and have to go to `choice`. With no choice, it's how many
// their holders may cast as they see fit.
pub fn bound_to(votes: [Vote], choice: ChoiceId?) -> Int {
  claim result == votes.count(vote => {
    (vote.fate is :in_person | :by_proxy) and match vote.instruction {
      some(instruction) => choice == instruction.choice
      none => choice is none
    }
  })

  votes.count(vote => vote.fate.is_counted() and vote.instruction?.choice == choice)
}
