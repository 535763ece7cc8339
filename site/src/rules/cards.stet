// The voting cards, which say how many votes each person in the room may cast, and whose.
import ./count { Votes }
import ./meeting { ChoiceId, MemberId }
import ./vote { Vote }

// Each card is kept under the id of whoever casts it.
pub type Cards = Map<MemberId, List<Vote>>

pub spec fn belongs_on_card(votes: Votes, holder: MemberId, vote: Vote) -> Bool {
  votes.get(vote.owner) == vote
    and (vote.fate is :in_person | :by_proxy)
    and vote.trail.last() == holder
}

pub fn deal_cards(votes: Votes) -> Cards {
  require every id, vote in votes { vote.owner == id }

  // A card has only votes that count and that reached its holder, and has none of them twice.
  claim every holder, card in result {
    card.all_distinct(vote => vote.owner)
      and every vote in card { belongs_on_card(votes, holder, vote) }
  }

  // No vote that counts is left off.
  claim every _, vote in votes {
    if vote.fate is :in_person | :by_proxy {
      result.get(vote.trail.last()) is some(card) and card.has(vote)
    }
  }

  var cards = Cards()
  for _, vote in votes {
    invariant every holder, card in cards {
      card.all_distinct(dealt => dealt.owner) and every dealt in card {
        not _rest.has(dealt.owner) and belongs_on_card(votes, holder, dealt)
      }
    }

    if vote.fate.is_counted() { cards.get_or_insert(vote.trail.last(), []).push(vote) }
  }

  cards
}

// Returns how many of these votes count and have to go to `choice`. With no choice, it's how many
// their holders may cast as they see fit.
pub fn bound_to(votes: [Vote], choice: ChoiceId?) -> Int {
  votes.count(vote => vote.fate.is_counted() and vote.instruction?.choice == choice)
}
