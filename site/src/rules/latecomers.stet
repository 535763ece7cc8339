// What a poll's latecomers change: each casts their own vote, and every other stays where it was.
import ./cards { belongs_on_card, cast_by }
import ./count { Votes }
import ./meeting { MemberId }
import ./opening { Opening }
import ./trail { Trail }
import ./vote { Vote }

pub type Latecomers = Set<MemberId>

pub fn may_come_late(opening: Opening, id: MemberId) -> Bool {
  opening.meeting.is_eligible(id) and not opening.meeting.is_present(id, opening.question)
}

// No form carries it, so no instruction binds it.
pub fn own_vote(owner: MemberId) -> Vote {
  Vote {
    owner,
    trail: Trail { path: [owner], ending: :in_room },
    fate: :in_person,
    instruction: none,
  }
}

spec fn overridden(votes: [Vote], latecomers: Latecomers) -> [Vote] {
  votes.map(vote => if latecomers.has(vote.owner) { own_vote(vote.owner) } else { vote })
}

// The votes aren't counted again, since that would move those that were entrusted to a latecomer,
// and give a latecomer's place with a holder to someone who was over the limit.
pub fn votes_with(opening: Opening, latecomers: Latecomers) -> Votes {
  proved require every id in latecomers { may_come_late(opening, id) }
  claim result.keys() == opening.votes.keys()
  claim every id, vote in result { vote.owner == id }
  claim every id: MemberId {
    identical(
      result.get(id),
      if latecomers.has(id) { some(own_vote(id)) } else { opening.votes.get(id) },
    )
  }

  claim every holder: MemberId {
    cast_by(result.values(), holder) == card_with(opening, latecomers, holder)
  }

  claim result.values().count(vote => vote.fate.is_counted()) + unused_with(opening, latecomers)
    == opening.meeting.members.values().count(member => member.is_eligible)

  var votes = copy opening.votes
  for done, late in latecomers.keys() {
    invariant votes.keys() == opening.votes.keys()
    invariant every id, vote in votes {
      vote == if latecomers.keys()[..done].has(id) { own_vote(id) } else { opening.votes[id] }
    }

    votes[late] = own_vote(late)
  }

  prove every at in 0..votes.size {
    id = opening.votes.keys()[at]
    votes.values()[at] == votes[id] and opening.votes.values()[at] == opening.votes[id]
  }

  prove votes.values() == overridden(opening.votes.values(), latecomers)
  prove every holder: MemberId {
    cast_by(votes.values(), holder) == card_with(opening, latecomers, holder)
  } by {
    each_card_is_as_dealt(opening, latecomers, holder)
  }

  proof no_vote_is_lost(opening.votes.values(), latecomers)
  votes
}

// This is empty for someone who has no card.
pub fn card_with(opening: Opening, latecomers: Latecomers, holder: MemberId) -> List<Vote> {
  if latecomers.has(holder) { return [own_vote(holder)] }
  (opening.cards.get(holder) else return []).filter(vote => not latecomers.has(vote.owner))
}

pub fn unused_with(opening: Opening, latecomers: Latecomers) -> Int {
  opening.votes.values().count(vote => vote.fate.is_unused() and not latecomers.has(vote.owner))
}

// Returns whoever had this member's vote on their card at the opening, if it went by proxy.
pub fn proxy_of(opening: Opening, id: MemberId) -> MemberId? {
  claim every holder: MemberId {
    (result == holder)
      == (holder != id
        and opening.cards.get(holder) is some(card)
        and card.any(vote => vote.owner == id))
  }

  vote = try opening.votes.get(id)
  if vote.fate == :by_proxy { vote.trail.last() } else { none }
}

// The next two show that a poll's returned cards stay as they are when its latecomers change.
pub proof fn an_absentee_has_no_card(opening: Opening, id: MemberId) {
  require may_come_late(opening, id)
  claim not opening.cards.has(id)

  if opening.cards.get(id) is some(card) { prove belongs_on_card(opening.votes, id, card[0]) }
}

pub proof fn only_the_proxy_loses_a_vote(
  opening: Opening,
  before: Latecomers,
  after: Latecomers,
  late: MemberId,
  holder: MemberId,
) {
  require may_come_late(opening, late) and holder != late and proxy_of(opening, late) != holder
  require every id: MemberId { id == late or after.has(id) == before.has(id) }
  claim card_with(opening, after, holder) == card_with(opening, before, holder)

  if opening.cards.get(holder) is some(card) {
    prove every vote in card { vote.owner != late }
    filter_same(card, vote => not after.has(vote.owner), vote => not before.has(vote.owner))
  }
}

// The rest tie the cards that are dealt from `votes_with` to those that `card_with` gives.
proof fn each_card_is_as_dealt(opening: Opening, latecomers: Latecomers, holder: MemberId) {
  require every id in latecomers { may_come_late(opening, id) }
  claim cast_by(overridden(opening.votes.values(), latecomers), holder)
    == card_with(opening, latecomers, holder)

  votes = opening.votes.values()
  if latecomers.has(holder) {
    prove opening.votes[holder].owner == holder and votes.has(opening.votes[holder])
    a_latecomer_casts_one_vote(votes, latecomers, holder)
  } else {
    a_holder_keeps_the_rest(votes, latecomers, holder)
  }
}

proof fn a_latecomer_casts_one_vote(votes: [Vote], latecomers: Latecomers, late: MemberId) {
  require latecomers.has(late) and votes.all_distinct(vote => vote.owner)
  require every vote in votes { not vote.fate.is_counted() or vote.trail.last() != late }
  claim cast_by(overridden(votes, latecomers), late)
    == if votes.any(vote => vote.owner == late) { [own_vote(late)][..] } else { [] }

  if votes.size > 0 {
    a_latecomer_casts_one_vote(votes[..votes.size - 1], latecomers, late)
  }
}

proof fn a_holder_keeps_the_rest(votes: [Vote], latecomers: Latecomers, holder: MemberId) {
  require not latecomers.has(holder)
  claim cast_by(overridden(votes, latecomers), holder)
    == cast_by(votes, holder).filter(vote => not latecomers.has(vote.owner))

  if votes.size > 0 {
    a_holder_keeps_the_rest(votes[..votes.size - 1], latecomers, holder)
  }
}

proof fn no_vote_is_lost(votes: [Vote], latecomers: Latecomers) {
  require every vote in votes { vote.fate != :not_eligible or not latecomers.has(vote.owner) }
  claim overridden(votes, latecomers).count(vote => vote.fate.is_counted())
      + votes.count(vote => vote.fate.is_unused() and not latecomers.has(vote.owner))
    == votes.count(vote => vote.fate != :not_eligible)

  if votes.size > 0 { no_vote_is_lost(votes[..votes.size - 1], latecomers) }
}
