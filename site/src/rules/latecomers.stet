// What a poll's latecomers change: each casts their own vote, and every other stays where it was.
import ./count { Votes }
import ./meeting { MemberId }
import ./opening { Opening }
import ./trail { Trail }
import ./vote { Vote }

pub type Latecomers = Set<MemberId>

pub fn may_come_late(opening: Opening, id: MemberId) -> Bool {
  opening.meeting.is_eligible(id) and not opening.meeting.is_present(id, opening.question)
}

// No form carries it, so no instruction binds it.
pub fn own_vote(owner: MemberId) -> Vote {
  Vote {
    owner,
    trail: Trail { path: [owner], ending: :in_room },
    fate: :in_person,
    instruction: none,
  }
}

// The votes aren't counted again, since that would move those that were entrusted to a latecomer,
// and give a latecomer's place with a holder to someone who was over the limit.
pub fn votes_with(opening: Opening, latecomers: Latecomers) -> Votes {
  var votes = copy opening.votes
  for id in latecomers { votes[id] = own_vote(id) }
  votes
}

// This is empty for someone who has no card.
pub fn card_with(opening: Opening, latecomers: Latecomers, holder: MemberId) -> List<Vote> {
  if latecomers.has(holder) { return [own_vote(holder)] }
  (opening.cards.get(holder) else return []).filter(vote => not latecomers.has(vote.owner))
}

// Returns whoever had this member's vote on their card at the opening, if it went by proxy.
pub fn proxy_of(opening: Opening, id: MemberId) -> MemberId? {
  vote = try opening.votes.get(id)
  if vote.fate == :by_proxy { vote.trail.last() } else { none }
}
