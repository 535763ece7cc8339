// The count for one question, which settles what becomes of every member's vote.
import ./meeting { Form, Meeting, MemberId, QuestionId }
import ./vote { Vote, is_sound, send }

const end_of_day = 24 * 60 * 60 * 1000

// Each member's vote is kept under their id, so nobody has two. They're in the order of signing.
pub type Votes = Map<MemberId, Vote>

// Forms rank by their day, then their time, and then their number. One with no time is taken to
// have been signed at the end of its day.
pub fn rank(form: Form) -> (Int, Int, Int) {
  time = form.signed.time?.ms_since_midnight() else end_of_day
  (form.signed.day.day_number(), time, form.number)
}

pub fn member_rank(meeting: Meeting, id: MemberId) -> (Int, Int, Int) {
  rank(meeting.form(id) else return (0, 0, 0))
}

pub spec fn held_by(votes: Votes, holder: MemberId) -> Int {
  votes.values().count(vote => vote.is_held_by(holder))
}

// Nobody holds too many votes, and a vote is only turned away by a holder who is full.
pub spec fn keeps_limit(votes: Votes, limit: Int) -> Bool {
  (every holder: MemberId { held_by(votes, holder) <= limit }) and every _, vote in votes {
    if vote.fate == :over_limit { held_by(votes, vote.trail.last()) == limit }
  }
}

// The forms that stand were signed before any that the same holder turned away.
pub spec fn earliest_stand(meeting: Meeting, votes: Votes) -> Bool {
  every late, turned_away in votes {
    every early, standing in votes {
      if turned_away.fate == :over_limit and standing.is_held_by(turned_away.trail.last()) {
        member_rank(meeting, early) <= member_rank(meeting, late)
      }
    }
  }
}

pub spec fn is_in_order(meeting: Meeting, ids: [MemberId]) -> Bool {
  every later in 0..ids.size {
    every earlier in 0..later {
      member_rank(meeting, ids[earlier]) <= member_rank(meeting, ids[later])
    }
  }
}

pub fn count_votes(meeting: Meeting, question: QuestionId) -> Votes {
  claim every id: MemberId { result.has(id) == meeting.members.has(id) }
  claim every id, vote in result { vote.owner == id and is_sound(meeting, question, vote) }
  claim keeps_limit(result, meeting.limits.votes_held)
  claim earliest_stand(meeting, result)
  claim result.values().count(vote => vote.fate != :not_eligible)
    == meeting.members.values().count(member => member.is_eligible)
  claim is_in_order(meeting, result.keys())

  var votes = Votes(), held = Map<MemberId, Int>()
  in_order = meeting.members.keys().sorted_by(id => member_rank(meeting, id))
  for done, id in in_order {
    invariant every other: MemberId { votes.has(other) == in_order[..done].has(other) }
    invariant votes.keys() == in_order[..done]
    invariant votes.values().count(vote => vote.fate != :not_eligible)
      == in_order[..done].count(other => meeting.is_eligible(other))
    invariant every holder: MemberId { (held.get(holder) else 0) == held_by(votes, holder) }
    invariant keeps_limit(votes, meeting.limits.votes_held) and earliest_stand(meeting, votes)

    prove not votes.has(id)
    prove every other, _ in votes { member_rank(meeting, other) <= member_rank(meeting, id) }

    var vote = send(meeting, question, id)
    if vote.fate == :by_proxy {
      holder = vote.trail.last()
      so_far = held.get(holder) else 0
      if so_far < meeting.limits.votes_held {
        held[holder] = so_far + 1
      } else {
        vote.fate = :over_limit
      }
    }

    votes[id] = vote
  }

  prove in_order.count(id => meeting.is_eligible(id))
    == meeting.members.keys().count(id => meeting.is_eligible(id))
  prove meeting.members.values() == meeting.members.keys().map(id => meeting.members[id])
  votes
}
