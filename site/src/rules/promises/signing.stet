// What a member can rely on when forms are ranked by their signing, and when a new one is entered.
import ../count { count_votes, rank }
import ../meeting { Form, Meeting, MemberId, QuestionId, Signature }

// The README's order of signing, told without the ranks that the count sorts by.
spec fn comes_before(one: Form, other: Form) -> Bool {
  if one.signed.day != other.signed.day { return one.signed.day < other.signed.day }
  match (one.signed.time, other.signed.time) {
    (some(time), some(other_time)) if time != other_time => time < other_time
    (some(_), none) => true
    (none, some(_)) => false
    else => one.number < other.number
  }
}

pub proof fn ranks_follow_the_order_of_signing(one: Form, other: Form) {
  claim (rank(one) < rank(other)) == comes_before(one, other)
}

fn with_new_form(
  take meeting: Meeting,
  id: MemberId,
  holder: MemberId,
  signed: Signature,
) -> Meeting {
  meeting.entrust(id, holder, signed)
  meeting
}

// Whatever form the rival had before, mine stays as it was. It comes before their new one if I
// signed on an earlier day, or on the same day and they gave no time.
pub proof fn no_new_form_gets_ahead_of_mine(
  meeting: Meeting,
  me: MemberId,
  rival: MemberId,
  holder: MemberId,
  signed: Signature,
) {
  require rival != me, rival != holder, meeting.members.has(rival), meeting.members.has(holder)

  claim if with_new_form(meeting, rival, holder, signed) returns after {
    if meeting.members.get(me)?.form is some(mine) {
      identical(after.members[me].form, some(mine))
        and after.members[rival].form is some(theirs)
        and if mine.signed.day < signed.day
            or (mine.signed.day == signed.day and signed.time is none) {
              comes_before(mine, theirs)
            }
    }
  }
}

pub proof fn no_later_form_takes_my_place(
  meeting: Meeting,
  question: QuestionId,
  me: MemberId,
  rival: MemberId,
) {
  claim if count_votes(meeting, question) returns votes {
    if meeting.members.get(me)?.form is some(mine)
        and meeting.members.get(rival)?.form is some(theirs) {
      if votes[me].fate == :over_limit
          and votes[rival].fate == :by_proxy
          and votes[rival].trail.last() == votes[me].trail.last() {
        theirs.signed.day.day_number() <= mine.signed.day.day_number()
          and comes_before(theirs, mine)
      }
    }
  }
}

// The explanations and the suggested limits count on this.
pub proof fn votes_are_listed_in_the_order_of_signing(meeting: Meeting, question: QuestionId) {
  claim if count_votes(meeting, question) returns votes {
    owners = votes.keys()
    every later in 0..owners.size {
      every earlier in 0..later {
        if meeting.members[owners[earlier]].form is some(first)
            and meeting.members[owners[later]].form is some(second) {
          comes_before(first, second)
        }
      }
    }
  }

  prove every one: Form {
    every other: Form { (rank(one) < rank(other)) == comes_before(one, other) }
  } by {
    ranks_follow_the_order_of_signing(one, other)
  }
}
