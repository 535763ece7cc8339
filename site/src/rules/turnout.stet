// Whether enough members are represented for a question to be put.
import ./count { Votes }
import ./meeting { Quorum }

pub data Turnout { in_person: Int, by_proxy: Int, unused: Int, needed: Int }

pub fn Turnout.represented(self) -> Int { @in_person + @by_proxy }

pub fn Turnout.eligible(self) -> Int { @represented() + @unused }

pub fn Turnout.is_quorate(self) -> Bool { @represented() >= @needed }

// An empty room is never a quorum, even of a society with no members.
spec fn is_enough(represented: Int, eligible: Int, quorum: Quorum) -> Bool {
  represented > 0 and match quorum {
    :members(least) => represented >= least
    :percent(least) => represented * 100 >= least * eligible
    :more_than_half => represented > eligible - represented
    :one_third => represented * 3 >= eligible
    :two_thirds => represented * 3 >= eligible * 2
  }
}

fn members_needed(eligible: Int, quorum: Quorum) -> Int {
  claim every represented: Int {
    (represented >= result) == is_enough(represented, eligible, quorum)
  }

  by_the_rule = match quorum {
    :members(least) => least
    :percent(least) => (least * eligible).ceil_div(100)
    :more_than_half => eligible / 2 + 1
    :one_third => eligible.ceil_div(3)
    :two_thirds => (eligible * 2).ceil_div(3)
  }

  max(by_the_rule, 1)
}

pub fn turnout_of(votes: Votes, quorum: Quorum) -> Turnout {
  spec represented = votes.values().count(vote => vote.fate is :in_person | :by_proxy)
  spec eligible = votes.values().count(vote => vote.fate != :not_eligible)
  claim result.represented() == represented and result.eligible() == eligible
  claim result.in_person == votes.values().count(vote => vote.fate == :in_person)
  claim result.is_quorate() == is_enough(represented, eligible, quorum)

  var in_person = 0, by_proxy = 0, unused = 0
  for vote in votes.values() {
    match vote.fate {
      :in_person => in_person += 1
      :by_proxy => by_proxy += 1
      :not_eligible => {}
      else => unused += 1
    }
  }

  needed = members_needed(in_person + by_proxy + unused, quorum)
  Turnout { in_person, by_proxy, unused, needed }
}
