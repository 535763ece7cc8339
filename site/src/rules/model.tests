// Compares the count with a slow, plain one that's written from the brief, on generated societies.
import ./count { count_votes }
import ./helpers { march, motion }
import ./meeting { ChoiceId, Meeting, MemberId, Question }
import ./vote { Fate }

pub type Small = Int where 0 <= it <= 3
type Seat = Int where 0 <= it <= 7

// A member, and their form. The holder is a position among the others, which wraps around.
pub data Person {
  is_eligible: Bool,
  attendance: Small,
  holder: Seat?,
  day: Small,
  withdrawal: Small,
  instruction: Small,
}

// One in four attends and one in four withdraws, which leaves room for long chains.
fn Person.is_present(self) -> Bool { @attendance == 1 }
fn Person.has_withdrawn(self) -> Bool { @withdrawal == 2 }

fn Person.written(self) -> Int? {
  if @instruction == 3 { none } else { @instruction }
}

fn holder_of(people: [Person], at: Int) -> Int? {
  holder = (try people[at].holder) % people.size
  if holder == at { none } else { holder }
}

pub fn society(people: [Person], handoffs: Small, votes_held: Small) -> Meeting {
  var meeting = Meeting("Generated", Question("Motion"))
  (meeting.limits.handoffs, meeting.limits.votes_held) = (handoffs, votes_held)
  var ids = List<MemberId>()
  for at in 0..people.size { ids.push(meeting.add_member("Member {at}")) }
  for at, person in people {
    meeting.set_eligible(ids[at], person.is_eligible)
    meeting.set_present(ids[at], [motion], person.is_present())
    meeting.entrust(ids[at], ids[holder_of(people, at) else continue], march(person.day + 1))
    meeting.set_withdrawn(ids[at], [motion], person.has_withdrawn())
    meeting.instruct(ids[at], motion, person.written().map(choice => ChoiceId(choice)))
  }

  meeting
}

data Walk { fate: Fate, to: Int? = none, choice: Int? = none }

fn walk(people: [Person], owner: Int, handoffs: Int) -> Walk {
  if not people[owner].is_eligible { return Walk { fate: :not_eligible } }
  var at = owner, choice: Int? = none
  for step in 0..=people.size {
    if people[at].is_present() {
      if step == 0 { return Walk { fate: :in_person, to: at } }
      if step > handoffs { return Walk { fate: :too_long } }
      return Walk { fate: :by_proxy, to: at, choice }
    }

    next = holder_of(people, at)
      else return Walk { fate: if step == 0 { :no_form } else { :holder_absent } }

    if people[at].has_withdrawn() { return Walk { fate: :withdrawn } }
    if choice is none { choice = people[at].written() }
    at = next
  }

  Walk { fate: :circle }
}

fn plain_count(people: [Person], handoffs: Int, votes_held: Int) -> List<Walk> {
  walks = List.filled_by(people.size, at => walk(people, at, handoffs))
  List.filled_by(people.size, at => {
    var ahead = 0
    for other, rival in walks {
      is_earlier = (people[other].day, other) < (people[at].day, at)
      if rival.fate == :by_proxy and rival.to == walks[at].to and is_earlier { ahead += 1 }
    }

    is_too_late = walks[at].fate == :by_proxy and ahead >= votes_held
    if is_too_late { Walk { fate: :over_limit } } else { walks[at] }
  })
}

test "the count agrees with a plain one" (
  people: List<Person>,
  handoffs: Small,
  votes_held: Small,
) {
  meeting = society(people, handoffs, votes_held)
  (ids, votes) = (meeting.members.keys(), count_votes(meeting, motion))
  counted = ids.map(id => {
    vote = votes[id]
    if not vote.fate.is_counted() { return Walk { fate: vote.fate } }
    choice = vote.instruction.map(instruction => Int(instruction.choice))
    Walk { fate: vote.fate, to: ids.find(vote.trail.last()).map(at => Int(at)), choice }
  })

  expect counted == plain_count(people, handoffs, votes_held)
}
