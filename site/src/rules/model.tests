// Compares the count with a slow, plain one that's written from the brief, on generated societies.
import json
import random
import time
import ./count { count_votes }
import ./helpers { march, motion }
import ./meeting { ChoiceId, Meeting, MemberId, Question, QuestionId, Signature }
import ./vote { Fate }

pub type Small = Int where 0 <= it <= 3
type Seat = Int where 0 <= it <= 7

const question_count = 3

// What's marked for one member on one question.
pub data Marks { attendance: Small, withdrawal: Small, instruction: Small }

// A member, and their form. The holder is a position among the others, which wraps around. Forms
// are entered batch by batch, so their numbers needn't follow the roll.
pub data Person {
  is_eligible: Bool,
  holder: Seat?,
  day: Small,
  hour: Small?,
  batch: Small,
  marks: [Marks; 3],
}

// One in four attends and one in four withdraws, which leaves room for long chains.
fn Marks.is_present(self) -> Bool { @attendance == 1 }
fn Marks.has_withdrawn(self) -> Bool { @withdrawal == 2 }

fn Marks.written(self) -> Int? {
  if @instruction == 3 { none } else { @instruction }
}

// These have both ends of the day, and two times that differ only in their minutes.
const clock_times = [(0, 0), (9, 5), (9, 50), (23, 59)]

fn Person.signed(self) -> Signature {
  (hour, minute) = clock_times[@hour else return march(@day + 1)]
  Signature { ..march(@day + 1), time: time.TimeOfDay.of(hour, minute, 0) }
}

fn holder_of(people: [Person], at: Int) -> Int? {
  holder = (try people[at].holder) % people.size
  if holder == at { none } else { holder }
}

pub fn society(people: [Person], handoffs: Small, votes_held: Small) -> Meeting {
  var meeting = Meeting("Generated", Question("Motion"))
  (meeting.limits.handoffs, meeting.limits.votes_held) = (handoffs, votes_held)
  for at in 1..question_count { _ = meeting.add_question(Question("Question {at + 1}")) }
  var ids = List<MemberId>()
  for at in 0..people.size { ids.push(meeting.add_member("Member {at}")) }
  for at in List.filled_by(people.size, at => at).sorted_by(at => people[at].batch) {
    meeting.set_eligible(ids[at], people[at].is_eligible)
    meeting.entrust(ids[at], ids[holder_of(people, at) else continue], people[at].signed())
  }

  for at, person in people {
    for number, question in meeting.questions.keys() {
      marks = person.marks[number]
      meeting.set_present(ids[at], [question], marks.is_present())
      meeting.instruct(ids[at], question, marks.written().map(choice => ChoiceId(choice)))
      meeting.set_withdrawn(ids[at], [question], marks.has_withdrawn())
    }
  }

  meeting
}

fn pick_small(edit rng: random.Rng) -> Small { rng.below(4) }

// A society in which every form names one of eight people, so that holders are often full.
pub fn crowd(seed: Int, size: Size) -> List<Person> {
  var rng = random.new(seed), people = List<Person>()
  for _ in 0..size {
    var marks = [Marks { attendance: 0, withdrawal: 0, instruction: 0 }; 3]
    for edit marked in marks {
      marked = Marks {
        attendance: pick_small(edit rng),
        withdrawal: pick_small(edit rng),
        instruction: pick_small(edit rng),
      }
    }

    people.push(Person {
      is_eligible: rng.chance(0.9),
      holder: Seat.of(rng.below(9)),
      day: pick_small(edit rng),
      hour: Small.of(rng.below(6)),
      batch: pick_small(edit rng),
      marks,
    })
  }

  people
}

pub data Walk { fate: Fate, to: Int? = none, choice: Int? = none }

fn walk(people: [Person], question: Int, owner: Int, handoffs: Int) -> Walk {
  if not people[owner].is_eligible { return Walk { fate: :not_eligible } }
  var at = owner, choice: Int? = none
  for step in 0..=people.size {
    marks = people[at].marks[question]
    if marks.is_present() {
      if step == 0 { return Walk { fate: :in_person, to: at } }
      if step > handoffs { return Walk { fate: :too_long } }
      return Walk { fate: :by_proxy, to: at, choice }
    }

    next = holder_of(people, at)
      else return Walk { fate: if step == 0 { :no_form } else { :holder_absent } }

    if marks.has_withdrawn() { return Walk { fate: :withdrawn } }
    if choice is none { choice = marks.written() }
    at = next
  }

  Walk { fate: :circle }
}

// The day decides, then the time, with no time last, and then the order of entry.
pub fn turn_of(people: [Person], at: Int) -> (Int, Int, Int, Int) {
  (people[at].day, people[at].hour else clock_times.size, people[at].batch, at)
}

pub fn plain_count(people: [Person], question: Int, handoffs: Int, votes_held: Int) -> List<Walk> {
  walks = List.filled_by(people.size, at => walk(people, question, at, handoffs))
  List.filled_by(people.size, at => {
    var ahead = 0
    for other, rival in walks {
      is_earlier = turn_of(people, other) < turn_of(people, at)
      if rival.fate == :by_proxy and rival.to == walks[at].to and is_earlier { ahead += 1 }
    }

    is_too_late = walks[at].fate == :by_proxy and ahead >= votes_held
    if is_too_late { Walk { fate: :over_limit, to: walks[at].to } } else { walks[at] }
  })
}

fn real_count(meeting: Meeting, question: QuestionId) -> List<Walk> {
  (ids, votes) = (meeting.members.keys(), count_votes(meeting, question))
  ids.map(id => {
    vote = votes[id]
    to = ids.find(vote.trail.last()).map(at => Int(at))
    choice = vote.instruction.map(instruction => Int(instruction.choice))
    match vote.fate {
      :in_person | :by_proxy => Walk { fate: vote.fate, to, choice }
      :over_limit => Walk { fate: vote.fate, to }
      else => Walk { fate: vote.fate }
    }
  })
}

fn counts_agree(people: [Person], handoffs: Small, votes_held: Small) -> Bool {
  meeting = society(people, handoffs, votes_held)
  meeting.questions.keys().map(question => real_count(meeting, question))
    == List.filled_by(question_count, at => plain_count(people, at, handoffs, votes_held))
}

test "the count agrees with a plain one, on every question" (
  people: List<Person>,
  handoffs: Small,
  votes_held: Small,
) {
  expect counts_agree(people, handoffs, votes_held)
}

test "the count agrees with a plain one where the holders are crowded" (
  seed: Int,
  handoffs: Small,
  votes_held: Small,
) {
  expect counts_agree(crowd(seed, 40), handoffs, votes_held)
}

// Generated forms seldom meet at one holder on one day, so this tries every way that three can.
test "the count agrees with a plain one on every tie between three forms" {
  (absent, present) = (
    Marks { attendance: 0, withdrawal: 0, instruction: 3 },
    Marks { attendance: 1, withdrawal: 0, instruction: 3 },
  )

  holder = Person {
    is_eligible: true,
    holder: none,
    day: 0,
    hour: none,
    batch: 0,
    marks: [present; 3],
  }

  hours: List<Small?> = [none, 0, 1, 2, 3]
  var forms = List<Person>()
  for hour in hours {
    for (day, batch) in [(0, 0), (0, 1), (1, 0)] {
      forms.push(Person { ..holder, holder: 0, day, hour, batch, marks: [absent; 3] })
    }
  }

  for first in forms {
    for second in forms {
      for third in forms {
        for room in 1..=2 { expect counts_agree([holder, first, second, third], 1, room) }
      }
    }
  }
}

test "any meeting that's entered can be saved and read back" (people: List<Person>) {
  meeting = society(people, 2, 2)
  reread = json.decode<Meeting>(json.encode(meeting))
  expect reread == meeting and reread.members.keys() == meeting.members.keys()
  expect reread.questions.keys() == meeting.questions.keys()
}
