import time
import ./count { count_votes }
import ./helpers { against, id_of, march, meeting_of, motion }
import ./meeting { ChoiceId, Question, Signature }
import ./model { Person, Small, crowd, plain_count, society, turn_of }

fn about(name: Str, meeting: Meeting) -> Text {
  votes = count_votes(meeting, motion)
  explain(meeting, motion, votes, votes[id_of(meeting, name)])
}

expect about("Ann", meeting_of("Ann*>Bo Bo"))
  == "Ann is in the room and votes in person. That overrides the form naming Bo."

expect about("Ann", meeting_of("Ann>Bo Bo>Cy Cy"))
  == "It stops with Cy, who is absent and has signed no form."

expect about("Ann", meeting_of("Ann>Bo Bo>Cy Cy>Di Di*"))
  == "It would take 3 handoffs to reach Di by way of Bo and Cy, and the limit is 2."

expect about("Ann", meeting_of("Ann>Bo Bo>Cy Cy>Bo"))
  == "The forms lead from Ann to Bo to Cy and back to Bo, and all of them are absent."

expect about("Ann", meeting_of("Ann")) == "Ann is absent and has signed no form."

test "attending doesn't override a form that's withdrawn, and gives no vote to someone without" {
  var meeting = meeting_of("Ann*>Bo Bo")
  meeting.set_withdrawn(id_of(meeting, "Ann"), [motion], true)
  expect about("Ann", meeting) == "Ann is in the room and votes in person."
  meeting.set_eligible(id_of(meeting, "Ann"), false)
  expect about("Ann", meeting) == "Ann isn’t eligible, and has no vote to cast or pass on."
}

test "an instruction is quoted from its own question" {
  var meeting = meeting_of("Ann>Bo Bo*")
  ann = id_of(meeting, "Ann")
  second = meeting.add_question(Question("Paint the shed", choices: ["Green", "Blue"]))
  meeting.instruct(ann, second, ChoiceId(1))
  votes = count_votes(meeting, second)
  expect explain(meeting, second, votes, votes[ann])
    == "It reaches Bo. It must be cast as “Blue”, as Ann wrote."
}

test "an instruction is credited to whoever wrote it, and so is a withdrawal" {
  var meeting = meeting_of("Ann>Bo Bo>Cy Cy*")
  bo = id_of(meeting, "Bo")
  expect about("Bo", meeting) == "It reaches Cy. No instruction binds it."
  meeting.instruct(bo, motion, against)
  expect about("Ann", meeting)
    == "It reaches Cy by way of Bo. It must be cast as “Against”, as Bo wrote."
  meeting.set_withdrawn(bo, [motion], true)
  expect about("Bo", meeting) == "Bo is absent and withdrew the form naming Cy."
  expect about("Ann", meeting) == "It stops with Bo, who is absent and withdrew the form naming Cy."
}

test "a vote over the limit names those who came first, and says how a tie was broken" {
  var meeting = meeting_of("Ann>Ed Bo>Ed Cy>Ed Di>Ed Ed*")
  (cy, di) = (id_of(meeting, "Cy"), id_of(meeting, "Di"))
  full = "It reaches Ed, who may hold 3 votes for others. Ann, Bo and Cy"
  expect about("Di", meeting) == "{full} signed earlier."

  tied = "{full} got in first. Cy signed on the same day, but"
  meeting.set_signed(di, march(3))
  expect about("Di", meeting) == "{tied} form no. 3 was entered before no. 4."
  meeting.set_signed(cy, Signature { ..march(3), time: time.TimeOfDay.of(9, 0, 0) })
  expect about("Di", meeting) == "{tied} a form with a time ranks before one without."
  meeting.set_signed(di, Signature { ..march(3), time: time.TimeOfDay.of(9, 5, 0) })
  expect about("Di", meeting) == "{tied} at an earlier time."

  meeting.limits.votes_held = 0
  expect about("Di", meeting) == "It reaches Ed, but nobody may hold a vote for another."
}

test "a tie is explained by the last form to stand, wherever its owner is on the roll" {
  var meeting = meeting_of("Ann>Ed Bo>Ed Cy>Ed Ed*")
  meeting.limits.votes_held = 2
  meeting.set_signed(id_of(meeting, "Ann"), march(3))
  expect about("Cy", meeting)
    == "It reaches Ed, who may hold 2 votes for others. Bo and Ann got in first. Ann signed on the same day, but form no. 1 was entered before no. 3."
}

test "a vote over the limit names just those who stand in the plain count, earliest first" (
  seed: Int,
) {
  people = crowd(seed, 40)
  (meeting, walks) = (society(people, 3, 2), plain_count(people, 0, 3, 2))
  for at, walk in walks {
    if walk.fate != :over_limit { continue }
    standing = List
      .filled_by(people.size, other => other)
      .filter(other => walks[other].fate == :by_proxy and walks[other].to == walk.to)
      .sorted_by(other => turn_of(people, other))
    why = if people[standing[1]].day == people[at].day { "got in first" } else { "signed earlier" }
    expect about("Member {at}", meeting)
      .contains("may hold 2 votes for others. Member {standing[0]} and Member {standing[1]} {why}.")
  }
}

test "every vote has an explanation" (people: List<Person>, handoffs: Small, votes_held: Small) {
  meeting = society(people, handoffs, votes_held)
  votes = count_votes(meeting, motion)
  for _, vote in votes {
    expect explain(meeting, motion, votes, vote).contains("Member ")
  }
}
