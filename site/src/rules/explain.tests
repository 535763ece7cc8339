import time
import ./count { count_votes }
import ./helpers { against, id_of, march, meeting_of, motion }
import ./meeting { Signature }
import ./model { Person, Small, society }

fn about(name: Str, meeting: Meeting) -> Text {
  votes = count_votes(meeting, motion)
  explain(meeting, motion, votes, votes[id_of(meeting, name)])
}

expect about("Ann", meeting_of("Ann*>Bo Bo"))
  == "Ann is in the room and votes in person. That overrides the form naming Bo."

expect about("Ann", meeting_of("Ann>Bo Bo>Cy Cy"))
  == "It stops with Cy, who is absent and has signed no form."

expect about("Ann", meeting_of("Ann>Bo Bo>Cy Cy>Di Di*"))
  == "It would take 3 handoffs to reach Di by way of Bo and Cy, and the limit is 2."

expect about("Ann", meeting_of("Ann>Bo Bo>Cy Cy>Bo"))
  == "The forms lead from Ann to Bo to Cy and back to Bo, and all of them are absent."

test "an instruction is credited to whoever wrote it, and so is a withdrawal" {
  var meeting = meeting_of("Ann>Bo Bo>Cy Cy*")
  bo = id_of(meeting, "Bo")
  expect about("Bo", meeting) == "It reaches Cy. No instruction binds it."
  meeting.instruct(bo, motion, against)
  expect about("Ann", meeting)
    == "It reaches Cy by way of Bo. It must be cast as “Against”, as Bo wrote."
  meeting.set_withdrawn(bo, [motion], true)
  expect about("Bo", meeting) == "Bo is absent and withdrew the form naming Cy."
  expect about("Ann", meeting) == "It stops with Bo, who is absent and withdrew the form naming Cy."
}

test "a vote over the limit names those who came first, and says how a tie was broken" {
  var meeting = meeting_of("Ann>Ed Bo>Ed Cy>Ed Di>Ed Ed*")
  (cy, di) = (id_of(meeting, "Cy"), id_of(meeting, "Di"))
  full = "It reaches Ed, who may hold 3 votes for others. Ann, Bo and Cy"
  expect about("Di", meeting) == "{full} signed earlier."

  tied = "{full} got in first. Cy signed on the same day, but"
  meeting.set_signed(di, march(3))
  expect about("Di", meeting) == "{tied} form no. 3 was entered before no. 4."
  meeting.set_signed(cy, Signature { ..march(3), time: time.TimeOfDay.of(9, 0, 0) })
  expect about("Di", meeting) == "{tied} a form with a time ranks before one without."
  meeting.set_signed(di, Signature { ..march(3), time: time.TimeOfDay.of(9, 5, 0) })
  expect about("Di", meeting) == "{tied} at an earlier time."

  meeting.limits.votes_held = 0
  expect about("Di", meeting) == "It reaches Ed, but nobody may hold a vote for another."
}

test "a tie is explained by the last form to stand, wherever its owner is on the roll" {
  var meeting = meeting_of("Ann>Ed Bo>Ed Cy>Ed Ed*")
  meeting.limits.votes_held = 2
  meeting.set_signed(id_of(meeting, "Ann"), march(3))
  expect about("Cy", meeting)
    == "It reaches Ed, who may hold 2 votes for others. Bo and Ann got in first. Ann signed on the same day, but form no. 1 was entered before no. 3."
}

test "every vote has an explanation" (people: List<Person>, handoffs: Small, votes_held: Small) {
  meeting = society(people, handoffs, votes_held)
  votes = count_votes(meeting, motion)
  for _, vote in votes {
    expect explain(meeting, motion, votes, vote).contains("Member ")
  }
}
