import time
import ./helpers { id_of, march, meeting_of, motion }
import ./meeting { Signature }
import ./vote { Fate }

fn fates(meeting: Meeting) -> List<Fate> {
  votes = count_votes(meeting, motion)
  meeting.members.map((id, _) => votes[id].fate)
}

fn with_room_for(votes_held: Size, words: Str) -> Meeting {
  var meeting = meeting_of(words)
  meeting.limits.votes_held = votes_held
  meeting
}

expect fates(meeting_of("")) == []

expect fates(meeting_of("Ann*>Bo Bo* Cy>Di Di"))
  == [:in_person, :in_person, :holder_absent, :no_form]

expect fates(meeting_of("Ann>Bo Bo>Cy Cy>Di Di*")) == [:too_long, :by_proxy, :by_proxy, :in_person]
expect fates(with_room_for(0, "Ann>Bo Bo*")) == [:over_limit, :in_person]

test "the earliest signed forms stand, whatever order they were entered in" {
  var meeting = with_room_for(2, "Ann>Di Bo>Di Cy>Di Di*")
  meeting.set_signed(id_of(meeting, "Ann"), march(9))
  expect fates(meeting) == [:over_limit, :by_proxy, :by_proxy, :in_person]
}

test "on one day, a time comes before no time, and then the form's number decides" {
  var meeting = with_room_for(1, "Ann>Cy Bo>Cy Cy*")
  bo = id_of(meeting, "Bo")
  meeting.set_signed(bo, march(1))
  expect fates(meeting) == [:by_proxy, :over_limit, :in_person]
  meeting.set_signed(bo, Signature { ..march(1), time: time.TimeOfDay.of(23, 59, 0) })
  expect fates(meeting) == [:over_limit, :by_proxy, :in_person]
}

test "a vote that can't be cast takes up none of the holder's room" {
  var meeting = with_room_for(1, "Ann>Bo Bo>Ed Cy*>Ed Di>Ed Ed*")
  meeting.limits.handoffs = 1
  meeting.set_eligible(id_of(meeting, "Bo"), false)
  expect fates(meeting) == [:too_long, :not_eligible, :in_person, :by_proxy, :in_person]
}

test "someone with no vote of their own can still carry another's" {
  var meeting = meeting_of("Ann>Bo Bo*")
  meeting.set_eligible(id_of(meeting, "Bo"), false)
  expect fates(meeting) == [:by_proxy, :not_eligible]
}
