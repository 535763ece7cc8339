import ./count { count_votes }
import ./helpers { id_of, meeting_of, motion }

expect members_needed(9, :percent(50)) == 5
expect members_needed(10, :percent(50)) == 5
expect members_needed(3, :members(12)) == 12
expect not turnout_of(Votes(), :percent(50)).is_quorate()

test "a member who isn't eligible neither helps nor hinders the quorum" {
  var meeting = meeting_of("Ann>Bo Bo* Cy* Di Ed Flo")
  for name in ["Cy", "Di"] { meeting.set_eligible(id_of(meeting, name), false) }
  votes = count_votes(meeting, motion)
  expect turnout_of(votes, :percent(50))
    == Turnout { in_person: 1, by_proxy: 1, unused: 2, needed: 2 }
  expect turnout_of(votes, :percent(50)).is_quorate()
  expect not turnout_of(votes, :percent(51)).is_quorate()
}
