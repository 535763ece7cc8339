import ./count { count_votes }
import ./vote { Fate }

test "the first question shows every fate" {
  meeting = sample_meeting()
  votes = count_votes(meeting, numbered(meeting, 1))
  for fate in Fate.all { expect votes.any((_, vote) => vote.fate == fate) }
}
