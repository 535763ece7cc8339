import json
import ./decision { Motion, usual_rule }
import ./helpers { against, given, in_favor, meeting_of, motion }

const ann = MemberId(1)
const cy = MemberId(3)
const di = MemberId(4)

// Cy's card has two free votes and Ann's instructed one, and Di's has just her own.
fn open_poll() -> Poll {
  var meeting = meeting_of("Ann>Cy Bo>Cy Cy* Di*")
  meeting.instruct(ann, motion, against)
  Poll(Opening(meeting, motion), usual_rule(meeting.questions[motion]))
}

test "a poll needs a quorum, and a rule that suits its question" {
  opening = Opening(meeting_of("Ann* Bo"), motion)
  rule = usual_rule(opening.asked())
  expect Poll(opening, rule) succeeds
  expect Poll(Opening(meeting_of("Ann* Bo Cy"), motion), rule) fails PollProblem.no_quorum
  expect Poll(opening, Rule {
    ..rule,
    abstention: in_favor,
  }) fails PollProblem.abstains_for_the_motion

  expect Poll(opening, Rule { ..rule, abstention: ChoiceId(7) }) fails PollProblem.not_on_ballot
  stray = Motion { choice: ChoiceId(7), needs: :two_thirds }
  expect Poll(opening, Rule { contest: :motion(stray) }) fails PollProblem.not_on_ballot
}

test "a return has no more than the card's free votes" {
  var poll = open_poll()
  largest = Int.max_value()
  for counts in [[3, 0], [2, 1], [largest, largest]] {
    expect poll.advance(:enter(cy, given(counts))) fails PollProblem.too_many(2)
  }

  expect poll.advance(:enter(cy, given([3, -1]))) fails PollProblem.not_whole
  expect poll.advance(:enter(cy, given([0, 0, 0, 1]))) fails PollProblem.not_on_ballot
  expect poll.advance(:enter(ann, given([]))) fails PollProblem.no_card
  expect poll == open_poll()
  poll.advance(:enter(cy, given([1, 1])))
  expect poll.cards_out() == [di]
  poll.advance(:take_back(cy))
  expect poll == open_poll()
}

test "declaring needs agreement to each card that's out, and locks the returns until a reopening" {
  var poll = open_poll()
  expect poll.advance(:declare([di])) fails PollProblem.cards_out
  poll.advance(:enter(cy, given([2])))
  poll.advance(:declare([di]))
  expect poll.advance(:enter(di, given([1]))) fails PollProblem.declared
  expect poll.advance(:take_back(cy)) fails PollProblem.declared
  poll.advance(:reopen)
  poll.advance(:enter(di, given([1])))
  expect poll.cards_out() == [] and not poll.is_declared
}

test "a poll reads back, unless it has been edited to break a rule" {
  var poll = open_poll()
  poll.advance(:enter(cy, given([1, 1])))
  (sound, largest) = (json.encode(poll), Int.max_value())
  (before, after) = each(
    (`[[0,1],[1,1]]`, `[[0,2],[1,1]]`),
    (`[[0,1],[1,1]]`, `[[0,3],[1,-1]]`),
    (`[[0,1],[1,1]]`, `[[0,1.5]]`),
    (`[[0,1],[1,1]]`, `[[0,1],[0,1]]`),
    (`[[0,1],[1,1]]`, `[[0,1],[7,1]]`),
    (`[[0,1],[1,1]]`, "[[0,{largest}],[1,{largest}],[2,2]]"),
    (`"returns":[`, `"returns":[[1,[]],`),
    (`"returns":[`, `"returns":[[3,[]],`),
    (`"abstention":2`, `"abstention":0`),
    (`"abstention":2`, `"abstention":7`),
    (`"choice":0`, `"choice":7`),
    (`{"percent":50}`, `{"members":5}`),
    (`"Bo",`, `"Bo","wrote":0,`),
  )

  expect sound.contains(before) and json.try_decode<Poll>(sound) == poll
  expect json.try_decode<Poll>(sound.replace(before, after)) is none
}
