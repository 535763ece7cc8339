import json
import ./count { count_votes }
import ./helpers { against, given, id_of, meeting_of, motion, open_as_offered, polled_sample }
import ./remedies { apply, offers_for }
import ./sample { sample_meeting }
import ./tally { tally_of }

test "several polls may be open, but a question has just one" {
  var meeting = sample_meeting()
  questions = meeting.questions.keys()
  expect meeting.advance_poll(motion, :reopen) fails PollProblem.no_poll
  for question in questions[..2] { open_as_offered(edit meeting, question) }
  expect open_as_offered(edit meeting, motion) fails PollProblem.already_open
  expect open_as_offered(edit meeting, questions[2]) fails PollProblem.no_quorum
  expect meeting.open_poll(QuestionId(99), Rule {
    contest: :election,
  }) fails PollProblem.no_question

  meeting.advance_poll(motion, :enter(id_of(meeting, "Dev Raman"), given([1])))
  expect json.decode<Meeting>(json.encode(meeting)) == meeting
  for question in questions { meeting.cancel_poll(question) }
  expect meeting == sample_meeting()
}

test "a question that has a poll can't be reworded, removed or marked" {
  var meeting = polled_sample()
  (before, tom) = (copy meeting, id_of(meeting, "Tom Bell"))
  expect meeting.revise_question(
    motion,
    Question("Q"),
    means_the_same: true,
  ) fails QuestionProblem.polled
  meeting.remove_question(motion)
  meeting.set_present(tom, [motion], true)
  meeting.set_withdrawn(tom, [motion], true)
  meeting.instruct(tom, motion, against)
  apply(edit meeting, motion, :allow_holding(9))
  expect meeting == before

  questions = meeting.questions.keys()
  meeting.set_present(tom, questions, true)
  meeting.set_withdrawn(tom, questions, true)
  expect questions.map(question => meeting.is_present(tom, question)) == [false, true, true]
  expect questions.map(question => meeting.is_withdrawn(tom, question)) == [false, true, true]
}

test "a poll outlasts the whole roll, and its limits" {
  var meeting = polled_sample()
  before = copy meeting.polls
  meeting.limits = Limits { handoffs: 0, votes_held: 0, quorum: :members(99) }
  for id in meeting.members.keys() { meeting.remove_member(id, agreed: meeting.members.keys()) }
  reread = json.decode<Meeting>(json.encode(meeting))
  expect reread.polls == before and tally_of(reread.polls[motion]).unreturned == 13
}

test "a new question follows the marks for all questions, though they skipped a poll" {
  var meeting = meeting_of("Ann>Cy Bo Cy* Di*")
  (ann, bo) = (id_of(meeting, "Ann"), id_of(meeting, "Bo"))
  second = meeting.add_question(Question("Second"))
  open_as_offered(edit meeting, each(motion, second))
  meeting.set_withdrawn(ann, [motion, second], true)
  meeting.set_present(bo, [motion, second], true)
  third = meeting.add_question(Question("Third"))
  expect meeting.is_withdrawn(ann, third) and meeting.is_present(bo, third)
}

test "if every question has a poll, a new one follows those" {
  var meeting = meeting_of("Ann>Cy Bo>Cy Cy*")
  (ann, bo, cy) = (MemberId(1), MemberId(2), MemberId(3))
  meeting.set_withdrawn(ann, [motion], true)
  open_as_offered(edit meeting, motion)
  second = meeting.add_question(Question("Second"))
  expect meeting.is_withdrawn(ann, second) and not meeting.is_withdrawn(bo, second)
  expect meeting.is_present(cy, second)
}

test "a question that has a poll is offered no changes, and none is said to push its votes out" {
  var meeting = meeting_of("Ann>Bo Bo>Di Cy>Di Di* Ed*")
  (meeting.limits.handoffs, meeting.limits.votes_held) = (1, 2)
  second = meeting.add_question(Question("Second"))
  (votes, ann) = (count_votes(meeting, motion), id_of(meeting, "Ann"))
  expect offers_for(meeting, second, votes, votes[ann])[0].displaced.keys() == [second, motion]
  open_as_offered(edit meeting, motion)
  expect offers_for(meeting, second, votes, votes[ann])[0].displaced.keys() == [second]
  expect offers_for(meeting, motion, votes, votes[ann]) == []
}

test "a file is refused if a poll isn't on its question, or has an id that's yet to be given" {
  var meeting = meeting_of("Ann* Bo*")
  open_as_offered(edit meeting, motion)
  meeting.remove_member(id_of(meeting, "Bo"))
  sound = json.encode(meeting)
  (before, after) = each(
    (`"polls":[[0,`, `"polls":[[7,`),
    (`"id":0`, `"id":7`),
    (`"question":{"title":"Motion"`, `"question":{"title":"Other"`),
    (`"Abstain"]]},"roll"`, `"Later"]]},"roll"`),
    (`"next_id":3`, `"next_id":2`),
  )

  expect sound.contains(before) and json.try_decode<Meeting>(sound) == meeting
  expect json.try_decode<Meeting>(sound.replace(before, after)) is none
}
