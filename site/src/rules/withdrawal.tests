// Follows one form through a meeting, beside a plain record of what its owner has asked for.
import json
import ./count { count_votes }
import ./helpers { as_older_save, id_of, march, meeting_of, motion, open_as_offered }
import ./meeting { Meeting, Question, read_meeting }
import ./model { Small }
import ./sample { sample_meeting }

// A number is a question's place in the list, which wraps around.
type Event =
  | withdraw(Small)
  | withdraw_from_all
  | restore(Small)
  | open_poll(Small)
  | cancel_poll(Small)
  | remove_question(Small)
  | add_question
  | replace_form
  | correct_form
  | reload

test "a form carries a vote on a new question unless it was withdrawn outright" (
  events: List<Event>,
) {
  var meeting = meeting_of("Ann>Bo Bo* Cy*"), is_outright = false
  (ann, bo, cy) = (id_of(meeting, "Ann"), id_of(meeting, "Bo"), id_of(meeting, "Cy"))
  for title in ["Second", "Third"] { _ = meeting.add_question(Question(title)) }
  for event in events {
    all = meeting.questions.keys()
    unpolled = all.filter(question => not meeting.polls.has(question))
    match event {
      :withdraw(at) => {
        meeting.set_withdrawn(ann, [all[at % all.size]], true)
        if unpolled.has(all[at % all.size])
            and unpolled.all(question => meeting.is_withdrawn(ann, question)) {
          is_outright = true
        }
      }
      :withdraw_from_all => {
        meeting.set_withdrawn(ann, all, true)
        if not unpolled.is_empty() { is_outright = true }
      }
      :restore(at) => {
        meeting.set_withdrawn(ann, [all[at % all.size]], false)
        if unpolled.has(all[at % all.size]) { is_outright = false }
      }
      :open_poll(at) => if not unpolled.is_empty() {
        open_as_offered(edit meeting, unpolled[at % unpolled.size])
      }
      :cancel_poll(at) => meeting.cancel_poll(all[at % all.size])
      :remove_question(at) => meeting.remove_question(all[at % all.size])
      :add_question => _ = meeting.add_question(Question("Later"))
      :replace_form => {
        meeting.entrust(ann, bo, march(2))
        is_outright = false
      }
      :correct_form => {
        meeting.correct_holder(ann, cy)
        meeting.set_signed(ann, march(3))
      }
      :reload => meeting = read_meeting(json.encode(meeting))
    }

    var later = copy meeting
    floor = later.add_question(Question("From the floor"))
    expect count_votes(later, floor)[ann].fate == if is_outright { :withdrawn } else { :by_proxy }
  }
}

fn withdrawn_from_a_new_question(take meeting: Meeting) -> List<Text> {
  floor = meeting.add_question(Question("From the floor"))
  meeting.members.keys()
    .filter(id => meeting.is_withdrawn(id, floor))
    .map(id => Text(meeting.name(id)))
}

test "an older save's withdrawals are judged as it's read, whatever polls open after that" {
  var meeting = sample_meeting()
  expect read_meeting(as_older_save(meeting)) == meeting

  questions = meeting.questions.keys()
  meeting.limits.quorum = :members(1)
  open_as_offered(edit meeting, questions[0])
  meeting.set_withdrawn(id_of(meeting, "Lena Hart"), questions, true)
  meeting = read_meeting(as_older_save(meeting))
  for question in each([questions[2]][..], questions[1..]) {
    open_as_offered(edit meeting, question)
  }

  expect withdrawn_from_a_new_question(meeting) == ["Lena Hart", "Yusuf Demir"]
}

test "where an older save can't tell, its marks for the questions with no poll decide, or for all" {
  var meeting = sample_meeting()
  questions = meeting.questions.keys()
  meeting.limits.quorum = :members(1)
  open_as_offered(edit meeting, questions[0])
  meeting.set_withdrawn(id_of(meeting, "Lena Hart"), questions, true)
  open_as_offered(edit meeting, questions[2])
  expect withdrawn_from_a_new_question(read_meeting(as_older_save(meeting)))
    == ["Hugh Lind", "Lena Hart", "Yusuf Demir"]

  open_as_offered(edit meeting, questions[1])
  expect withdrawn_from_a_new_question(read_meeting(as_older_save(meeting))) == ["Yusuf Demir"]
}

test "a form that says whether it's withdrawn outright is believed, beside one that doesn't say" {
  var meeting = meeting_of("Ann>Di Bo>Di Cy>Di Di*")
  second = meeting.add_question(Question("Second"))
  for name in ["Ann", "Bo"] { meeting.set_withdrawn(id_of(meeting, name), [motion], true) }
  meeting.set_withdrawn(id_of(meeting, "Cy"), [motion, second], true)
  meeting.remove_question(second)
  text = json.encode(meeting)
  expect read_meeting(text) == meeting and read_meeting(json.pretty(text)) == meeting

  // Ann's form is the first.
  (before, some(after)) =
    text.cut_text(`,"is_withdrawn_outright":false`) else panic("no such field")
  silent = each("", `,"is_withdrawn_outright":null`)
  expect withdrawn_from_a_new_question(read_meeting("{before}{silent}{after}")) == ["Ann", "Cy"]
}
