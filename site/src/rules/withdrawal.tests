// Follows one form through a meeting, beside a plain record of what its owner has asked for.
import json
import ./count { count_votes }
import ./helpers { id_of, march, meeting_of, open_as_offered }
import ./meeting { Meeting, Question }
import ./model { Small }

// A number is a question's place in the list, which wraps around.
type Event =
  | withdraw(Small)
  | withdraw_from_all
  | restore(Small)
  | open_poll(Small)
  | cancel_poll(Small)
  | remove_question(Small)
  | add_question
  | replace_form
  | correct_form
  | reload

test "a form carries a vote on a new question unless it was withdrawn outright" (
  events: List<Event>,
) {
  var meeting = meeting_of("Ann>Bo Bo* Cy*"), is_outright = false
  (ann, bo, cy) = (id_of(meeting, "Ann"), id_of(meeting, "Bo"), id_of(meeting, "Cy"))
  for title in ["Second", "Third"] { _ = meeting.add_question(Question(title)) }
  for event in events {
    all = meeting.questions.keys()
    unpolled = all.filter(question => not meeting.polls.has(question))
    match event {
      :withdraw(at) => {
        meeting.set_withdrawn(ann, [all[at % all.size]], true)
        if unpolled.has(all[at % all.size])
            and unpolled.all(question => meeting.is_withdrawn(ann, question)) {
          is_outright = true
        }
      }
      :withdraw_from_all => {
        meeting.set_withdrawn(ann, all, true)
        if not unpolled.is_empty() { is_outright = true }
      }
      :restore(at) => {
        meeting.set_withdrawn(ann, [all[at % all.size]], false)
        if unpolled.has(all[at % all.size]) { is_outright = false }
      }
      :open_poll(at) => if not unpolled.is_empty() {
        open_as_offered(edit meeting, unpolled[at % unpolled.size])
      }
      :cancel_poll(at) => meeting.cancel_poll(all[at % all.size])
      :remove_question(at) => meeting.remove_question(all[at % all.size])
      :add_question => _ = meeting.add_question(Question("Later"))
      :replace_form => {
        meeting.entrust(ann, bo, march(2))
        is_outright = false
      }
      :correct_form => {
        meeting.correct_holder(ann, cy)
        meeting.set_signed(ann, march(3))
      }
      :reload => meeting = json.decode<Meeting>(json.encode(meeting))
    }

    var later = copy meeting
    floor = later.add_question(Question("From the floor"))
    expect count_votes(later, floor)[ann].fate == if is_outright { :withdrawn } else { :by_proxy }
  }
}
