// Short ways for the tests to set up a meeting, in which members are known by their names.
import time
import ./decision { usual_rule }
import ./meeting { ChoiceId, Meeting, MemberId, Question, QuestionId, Signature }

pub const motion = QuestionId(0)
pub const in_favor = ChoiceId(0)
pub const against = ChoiceId(1)

pub fn march(day: Int) -> Signature {
  Signature { day: time.Date.of(2027, 3, day) else panic("March has no such day") }
}

pub fn id_of(meeting: Meeting, name: Str) -> MemberId {
  meeting.members.keys().first_where(id => meeting.name(id) == name) else panic("no such member")
}

// In "Ann>Bo Bo>Cy Cy*", Ann's form names Bo, Bo's names Cy, and Cy is in the room. The forms are
// signed on March 1, 2 and so on.
pub fn meeting_of(words: Str) -> Meeting {
  var meeting = Meeting("Test", Question("Motion"))
  for word in words.words() {
    id = meeting.add_member(word.cut('>').0.replace("*", ""))
    meeting.set_present(id, [motion], word.has('*'))
  }

  for word in words.words() {
    (name, some(holder)) = word.replace("*", "").cut('>') else continue
    signed = march(meeting.next_form_number)
    meeting.entrust(id_of(meeting, name), id_of(meeting, holder), signed)
  }

  meeting
}

pub fn open_as_offered(edit meeting: Meeting, question: QuestionId) {
  meeting.open_poll(question, usual_rule(meeting.questions[question]))
}
