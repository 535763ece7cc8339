// Short ways for the tests to set up a meeting, in which members are known by their names.
import json
import time
import ./decision { usual_rule }
import ./meeting { ChoiceId, Meeting, MemberId, Question, QuestionId, Signature }
import ./poll { Given }
import ./sample { sample_meeting }

pub const motion = QuestionId(0)
pub const in_favor = ChoiceId(0)
pub const against = ChoiceId(1)

pub fn march(day: Int) -> Signature {
  Signature { day: time.Date.of(2027, 3, day) else panic("March has no such day") }
}

pub fn id_of(meeting: Meeting, name: Str) -> MemberId {
  meeting.members.keys().first_where(id => meeting.name(id) == name) else panic("no such member")
}

// In "Ann>Bo Bo>Cy Cy*", Ann's form names Bo, Bo's names Cy, and Cy is in the room. The forms are
// signed on March 1, 2 and so on.
pub fn meeting_of(words: Str) -> Meeting {
  var meeting = Meeting("Test", Question("Motion"))
  for word in words.words() {
    id = meeting.add_member(word.cut('>').0.replace("*", ""))
    meeting.set_present(id, [motion], word.has('*'))
  }

  for word in words.words() {
    (name, some(holder)) = word.replace("*", "").cut('>') else continue
    signed = march(meeting.next_form_number)
    meeting.entrust(id_of(meeting, name), id_of(meeting, holder), signed)
  }

  meeting
}

pub fn open_as_offered(edit meeting: Meeting, question: QuestionId) {
  meeting.open_poll(question, usual_rule(meeting.questions[question]))
}

// The sample, with question 1's poll opened as offered and these members admitted to it.
pub fn polled_sample(latecomers: [Str] = []) -> Meeting {
  var meeting = sample_meeting()
  open_as_offered(edit meeting, motion)
  for name in latecomers { meeting.advance_poll(motion, :admit(id_of(meeting, name))) }
  meeting
}

// The counts are in the order of the question's choices.
pub fn given(counts: [Int]) -> Given {
  var listed = Given()
  for at, count in counts { listed[ChoiceId(at)] = count }
  listed
}

// An older page didn't save whether a withdrawal was outright.
pub fn as_older_save(meeting: Meeting) -> Text {
  field = `,"is_withdrawn_outright":`
  text = json.encode(meeting).replace("{field}true", "").replace("{field}false", "")
  if text.contains("outright") { panic("the field is saved in another way") }
  text
}
