// Reading a file or a save. One that an older page wrote doesn't say which withdrawals were
// outright. That's settled here, so no other code has to allow for it.
part of meeting

import json { Json }

pub fn read_meeting(text: Str) -> Meeting {
  var meeting = json.decode<Meeting>(text)
  meeting.settle_withdrawals(text)
  meeting
}

// This is a Form as it's saved. An older page left out the last field.
pub data SavedForm {
  number: Int,
  holder: MemberId,
  signed: Signature,
  instructions: Map<QuestionId, ChoiceId> = Map(),
  withdrawn_from: Set<QuestionId> = Set(),
  is_withdrawn_outright: Bool? = none,
}

pub Form is StandIn {
  fn stand_in(self) -> SavedForm {
    Form { number, holder, signed, instructions, withdrawn_from, is_withdrawn_outright } = self
    SavedForm { number, holder, signed, instructions, withdrawn_from, is_withdrawn_outright }
  }

  // A form can't be judged without its meeting, so one that doesn't say is settled afterward.
  fn from_stand_in(take saved: SavedForm) -> Form? {
    SavedForm {
      number,
      holder,
      signed,
      instructions,
      withdrawn_from,
      is_withdrawn_outright: said,
    } = take saved

    Form {
      number,
      holder,
      signed,
      instructions,
      withdrawn_from,
      is_withdrawn_outright: said == true,
    }
  }
}

pub proof fn a_form_reads_back(form: Form) {
  claim identical(Form.from_stand_in(form.stand_in()), some(form))
}

// A form that doesn't say is withdrawn outright if it's withdrawn from every question with no poll,
// or from them all if each has one. That can't wait, since a later poll could change the answer.
fn Meeting.settle_withdrawals(edit self, text: Str) {
  unpolled = @without_polls()
  judged_by = if unpolled.is_empty() { @questions.keys() } else { unpolled }
  for id in @forms_that_dont_say(text) {
    if edit @members[id].form is some(form) {
      form.is_withdrawn_outright = form.is_withdrawn_from_all(judged_by)
    }
  }
}

data SavedRoll is Json { members: Map<MemberId, SavedMember> = Map() }
data SavedMember { form: SavedForm? = none }

// A page writes the field on every form or on none, which a search can tell. So only a file that
// was edited by hand is decoded again, since that's slow for a large one.
fn Meeting.forms_that_dont_say(self, text: Str) -> List<MemberId> {
  read_as_false = @members.keys().filter(id => @form(id)?.is_withdrawn_outright == false)
  written_as_false = text.split_text(`"is_withdrawn_outright":false`).list().size - 1
  if written_as_false == read_as_false.size { return [] }
  if not text.contains("is_withdrawn_outright") { return read_as_false }
  saved = json.decode<SavedRoll>(text)
  read_as_false.filter(id => saved.members[id].form?.is_withdrawn_outright is none)
}
