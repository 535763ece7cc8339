// Reading a file or a save. One that an older page wrote doesn't say which withdrawals were
// outright. That's settled here, so no other code has to allow for it.
part of meeting

import json { Json }

pub fn read_meeting(text: Str) -> Meeting {
  var meeting = json.decode<Meeting>(text)
  meeting.settle_withdrawals(text)
  meeting
}

// This is a Form as it's saved. An older page left out the last field.
pub data SavedForm {
  number: Int,
  holder: MemberId,
  signed: Signature,
  instructions: Map<QuestionId, ChoiceId> = Map(),
  withdrawn_from: Set<QuestionId> = Set(),
  is_withdrawn_outright: Bool? = none,
}

pub Form is StandIn {
  fn stand_in(self) -> SavedForm {
    Form { number, holder, signed, instructions, withdrawn_from, is_withdrawn_outright } = self
    SavedForm { number, holder, signed, instructions, withdrawn_from, is_withdrawn_outright }
  }

  // A form can't be judged without its meeting, so one that doesn't say is settled afterward.
  fn from_stand_in(take saved: SavedForm) -> Form? {
    SavedForm {
      number,
      holder,
      signed,
      instructions,
      withdrawn_from,
      is_withdrawn_outright: said,
    } = take saved

    Form {
      number,
      holder,
      signed,
      instructions,
      withdrawn_from,
      is_withdrawn_outright: said == true,
    }
  }
}

pub proof fn a_form_reads_back(form: Form) {
  claim identical(Form.from_stand_in(form.stand_in()), some(form))
}

// These read a save's forms as they were written, and skip the rest.
data SavedRoll is Json { members: Map<MemberId, SavedMember> = Map() }
data SavedMember { form: SavedForm? = none }

// A form that doesn't say is withdrawn outright if it's withdrawn from every question with no poll,
// or from them all if each has one. That can't wait, since a later poll could change the answer.
fn Meeting.settle_withdrawals(edit self, text: Str) {
  unpolled = @without_polls()
  judged_by = if unpolled.is_empty() { @questions.keys() } else { unpolled }
  in_doubt = @members.keys().filter(id => {
    @form(id) is some(form)
      and not form.is_withdrawn_outright
      and form.is_withdrawn_from_all(judged_by)
  })

  // A large save is slow to read, so it's only read twice if that could matter.
  if in_doubt.is_empty() { return }
  saved = json.decode<SavedRoll>(text)
  for id in in_doubt {
    if saved.members[id].form?.is_withdrawn_outright is none
        and edit @members[id].form is some(form) {
      form.is_withdrawn_outright = true
    }
  }
}
