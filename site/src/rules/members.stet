// Changes to the members of a meeting, and to their forms. A change that names someone who isn't
// there does nothing, and nor does a mark for a question that has a poll.
part of meeting

import time
import unicode
import ./duplicates { find_duplicate }

pub type NameProblem = blank | taken(Text)

pub fn NameProblem.message(self) -> Text {
  match self {
    :blank => "A member needs a name."
    :taken(name) => "There’s already a member called {name}."
  }
}

pub fn Meeting.member_called(self, name: Str, except: MemberId? = none) -> MemberId? {
  claim (result is none)
    == every id, member in @members { id == except or look_of(member.name) != look_of(name) }

  look = look_of(name)
  for id, member in @members {
    if id != except and look_of(member.name) == look { return id }
  }

  none
}

// No edit makes two names look alike, but a file or an old save may have them.
pub fn Meeting.namesakes(self) -> (MemberId, MemberId)? {
  find_duplicate(@members, member => look_of(member.name))
}

// Returns the members whose forms are dated after this day.
pub fn Meeting.signed_after(self, day: time.Date) -> List<MemberId> {
  @members.keys().filter(id => @form(id) is some(form) and form.signed.day > day)
}

// Someone who is on the roll twice has two votes, so no name may be given that looks like another.
spec fn Meeting.is_free(self, name: Str, owner: MemberId?) -> Bool {
  look_of(name) is not none
    and every id, member in @members { id == owner or look_of(member.name) != look_of(name) }
}

fn Meeting.free_name(self, typed: Str, owner: MemberId? = none) -> Text {
  claim succeeds == @is_free(unicode.trim(typed), owner)
  claim if succeeds { result == unicode.trim(typed) }

  name = unicode.trim(typed)
  if look_of(name) is none { fail NameProblem.blank }
  if @member_called(name, except: owner) is some(id) { fail NameProblem.taken(@name(id)) }
  name
}

pub fn Meeting.add_member(edit self, typed_name: Str) -> MemberId {
  claim succeeds == (old self).is_free(unicode.trim(typed_name), none)
  claim if fails { identical(self, old self) }
  claim if succeeds {
    not (old self).members.has(result)
      and @members.keys() == (old self).members.keys() + [result]
      and identical(@members[result], Member { name: unicode.trim(typed_name) })
  }

  claim keeps_setup(old self, self)
  claim every id, member in (old self).members { identical(@members[id], member) }

  name = @free_name(typed_name)
  id = MemberId(@next_id)
  @next_id += 1
  @members[id] = Member { name }
  id
}

pub fn Meeting.rename(edit self, id: MemberId, typed_name: Str) {
  claim succeeds == (old self).is_free(unicode.trim(typed_name), id)
  claim if fails { identical(self, old self) }
  claim if succeeds {
    changes_member(old self, self, id, (was, now) => identical(now, Member {
      ..was,
      name: unicode.trim(typed_name),
    }))
  }

  name = @free_name(typed_name, owner: id)
  if edit @members.get(id) is some(member) { member.name = name }
}

pub fn Meeting.set_eligible(edit self, id: MemberId, is_eligible: Bool) {
  claim changes_member(old self, self, id, (was, now) => identical(now, Member {
    ..was,
    is_eligible,
  }))

  if edit @members.get(id) is some(member) { member.is_eligible = is_eligible }
}

pub fn Meeting.set_present(edit self, id: MemberId, questions: [QuestionId], is_present: Bool) {
  claim changes_member(old self, self, id, (was, now) => {
    identical(now, Member { ..was, present_for: now.present_for })
      and marks(
        was.present_for,
        now.present_for,
        questions.filter(asked => not @polls.has(asked)),
        is_present,
      )
  })

  unpolled = questions.filter(asked => not @polls.has(asked))
  if edit @members.get(id) is some(member) { mark(edit member.present_for, unpolled, is_present) }
}

// Enters a newly signed form. It replaces any that the member had, and keeps just its instructions.
pub fn Meeting.entrust(edit self, id: MemberId, holder: MemberId, signed: Signature) {
  claim if id != holder and @members.has(id) and @members.has(holder) {
    @form(id)?.holder == holder
  }

  claim changes_member(old self, self, id, (was, now) => {
    instructions = was.form?.instructions else Map()
    entered = Form {
      number: old @next_form_number,
      holder,
      signed,
      instructions,
      is_withdrawn_outright: false,
    }

    is_allowed = id != holder and @members.has(holder)
    identical(now, if is_allowed { Member { ..was, form: entered } } else { was })
  })

  // Moving someone loses no instruction, whether it's theirs or anyone else's.
  claim every other: MemberId {
    every question: QuestionId {
      @instruction(other, question) == (old self).instruction(other, question)
    }
  }

  if id == holder or not @members.has(id) or not @members.has(holder) { return }
  instructions = @members[id].form?.instructions else Map()
  @members[id].form = Form { number: @next_form_number, holder, signed, instructions }
  @next_form_number += 1
}

// The form was entered with the wrong holder, and is otherwise right.
pub fn Meeting.correct_holder(edit self, id: MemberId, holder: MemberId) {
  claim changes_form(old self, self, id, (was, now) => {
    identical(now, if id != holder and @members.has(holder) { Form { ..was, holder } } else { was })
  })

  if id == holder or not @members.has(holder) { return }
  if edit @members.get(id) is some(member) and edit member.form is some(form) {
    form.holder = holder
  }
}

pub fn Meeting.remove_form(edit self, id: MemberId) {
  claim changes_member(old self, self, id, (was, now) => identical(now, Member {
    ..was,
    form: none,
  }))

  if edit @members.get(id) is some(member) { member.form = none }
}

pub fn Meeting.set_signed(edit self, id: MemberId, signed: Signature) {
  claim changes_form(old self, self, id, (was, now) => identical(now, Form { ..was, signed }))

  if edit @members.get(id) is some(member) and edit member.form is some(form) {
    form.signed = signed
  }
}

// A withdrawal is outright once it covers every question that has no poll, and until any is
// restored.
pub fn Meeting.set_withdrawn(edit self, id: MemberId, questions: [QuestionId], is_withdrawn: Bool) {
  claim changes_form(old self, self, id, (was, now) => {
    marks_any = any asked, _ in @questions { questions.has(asked) and not @polls.has(asked) }
    covers_all = every asked, _ in @questions { @polls.has(asked) or now.withdrawn_from.has(asked) }
    is_withdrawn_outright = if marks_any and not is_withdrawn {
      false
    } else if marks_any and covers_all {
      true
    } else {
      was.is_withdrawn_outright
    }

    identical(now, Form { ..was, withdrawn_from: now.withdrawn_from, is_withdrawn_outright })
      and marks(
        was.withdrawn_from,
        now.withdrawn_from,
        questions.filter(asked => not @polls.has(asked)),
        is_withdrawn,
      )
  })

  unpolled = questions.filter(asked => not @polls.has(asked))
  markable = @without_polls()
  if edit @members.get(id) is some(member) and edit member.form is some(form) {
    mark(edit form.withdrawn_from, unpolled, is_withdrawn)
    if not markable.any(asked => questions.has(asked)) { return }
    if not is_withdrawn { form.is_withdrawn_outright = false }
    if form.is_withdrawn_from_all(markable) { form.is_withdrawn_outright = true }
  }
}

fn Form.is_withdrawn_from_all(self, questions: [QuestionId]) -> Bool {
  questions.all(question => @withdrawn_from.has(question))
}

// With no choice, the vote is left to whoever holds it.
pub fn Meeting.instruct(edit self, id: MemberId, question: QuestionId, choice: ChoiceId?) {
  spec is_on_ballot = (old self).questions.get(question) is some(put)
    and if choice is some(chosen) { put.choices.has(chosen) }
  claim changes_form(old self, self, id, (was, now) => {
    identical(now, Form { ..was, instructions: now.instructions }) and every other: QuestionId {
      now.instructions.get(other)
        == if other == question and is_on_ballot and not @polls.has(question) {
          choice
        } else {
          was.instructions.get(other)
        }
    }
  })

  if @polls.has(question) { return }
  asked = @questions.get(question) else return
  if choice is some(chosen) and not asked.choices.has(chosen) { return }
  if edit @members.get(id) is some(member) and edit member.form is some(form) {
    match choice {
      some(chosen) => form.instructions[question] = chosen
      none => form.instructions.swap_remove(question)
    }
  }
}

// Returns the members whose forms name this holder, withdrawn or not.
pub fn Meeting.forms_naming(self, holder: MemberId) -> List<MemberId> {
  claim every id: MemberId { result.has(id) == (@members.get(id)?.form?.holder == holder) }

  @members.keys().filter(id => @form(id)?.holder == holder)
}

pub data NotAgreed {}

// The forms that named this member go too, since they'd name nobody. `agreed` has the members whose
// forms someone has agreed to lose.
pub fn Meeting.remove_member(edit self, id: MemberId, agreed: [MemberId] = []) {
  claim every other, was in old @members {
    other == id or agreed.has(other) or identical(@members.get(other), some(was))
  }

  claim fails == any other, was in old @members { was.form?.holder == id and not agreed.has(other) }
  claim if fails { identical(self, old self) }
  claim keeps_setup(old self, self)
  claim if succeeds {
    @members.keys() == (old self).members.keys().filter(other => other != id)
  }

  claim if succeeds {
    every other, now in @members {
      was = (old self).members[other]
      identical(now, if was.form?.holder == id { Member { ..was, form: none } } else { was })
    }
  }

  if @forms_naming(id).any(owner => not agreed.has(owner)) { fail NotAgreed {} }

  for _, edit member in @members {
    if member.form?.holder == id { member.form = none }
  }

  @members.retain((other, _) => other != id)
}

fn mark(edit marked: Set<QuestionId>, questions: [QuestionId], is_marked: Bool) {
  claim marks(old marked, marked, questions, is_marked)

  for question in questions {
    if is_marked { marked.add(question) } else { marked.swap_remove(question) }
  }
}
