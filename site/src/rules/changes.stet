// Words with which an edit's claims say exactly what it changes, and so what it leaves alone.
part of meeting

spec fn keeps_setup(before: Meeting, after: Meeting) -> Bool {
  after.title == before.title
    and after.limits == before.limits
    and identical(after.questions, before.questions)
}

// This member has changed as `is_wanted` says, and nothing else has.
spec fn changes_member(
  before: Meeting,
  after: Meeting,
  id: MemberId,
  is_wanted: fn(Member, Member) -> Bool,
) -> Bool {
  keeps_setup(before, after)
    and after.members.keys() == before.members.keys()
    and every other, was in before.members {
      after.members.get(other) is some(now)
        and if other == id { is_wanted(was, now) } else { identical(now, was) }
    }
}

// This member's form, if they have one, has changed as `is_wanted` says, and nothing else has.
spec fn changes_form(
  before: Meeting,
  after: Meeting,
  id: MemberId,
  is_wanted: fn(Form, Form) -> Bool,
) -> Bool {
  changes_member(before, after, id, (was, now) => {
    identical(now, Member { ..was, form: now.form }) and match was.form {
      some(form) => now.form is some(changed) and is_wanted(form, changed)
      none => now.form is none
    }
  })
}

// The listed questions are now marked or not, as `is_marked` says, and the rest are as they were.
spec fn marks(
  was: Set<QuestionId>,
  now: Set<QuestionId>,
  listed: [QuestionId],
  is_marked: Bool,
) -> Bool {
  every question: QuestionId {
    now.has(question) == if listed.has(question) { is_marked } else { was.has(question) }
  }
}

// Nothing has changed but this question, and what's marked for it.
spec fn changes_question(before: Meeting, after: Meeting, id: QuestionId) -> Bool {
  after.title == before.title
    and after.limits == before.limits
    and (every other: QuestionId {
      other == id or identical(after.questions.get(other), before.questions.get(other))
    })
    and after.members.keys() == before.members.keys()
    and every member, was in before.members {
      after.members.get(member) is some(now) and differs_only_on(was, now, id)
    }
}

// Nothing has changed but this question's poll.
spec fn changes_poll(before: Meeting, after: Meeting, id: QuestionId) -> Bool {
  keeps_setup(before, after)
    and identical(after.members, before.members)
    and every other: QuestionId {
      other == id or identical(after.polls.get(other), before.polls.get(other))
    }
}

spec fn differs_only_on(was: Member, now: Member, id: QuestionId) -> Bool {
  identical(now, Member { ..was, present_for: now.present_for, form: now.form })
    and (every other: QuestionId {
      other == id or now.present_for.has(other) == was.present_for.has(other)
    })
    and match was.form {
      some(form) => now.form is some(changed) and form_differs_only_on(form, changed, id)
      none => now.form is none
    }
}

spec fn form_differs_only_on(was: Form, now: Form, id: QuestionId) -> Bool {
  identical(now, Form { ..was, instructions: now.instructions, withdrawn_from: now.withdrawn_from })
    and every other: QuestionId {
      other == id
        or (now.instructions.get(other) == was.instructions.get(other)
          and now.withdrawn_from.has(other) == was.withdrawn_from.has(other))
    }
}

// `is_kept` holds of everyone who is on the roll both before and after.
pub spec fn keeps_of_members(
  before: Map<MemberId, Member>,
  after: Map<MemberId, Member>,
  is_kept: fn(Member, Member) -> Bool,
) -> Bool {
  every id, was in before {
    if after.get(id) is some(now) { is_kept(was, now) }
  }
}

// `is_kept` holds of every form that's there both before and after.
pub spec fn keeps_of_forms(
  before: Map<MemberId, Member>,
  after: Map<MemberId, Member>,
  is_kept: fn(Form, Form) -> Bool,
) -> Bool {
  keeps_of_members(before, after, (was, now) => {
    if was.form is some(form) and now.form is some(changed) { is_kept(form, changed) }
  })
}
