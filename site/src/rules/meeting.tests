import json
import ./helpers { against, id_of, march, meeting_of, motion }

test "a name can't be blank, or someone else's in another spelling" {
  var meeting = meeting_of("Zoë Bo")
  expect meeting.add_member(" \u{a0}") fails NameProblem.blank
  expect meeting.add_member(" ZOË ") fails NameProblem.taken("Zoë")
  expect meeting.rename(id_of(meeting, "Bo"), "zoë") fails NameProblem.taken("Zoë")
  meeting.rename(id_of(meeting, "Bo"), " BO ")
  expect meeting.members.values().map(member => member.name) == ["Zoë", "BO"]
}

test "correcting the holder keeps the rest of the form" {
  var meeting = meeting_of("Ann>Bo Bo Cy")
  (ann, cy) = (id_of(meeting, "Ann"), id_of(meeting, "Cy"))
  meeting.instruct(ann, motion, against)
  meeting.entrust(ann, cy, march(20))
  expect meeting.form(ann) is some(form) and form.holder == cy and form.signed == march(1)
  expect meeting.instruction(ann, motion) == against
}

test "nobody can hold their own vote, or instruct what isn't on the ballot" {
  var meeting = meeting_of("Ann>Bo Bo")
  ann = id_of(meeting, "Ann")
  meeting.entrust(ann, ann, march(2))
  meeting.instruct(ann, motion, ChoiceId(7))
  expect meeting == meeting_of("Ann>Bo Bo")
}

test "removing a holder removes just the forms that named them" {
  var meeting = meeting_of("Ann>Bo Bo>Cy Cy Di>Ann")
  meeting.remove_member(id_of(meeting, "Bo"))
  holders = meeting.members.map((_, member) => member.form.map(form => meeting.name(form.holder)))
  expect holders == [none, none, some("Ann")]
}

test "a meeting reads back from JSON, unless a form names a stranger" {
  meeting = meeting_of("Ann>Bo Bo*")
  text = json.encode(meeting)
  expect json.try_decode<Meeting>(text) == meeting
  expect json.try_decode<Meeting>(text.replace(`"holder":2`, `"holder":9`)) is none
}
