import ./helpers { against, id_of, in_favor, meeting_of, motion }

fn route(meeting: Meeting, name: Str) -> Text {
  trail = follow(meeting, motion, id_of(meeting, name))
  "{trail.path.map(id => Text(meeting.name(id))).join(" ")}: {trail.ending.name}"
}

fn binding(meeting: Meeting, name: Str) -> Instruction? {
  first_instruction(meeting, motion, follow(meeting, motion, id_of(meeting, name)))
}

expect route(meeting_of("Ann>Bo Bo>Cy Cy*"), "Ann") == "Ann Bo Cy: in_room"
expect route(meeting_of("Ann>Bo Bo*>Cy Cy*"), "Ann") == "Ann Bo: in_room"
expect route(meeting_of("Ann*>Bo Bo*"), "Ann") == "Ann: in_room"
expect route(meeting_of("Ann>Bo Bo"), "Ann") == "Ann Bo: no_form"
expect route(meeting_of("Ann>Bo Bo>Cy Cy>Bo"), "Ann") == "Ann Bo Cy: circle"

// Two members may name each other, so that whichever of them comes has both votes.
expect route(meeting_of("Ann>Bo Bo*>Ann"), "Ann") == "Ann Bo: in_room"

test "a withdrawn form stops every vote that would have traveled on it" {
  var meeting = meeting_of("Ann>Bo Bo>Cy Cy*")
  meeting.set_withdrawn(id_of(meeting, "Bo"), [motion], true)
  expect route(meeting, "Ann") == "Ann Bo: withdrawn"
  expect route(meeting, "Bo") == "Bo: withdrawn"
}

test "a later instruction binds an open vote, and never replaces an earlier one" {
  var meeting = meeting_of("Ann>Bo Al>Bo Bo>Cy Cy*")
  (ann, bo) = (id_of(meeting, "Ann"), id_of(meeting, "Bo"))
  meeting.instruct(ann, motion, in_favor)
  meeting.instruct(bo, motion, against)
  expect binding(meeting, "Ann") == Instruction { choice: in_favor, author: ann }
  expect binding(meeting, "Al") == Instruction { choice: against, author: bo }

  // Once Bo attends, his form is set aside, along with what he wrote on it.
  meeting.set_present(bo, [motion], true)
  expect binding(meeting, "Ann") == Instruction { choice: in_favor, author: ann }
  expect binding(meeting, "Al") is none and binding(meeting, "Bo") is none
}
