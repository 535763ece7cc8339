import ./helpers { march, meeting_of }
import ./meeting { NameProblem }

fn after_adding(text: Str, existing: Str = "") -> Text {
  var meeting = meeting_of(existing)
  _ = add_roll(edit meeting, text, march(1))
  meeting.members
    .map((_, member) => {
      member.name + (member.form.map(form => ">{meeting.name(form.holder)}") else "")
    })
    .join(" ")
}

expect after_adding("\n \n") == ""
expect after_adding("Ann\n  Bo\n    Cy\n\n  Di\nEd") == "Ann Bo>Ann Cy>Bo Di>Ann Ed"
expect after_adding("- Ann\r\n\t• Bo\r\n\u{a0}\u{a0}Cy") == "Ann Bo>Ann Cy>Ann"
expect after_adding("    Ann\n  Bo\n   Cy") == "Ann Bo Cy>Bo"
expect after_adding("ann\n Bo", existing: "Ann") == "Ann Bo>Ann"
expect after_adding("Ann", existing: "Ann") fails NameProblem.taken("Ann")
expect after_adding("Bo\n Ann\n  Cy", existing: "Ann") fails NameProblem.taken("Ann")

// A line with nothing to read on it is no member.
expect after_adding("- Ann\n- \n•\n\u{200b}\n-Bo") == "Ann -Bo"
