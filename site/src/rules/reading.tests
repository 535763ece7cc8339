// What a file or a save has to be, to be read as a meeting.
import json
import ./count { count_votes }
import ./helpers { against, id_of, motion }
import ./meeting { Meeting, Quorum }

// This is written out, and not encoded, so that it stays as people's files are today.
const saved = `
  {
    "title": "Chess Club",
    "limits": {"handoffs": 2, "votes_held": 1, "quorum": {"percent": 50}},
    "questions": [[0, {"title": "Motion", "choices": [[0, "For"], [1, "Against"]]}]],
    "members": [
      [1, {"name": "Zoë", "is_eligible": true, "present_for": [], "form": {
        "number": 4, "holder": 3, "signed": {"day": "2027-03-01"},
        "instructions": [], "withdrawn_from": []}}],
      [2, {"name": "Bo", "is_eligible": true, "present_for": [], "form": {
        "number": 5, "holder": 3, "signed": {"day": "2027-03-01", "time": "09:30:00"},
        "instructions": [[0, 1]], "withdrawn_from": []}}],
      [3, {"name": "Cy", "is_eligible": true, "present_for": [0]}]
    ],
    "next_id": 4,
    "next_form_number": 6
  }
  `

fn is_read_with(before: Str, after: Str) -> Bool {
  if not saved.contains(before) { panic("the file has no {before}") }
  json.try_decode<Meeting>(saved.replace(before, after)) is not none
}

test "a sound file is read, with no polls, and counted" {
  meeting = json.decode<Meeting>(saved)
  expect meeting.polls.is_empty()
  votes = count_votes(meeting, motion)
  expect meeting.members.map((id, _) => votes[id].fate) == [:over_limit, :by_proxy, :in_person]
  expect votes[id_of(meeting, "Bo")].instruction?.choice == against
}

test "a file keeps its quorum, of whichever kind" {
  (written, quorum) = each(
    (`{"percent": 65}`, Quorum.percent(65)),
    (`{"members": 12}`, Quorum.members(12)),
    (`"more_than_half"`, Quorum.more_than_half),
    (`"one_third"`, Quorum.one_third),
    (`"two_thirds"`, Quorum.two_thirds),
  )

  expect json.decode<Meeting>(saved.replace(`{"percent": 50}`, written)).limits.quorum == quorum
}

test "every member needs a name that's nobody else's" {
  for name in ["Zoë", "ZOË", " Zoë ", "Zoe\u{308}", "Bo", "", " \u{a0}"] {
    expect not is_read_with(`"Cy"`, "\"{name}\"")
  }

  expect is_read_with(`"Cy"`, `"Zoe"`)
}

test "every form needs a number of its own, which no later form will be given" {
  expect not is_read_with(`"number": 5`, `"number": 4`)
  expect not is_read_with(`"number": 5`, `"number": 6`)
  expect is_read_with(`"number": 5`, `"number": 1`)
}

test "every question needs a title, and two choices that can be told apart" {
  expect not is_read_with(`"Motion"`, `" "`)
  for first in ["", `[0, ""], `, `[0, "against "], `] {
    expect not is_read_with(`[0, "For"], `, first)
  }

  spare = `"Against"]]}]`
  expect not is_read_with(spare, spare + `, [-1, {"title": "Next", "choices": []}]`)
  expect is_read_with(spare, spare + `, [-1, {"title": "Next", "choices": [[0, "A"], [1, "B"]]}]`)
}

test "a form names another member, and its instruction is on the ballot" {
  for holder in ["1", "9"] {
    expect not is_read_with(`4, "holder": 3`, "4, \"holder\": {holder}")
  }

  for instruction in ["[[0, 2]]", "[[7, 1]]"] { expect not is_read_with("[[0, 1]]", instruction) }
}

test "no id is used twice, or kept for someone who is yet to be added" {
  expect not is_read_with(`[2, {"name"`, `[1, {"name"`)
  expect not is_read_with(`"next_id": 4`, `"next_id": 3`)
}
