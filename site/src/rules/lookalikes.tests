// The claims compare wordings by `look_of`, so these check it against what a reader sees.
import ./helpers { against, id_of, march, meeting_of, motion }
import ./meeting { NameProblem, Question, QuestionProblem, look_of }
import ./roll { add_roll }

const name = "Zoë O'Neil-Day"

type Slip = Int where 0 <= it <= 5

const spaces: List<Text> = [" ", "  ", "\t", "\u{a0}", "\u{2009} ", "\u{3000}"]
const unseen: List<Text> = ["", "\u{200b}", "\u{200e}", "\u{ad}", "\u{feff}", "\u{2060}"]

// Spells the name as it might come from another keyboard, document or web page.
fn disguised(slips: [Slip]) -> Text {
  var text = "", at = 0
  for letter in name.chars {
    (spelling, after) = (slips.get(at) else 0, slips.get(at + 1) else 0)
    ways: List<Text> = match letter {
      ' ' => copy spaces
      'ë' => ["ë", "e\u{308}", "Ë"]
      '\'' => ["'", "\u{2019}", "\u{2018}", "\u{2bc}"]
      '-' => ["-", "\u{2010}", "\u{2011}"]
      else => ["{letter}", "{letter}".upper_ascii()]
    }

    text.add(ways[spelling % ways.size] + unseen[after])
    at += 2
  }

  text
}

test "no way of typing a member's name puts them on the roll again" (
  first: List<Slip>,
  second: List<Slip>,
) {
  var meeting = meeting_of("Bo")
  _ = meeting.add_member(disguised(first))
  again = disguised(second)
  expect meeting.add_member(again) fails NameProblem.taken(_)
  expect meeting.rename(id_of(meeting, "Bo"), again) fails NameProblem.taken(_)
  expect add_roll(edit meeting, "•\t{again}", march(1)) fails NameProblem.taken(_)
  expect add_roll(edit meeting, "{again}\n  Cy", march(1)).size == 1
}

test "no way of typing a choice puts it on the ballot again, or in another's place" (
  first: List<Slip>,
  second: List<Slip>,
) {
  var meeting = meeting_of("Ann>Bo Bo")
  (one, again) = (disguised(first), disguised(second))
  expect meeting.add_question(Question("Q", choices: [one, again])) fails QuestionProblem.repeated(
    _
  )
  meeting.revise_question(motion, Question("Motion", choices: [one, "Dev"]))
  meeting.instruct(id_of(meeting, "Ann"), motion, against)
  swapped = Question("Motion", choices: ["Nobody", again])
  expect meeting.revise_question(motion, swapped) fails QuestionProblem.instructed("Dev")
}

test "a wording that shows nothing is blank" (slips: List<Slip>) {
  var meeting = meeting_of("")
  nothing = slips.map(slip => unseen[slip] + spaces[slip]).join("")
  expect meeting.add_member(nothing) fails NameProblem.blank
  expect meeting.add_question(Question(nothing)) fails QuestionProblem.no_title
  expect meeting.add_question(Question("Q", choices: [
    "A",
    nothing,
  ])) fails QuestionProblem.blank_choice
}

test "names that a reader can tell apart are different" {
  names = ["Zoë Day", "Zoe Day", "ZoëDay", "Zoë-Day", "Zoë D'ay", "Zoë Day 2", "王伟", "王芳"]
  expect Set.of(names.map(other => look_of(other))).size == names.size
}
