// A made-up meeting for the first visit, in which every fate befalls at least one vote.
import time
import ./meeting { ChoiceId, Meeting, MemberId, Question, QuestionId, Signature }

// Questions are given by their numbers, and an instruction as a question and the wording of a
// choice.
data Entry {
  name: Text,
  holder: Text = "",
  day: Int = 1,
  present: List<Int> = [],
  withdrawn: List<Int> = [],
  wrote: List<(Int, Text)> = [],
  is_eligible: Bool = true,
}

const entries: List<Entry> = [
  Entry { name: "Maud Okafor", present: [1, 2, 3] },
  Entry { name: "Tom Bell", holder: "Maud Okafor", day: 2, wrote: [(1, "For"), (2, "Dev Raman")] },
  Entry { name: "Ines Duarte", holder: "Tom Bell", day: 3, wrote: [(1, "Against"), (3, "For")] },
  Entry { name: "Hugh Lind", holder: "Maud Okafor", day: 7, withdrawn: [2] },
  Entry { name: "Priya Nair", holder: "Maud Okafor", day: 14, wrote: [(2, "Alice Thorne")] },
  Entry { name: "Dev Raman", present: [1, 2] },
  Entry { name: "Clara Voss", holder: "Dev Raman", day: 4, wrote: [(1, "For"), (3, "Against")] },
  Entry { name: "Otto Marsh", holder: "Clara Voss", day: 9 },
  Entry { name: "Wren Abara", holder: "Otto Marsh", day: 10, wrote: [(1, "Against")] },
  Entry { name: "Sofia Petrov", present: [1, 2, 3] },
  Entry { name: "Jonah Pike", holder: "Sofia Petrov", day: 5, present: [1], wrote: [(1, "For")] },
  Entry { name: "Lena Hart", holder: "Jonah Pike", day: 8, wrote: [(1, "Abstain"), (3, "For")] },
  Entry { name: "Yusuf Demir", holder: "Sofia Petrov", day: 1, withdrawn: [1, 2, 3] },
  Entry { name: "Alice Thorne", holder: "Ben Thorne", day: 6, present: [1, 2, 3] },
  Entry { name: "Ben Thorne", holder: "Alice Thorne", day: 6, wrote: [(2, "Alice Thorne")] },
  Entry { name: "Noor Haddad", holder: "Felix Grant", day: 11 },
  Entry { name: "Felix Grant", holder: "Noor Haddad", day: 12 },
  Entry { name: "Walter Finch", present: [2, 3] },
  Entry { name: "Edith Crane", holder: "Walter Finch", day: 15, wrote: [(3, "Against")] },
  Entry { name: "Rosa Quill", present: [1, 2, 3], is_eligible: false },
  Entry { name: "Sam Ito", holder: "Rosa Quill", day: 16 },
]

pub fn sample_meeting() -> Meeting {
  build() catch _ { panic("the sample has a blank or repeated name") }
}

fn build() -> Meeting {
  var meeting = Meeting("Larkhill Allotment Society", Question("Raise the plot rent by £5"))
  meeting.limits.quorum = :percent(65)
  _ = meeting.add_question(Question("Elect a treasurer", choices: [
    "Alice Thorne", "Dev Raman", "Abstain",
  ]))
  _ = meeting.add_question(Question("Allow hens on the plots"))

  var ids = Map<Text, MemberId>()
  for entry in entries { ids[entry.name] = meeting.add_member(entry.name) }
  for entry in entries { enter(edit meeting, entry, ids) }
  meeting
}

fn enter(edit meeting: Meeting, entry: Entry, ids: Map<Text, MemberId>) {
  id = ids[entry.name]
  meeting.set_eligible(id, entry.is_eligible)
  meeting.set_present(id, entry.present.map(number => numbered(meeting, number)), true)

  holder = ids.get(entry.holder) else return
  day = time.Date.of(2026, 12, entry.day) else panic("December has no such day")
  meeting.entrust(id, holder, Signature { day })
  meeting.set_withdrawn(id, entry.withdrawn.map(number => numbered(meeting, number)), true)
  for (number, label) in entry.wrote {
    question = numbered(meeting, number)
    meeting.instruct(id, question, choice_called(meeting.questions[question], label))
  }
}

fn numbered(meeting: Meeting, number: Int) -> QuestionId { meeting.questions.key_at(number - 1) }

fn choice_called(question: Question, label: Str) -> ChoiceId {
  question.choices.keys().first_where(id => question.choices[id] == label)
    else panic("no such choice")
}
