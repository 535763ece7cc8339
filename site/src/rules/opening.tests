import json
import ./explain { explain }
import ./helpers { id_of, meeting_of, motion }
import ./model { Person, Small, crowd, society }

data Kept is Json { opening: Opening }

fn is_as_counted(opening: Opening, meeting: Meeting) -> Bool {
  question = opening.question
  votes = count_votes(meeting, question)
  opening.votes.values() == votes.values()
    and opening.cards == deal_cards(votes)
    and opening.turnout == turnout_of(votes, meeting.limits.quorum)
    and opening.meeting.members.keys() == meeting.members.keys()
    and votes.all((_, vote) => {
      explain(opening.meeting, question, opening.votes, vote)
        == explain(meeting, question, votes, vote)
    })
}

fn keeps_every_question(meeting: Meeting) -> Bool {
  meeting.questions.keys().all(question => {
    opening = Opening(meeting, question)
    is_as_counted(opening, meeting)
      and json.try_decode<Kept>(json.encode(Kept { opening })) is some(kept)
      and kept.opening == opening
      and is_as_counted(kept.opening, meeting)
  })
}

test "an opening has the meeting's own count and explanations, and so does one that's read back" (
  people: List<Person>,
  seed: Int,
  handoffs: Small,
  votes_held: Small,
) {
  expect keeps_every_question(society(people, handoffs, votes_held))
  expect keeps_every_question(society(crowd(seed, 20), handoffs, votes_held))
}

test "names and choices that only look alike, as an older save may have, can be fixed too" {
  var meeting = meeting_of("Ann>Bo Bo* Cy")
  meeting.rename(id_of(meeting, "Bo"), "O'Neil")
  older = json.encode(meeting).replace("Cy", "O’Neil").replace("Abstain", "For\u{200b}")
  expect keeps_every_question(json.decode<Meeting>(older))
}

test "papers that no meeting could have had are refused" {
  sound = json.encode(Kept { opening: Opening(meeting_of("Ann>Cy Bo>Cy Cy*"), motion) })
  (before, after) = each(
    (`"Bo"`, `"ANN"`),
    (`"Bo"`, `" "`),
    (`[2,3,`, `[1,3,`),
    (`[2,3,`, `[2,2,`),
    (`[2,3,`, `[2,9,`),
    (`"Bo",`, `"Bo","wrote":7,`),
    (`"Against"`, `"for"`),
    (`"number":1`, `"number":0`),
    (`[2,{"name"`, "[{Int.max_value()},\{\"name\""),
  )

  expect sound.contains(before) and json.try_decode<Kept>(sound) is not none
  expect json.try_decode<Kept>(sound.replace(before, after)) is none
}
