import json
import ./decision { usual_rule }
import ./explain { announce }
import ./helpers { given, id_of, meeting_of, motion, polled_sample }
import ./poll { Poll, PollProblem }
import ./sample { sample_meeting }
import ./tally { tally_of }

fn sample_poll() -> Poll { polled_sample().polls[motion] }

fn named(name: Str) -> MemberId { id_of(sample_meeting(), name) }

fn owners_on(poll: Poll, holder: Str) -> Text {
  poll.card(named(holder)).map(vote => Text(poll.opening.meeting.name(vote.owner))).join(", ")
}

// For, Against, Abstain, blank, unreturned and unused.
fn figures(poll: Poll) -> List<Int> {
  tally = tally_of(poll)
  tally.totals.values() + [tally.blank, tally.unreturned, tally.unused]
}

test "a latecomer has their own vote, and none of those that were entrusted to them" {
  var poll = sample_poll()
  poll.advance(:admit(named("Walter Finch")))
  expect owners_on(poll, "Walter Finch") == "Walter Finch" and poll.cards_out().size == 7
  expect figures(poll) == [0, 0, 0, 0, 14, 6]
  expect poll.advance(:enter(named("Walter Finch"), given([2]))) fails PollProblem.too_many(1)
}

test "a latecomer's vote leaves their holder's card, with its instruction, and no other moves" {
  var poll = sample_poll()
  poll.advance(:admit(named("Tom Bell")))

  // Ines's vote went by way of Tom, and Priya's was over Maud's limit.
  expect owners_on(poll, "Maud Okafor") == "Maud Okafor, Ines Duarte, Hugh Lind"
  poll.advance(:enter(named("Maud Okafor"), given([])))
  poll.advance(:enter(named("Tom Bell"), given([0, 0, 1])))
  expect figures(poll) == [0, 1, 1, 2, 9, 7]
}

test "a holder who is left with no votes has no card" {
  var poll = sample_poll()
  poll.advance(:admit(named("Sam Ito")))
  expect poll.cards_out().size == 6 and not poll.cards_out().has(named("Rosa Quill"))
  expect poll.advance(:enter(named("Rosa Quill"), given([]))) fails PollProblem.no_card
  poll.advance(:take_back_admission(named("Sam Ito")))
  expect poll == sample_poll()
}

test "each refusal has its reason, and changes nothing" {
  var poll = sample_poll()
  poll.advance(:enter(named("Maud Okafor"), given([1, 1])))
  poll.advance(:admit(named("Walter Finch")))
  poll.advance(:enter(named("Walter Finch"), given([1])))
  before = copy poll
  expect poll.advance(:admit(MemberId(99))) fails PollProblem.not_on_roll
  expect poll.advance(:admit(named("Rosa Quill"))) fails PollProblem.not_eligible
  expect poll.advance(:admit(named("Dev Raman"))) fails PollProblem.was_in_room
  expect poll.advance(:admit(named("Walter Finch"))) fails PollProblem.already_admitted
  for name in ["Tom Bell", "Ines Duarte", "Hugh Lind"] {
    expect poll.advance(:admit(named(name))) fails PollProblem.already_cast("Maud Okafor")
  }

  expect poll.advance(:take_back_admission(named("Dev Raman"))) fails PollProblem.not_admitted
  expect poll.advance(:take_back_admission(named("Walter Finch"))) fails PollProblem.card_is_back
  expect poll == before

  // Her vote reached Maud too, but isn't on the card.
  poll.advance(:admit(named("Priya Nair")))
}

test "no vote goes back to a returned card, but a save in which one did keeps its result" {
  var poll = sample_poll()
  late = [named("Tom Bell"), named("Hugh Lind")]
  for id in late { poll.advance(:admit(id)) }
  expect poll.advance(:enter(named("Maud Okafor"), given([2]))) fails PollProblem.too_many(1)
  poll.advance(:enter(named("Maud Okafor"), given([0, 0, 1])))
  for id in late {
    expect poll.advance(:take_back_admission(id)) fails PollProblem.holders_card_is_back(
      "Maud Okafor"
    )
  }

  // An older page took both back, and saved this.
  saved = json.encode(poll).replace(json.encode(late), "[]")
  expect figures(json.decode<Poll>(saved)) == [1, 1, 1, 1, 9, 7]
}

test "declaring needs agreement to a late card that's out, and locks the admissions" {
  var poll = sample_poll()
  (six, walter, edith) = (poll.cards_out(), named("Walter Finch"), named("Edith Crane"))
  poll.advance(:admit(walter))
  expect poll.advance(:declare(six)) fails PollProblem.cards_out
  poll.advance(:declare(six + [walter]))
  expect poll.advance(:admit(edith)) fails PollProblem.declared
  expect poll.advance(:take_back_admission(walter)) fails PollProblem.declared
  poll.advance(:reopen)
  poll.advance(:admit(edith))
  poll.advance(:take_back_admission(walter))
  expect poll.latecomers.keys() == [edith]
}

test "admissions read back, unless the page would have refused one" {
  var meeting = meeting_of("Ann>Cy Bo>Di Cy* Di* Ed Flo")
  for name in ["Di", "Flo"] { meeting.set_eligible(id_of(meeting, name), false) }
  var poll = Poll(Opening(meeting, motion), usual_rule(meeting.questions[motion]))
  poll.advance(:admit(id_of(meeting, "Ed")))
  for (name, votes) in [("Cy", 2), ("Di", 0), ("Ed", 1)] {
    poll.advance(:enter(id_of(meeting, name), given([votes])))
  }

  // Ann's and Bo's votes have been cast, Cy was there, Flo isn't eligible, and Ed has a return.
  (sound, listed) = (json.encode(poll), each("5,1", "5,2", "5,3", "5,6", "5,9", "5,5", ""))
  expect sound.contains(`"latecomers":[5]`) and json.try_decode<Poll>(sound) == poll
  edited = sound.replace(`"latecomers":[5]`, "\"latecomers\":[{listed}]")
  expect json.try_decode<Poll>(edited) is none
}

test "a poll that was saved before there were latecomers has the result that it had" {
  poll = json.decode<Poll>(
    `{"opening":{"society":"Test","limits":{"handoffs":2,"votes_held":3,"quorum":{"percent":50}},`
      + `"id":0,"number":1,"question":{"title":"Motion","choices":[[0,"For"],[1,"Against"],[2,"Abstain"]]},`
      + `"roll":[[1,{"name":"Ann","form":[1,3,{"day":"2027-03-01"}],"wrote":1}],`
      + `[2,{"name":"Bo","form":[2,3,{"day":"2027-03-02"}]}],[3,{"name":"Cy","present":true}],`
      + `[4,{"name":"Di","present":true}]]},`
      + `"rule":{"contest":{"motion":{"choice":0,"needs":"more_than_half"}},"abstention":2},`
      + `"returns":[[3,[[0,1]]]],"is_declared":true}`
  )

  expect figures(poll) == [1, 1, 0, 1, 1, 0] and announce(poll) == "Not carried"
  expect poll.is_declared and poll.latecomers.is_empty()
}
