import ./helpers { id_of, meeting_of, motion }

fn offers(meeting: Meeting, name: Str) -> List<Offer> {
  votes = count_votes(meeting, motion)
  offers_for(meeting, motion, votes, votes[id_of(meeting, name)])
}

expect offers(meeting_of("Ann>Bo Bo*"), "Ann") == []

test "the holding limit is raised just far enough" {
  meeting = meeting_of("A>Z B>Z C>Z D>Z E>Z F>Z Z*")
  expect offers(meeting, "E").map(offer => offer.remedy)
    == [:allow_holding(5), :attend(id_of(meeting, "E"))]
}

test "a form isn't worth restoring if its holder is absent too" {
  var meeting = meeting_of("Ann>Bo Bo")
  ann = id_of(meeting, "Ann")
  meeting.set_withdrawn(ann, [motion], true)
  expect offers(meeting, "Ann") == [Offer { remedy: :attend(ann), displaced: [] }]
}

test "an offer names whoever it would push over the limit" {
  var meeting = meeting_of("Ann>Cy Bo>Cy Cy*")
  ann = id_of(meeting, "Ann")
  meeting.limits.votes_held = 1
  meeting.set_withdrawn(ann, [motion], true)
  expect offers(meeting, "Ann")[0]
    == Offer { remedy: :restore_form(ann), displaced: [id_of(meeting, "Bo")] }
}
