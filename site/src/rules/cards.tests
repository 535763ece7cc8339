import ./count { count_votes }
import ./explain { names }
import ./helpers { against, id_of, in_favor, march, meeting_of, motion }

test "a card has its holder's own vote and the proxies that stand" {
  var meeting = meeting_of("Ann>Bo Bo>Ed Cy>Ed Di>Ed Ed* Flo* Gil")
  meeting.limits.votes_held = 3
  meeting.instruct(id_of(meeting, "Bo"), motion, against)
  meeting.instruct(id_of(meeting, "Di"), motion, in_favor)
  meeting.set_eligible(id_of(meeting, "Flo"), false)
  votes = count_votes(meeting, motion)
  cards = deal_cards(votes)

  expect cards.keys() == [id_of(meeting, "Ed")]
  card = cards[id_of(meeting, "Ed")]
  expect card.map(vote => Text(meeting.name(vote.owner))) == ["Ed", "Ann", "Bo", "Cy"]
  expect (bound_to(card, against), bound_to(card, none)) == (2, 2)

  // Di's vote was turned away, so her instruction binds nobody.
  expect bound_to(votes.values(), in_favor) == 0
}

test "a card names only those whom its own holder turned away, in the order of signing" {
  var meeting = meeting_of("Ann>Y Bo>Z Cy>Y Di>Z Ed>Y Y* Z*")
  meeting.limits.votes_held = 1
  meeting.set_signed(id_of(meeting, "Cy"), march(9))
  votes = count_votes(meeting, motion)
  named = ["Y", "Z"].map(holder => names(meeting, turned_away_by(votes, id_of(meeting, holder))))
  expect named == ["Ed and Cy", "Di"]
}
