import ./count { count_votes }
import ./helpers { against, id_of, in_favor, meeting_of, motion }

test "a card has its holder's own vote and the proxies that stand" {
  var meeting = meeting_of("Ann>Bo Bo>Ed Cy>Ed Di>Ed Ed* Flo* Gil")
  meeting.limits.votes_held = 3
  meeting.instruct(id_of(meeting, "Bo"), motion, against)
  meeting.instruct(id_of(meeting, "Di"), motion, in_favor)
  meeting.set_eligible(id_of(meeting, "Flo"), false)
  votes = count_votes(meeting, motion)
  cards = deal_cards(votes)

  expect cards.keys() == [id_of(meeting, "Ed")]
  card = cards[id_of(meeting, "Ed")]
  expect card.map(vote => Text(meeting.name(vote.owner))) == ["Ed", "Ann", "Bo", "Cy"]
  expect (bound_to(card, against), bound_to(card, none)) == (2, 2)

  // Di's vote was turned away, so her instruction binds nobody.
  expect bound_to(votes.values(), in_favor) == 0
}
