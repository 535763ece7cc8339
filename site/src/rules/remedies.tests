import ./helpers { id_of, meeting_of, motion }
import ./model { Person, Small, crowd, society }

fn offers(meeting: Meeting, name: Str) -> List<Offer> {
  votes = count_votes(meeting, motion)
  offers_for(meeting, motion, votes, votes[id_of(meeting, name)])
}

expect offers(meeting_of("Ann>Bo Bo*"), "Ann") == []

test "the holding limit is raised just far enough" {
  meeting = meeting_of("A>Z B>Z C>Z D>Z E>Z F>Z Z*")
  expect offers(meeting, "E").map(offer => offer.remedy)
    == [:allow_holding(5), :attend(id_of(meeting, "E"))]
}

test "a form isn't worth restoring if its holder is absent too" {
  var meeting = meeting_of("Ann>Bo Bo")
  ann = id_of(meeting, "Ann")
  meeting.set_withdrawn(ann, [motion], true)
  expect offers(meeting, "Ann") == [Offer { remedy: :attend(ann) }]
}

test "an offer names whoever it would push over the limit" {
  var meeting = meeting_of("Ann>Cy Bo>Cy Cy*")
  ann = id_of(meeting, "Ann")
  meeting.limits.votes_held = 1
  meeting.set_withdrawn(ann, [motion], true)
  offer = offers(meeting, "Ann")[0]
  expect offer.remedy == :restore_form(ann) and offer.displaced.keys() == [motion]
  expect offer.displaced[motion] == [id_of(meeting, "Bo")]
}

fn counts_after(meeting: Meeting, question: QuestionId, remedy: Remedy, id: MemberId) -> Bool {
  var changed = copy meeting
  apply(edit changed, question, remedy)
  count_votes(changed, question)[id].fate.is_counted()
}

test "every unused vote has an offer, each offer works, and no smaller limit would" (
  people: List<Person>,
  handoffs: Small,
  votes_held: Small,
) {
  meeting = society(people, handoffs, votes_held)
  question = meeting.questions.key_at(1)
  votes = count_votes(meeting, question)
  for id, vote in votes {
    remedies = offers_for(meeting, question, votes, vote).map(offer => offer.remedy)
    expect remedies.has(:attend(id)) == vote.fate.is_unused()
    expect remedies.any(remedy => remedy is :allow_holding(_)) == (vote.fate == :over_limit)
    for remedy in remedies {
      expect counts_after(meeting, question, remedy, id)
      smaller: Remedy = match remedy {
        :allow_handoffs(limit) => :allow_handoffs(limit - 1)
        :allow_holding(limit) => :allow_holding(limit - 1)
        else => continue
      }

      expect not counts_after(meeting, question, smaller, id)
    }
  }
}

test "an offer names just the votes that it would cost, on every question" (seed: Int) {
  meeting = society(crowd(seed, 16), 1, 2)
  votes = count_votes(meeting, motion)
  for offer in votes.values().flat_map(vote => offers_for(meeting, motion, votes, vote)) {
    var changed = copy meeting
    apply(edit changed, motion, offer.remedy)
    for question, _ in meeting.questions {
      (before, after) = (count_votes(meeting, question), count_votes(changed, question))
      for id, vote in before {
        is_lost = vote.fate.is_counted() and not after[id].fate.is_counted()
        expect is_lost == (offer.displaced.get(question) is some(named) and named.has(id))
      }
    }
  }
}
