// Compares a poll with a plain one, which follows the README's rules and puts each vote in one
// pile.
import random
import ./decision { Majority, Motion, Rule }
import ./model { Small, Walk, crowd, plain_count, society }
import ./opening { Opening }

const blank = 3
const unreturned = 4
const unused = 5

// The first three piles are the choices. A holder's free votes are cast in the order of `marked`.
fn plain_piles(walks: [Walk], marked: Map<Int, List<Int>>) -> List<Int> {
  var piles = List.filled(6, 0), left = copy marked
  for walk in walks {
    if walk.fate == :not_eligible { continue }
    if walk.fate is not (:in_person | :by_proxy) {
      piles[unused] += 1
    } else if edit left.get(walk.to else panic("a vote that counts has a holder")) is some(marks) {
      piles[walk.choice else (marks.pop() else blank)] += 1
    } else {
      piles[unreturned] += 1
    }
  }

  piles
}

fn plain_outcome(rule: Rule, piles: [Int]) -> Outcome {
  standing = [0, 1, 2].filter(at => rule.abstention != ChoiceId(at))
  deciding = standing.sum(at => piles[at])
  match rule.contest {
    :motion(motion) => {
      if deciding == 0 { return :not_carried }
      twelfths = piles[Int(motion.choice)] * 12
      is_carried = match motion.needs {
        :more_than_half => twelfths > 6 * deciding
        :two_thirds => twelfths >= 8 * deciding
        :three_quarters => twelfths >= 9 * deciding
      }

      if is_carried { :carried } else { :not_carried }
    }
    :election => {
      if deciding == 0 { return :no_winner }
      leaders = standing.filter(at => standing.all(other => piles[other] <= piles[at]))
      if leaders.size == 1 {
        :won(ChoiceId(leaders[0]))
      } else {
        :tied(leaders.map(at => ChoiceId(at)))
      }
    }
  }
}

// A latecomer's own vote is theirs to cast, whatever had become of it. No other walk changes.
fn admit_some(edit poll: Poll, edit walks: List<Walk>, edit rng: random.Rng, chance: F64) {
  for at, id in poll.opening.meeting.members.keys() {
    if not rng.chance(chance) { continue }
    if walks[at].fate is :in_person | :not_eligible {
      expect poll.advance(:admit(id)) fails _
      continue
    }

    poll.advance(:admit(id))
    if rng.chance(0.2) {
      poll.advance(:take_back_admission(id))
    } else {
      walks[at] = Walk { fate: :in_person, to: at }
    }
  }
}

test "the tally and the outcome agree with a plain poll" (
  seed: Int,
  held: Small,
  needs: Majority?,
  abstention: Small,
  lateness: Small,
) {
  people = crowd(seed, 40)
  var meeting = society(people, 2, held), rng = random.new(seed)
  meeting.limits.quorum = :members(1)
  ids = meeting.members.keys()
  var walks = plain_count(people, 1, 2, held)
  opening = Opening(meeting, meeting.questions.key_at(1))
  if opening.cards.is_empty() { return }
  moved = ChoiceId((abstention + 1) % 3)
  rule = Rule {
    contest: if needs is some(share) {
      :motion(Motion { choice: moved, needs: share })
    } else {
      :election
    },
    abstention: if abstention == 3 { none } else { ChoiceId(abstention) },
  }

  var poll = Poll(opening, rule), marked = Map<Int, List<Int>>()
  admit_some(edit poll, edit walks, edit rng, F64(lateness) / 3.0)
  for holder, id in ids {
    card = walks.filter(walk => walk.fate is :in_person | :by_proxy and walk.to == holder)
    expect poll.card(id).size == card.size
    if card.is_empty() or rng.chance(0.3) { continue }
    var marks = List<Int>(), given = Given()
    for _ in 0..rng.below(card.count(walk => walk.choice is none) + 1) { marks.push(rng.below(3)) }
    for mark in marks { given.get_or_insert(ChoiceId(mark), 0) += 1 }
    poll.advance(:enter(id, given))
    marked[holder] = marks
  }

  (tally, piles) = (tally_of(poll), plain_piles(walks, marked))
  expect tally.totals.values() + [tally.blank, tally.unreturned, tally.unused] == piles
  expect outcome_of(poll) == plain_outcome(rule, piles)
}

// Admissions, takings back and returns come in any order here, and many are refused.
test "only a return, or taking one back, changes what has been cast" (seed: Int, held: Small) {
  var meeting = society(crowd(seed, 12), 2, held), rng = random.new(seed)
  meeting.limits.quorum = :members(1)
  (ids, opening) = (meeting.members.keys(), Opening(meeting, meeting.questions.key_at(0)))
  if opening.cards.is_empty() { return }
  var poll = Poll(opening, Rule { contest: :election })
  for _ in 0..100 {
    (id, before, is_adding) = (ids[rng.below(ids.size)], copy poll, rng.chance(0.6))
    if rng.chance(0.5) {
      poll.advance(if is_adding { :enter(id, Given()) } else { :take_back(id) }) catch _ {
        continue
      }

      continue
    }

    poll.advance(if is_adding { :admit(id) } else { :take_back_admission(id) }) catch _ { continue }
    (was, now) = (tally_of(before), tally_of(poll))
    expect (now.totals, now.blank) == (was.totals, was.blank)
    for holder, _ in before.returns { expect poll.card(holder) == before.card(holder) }
  }
}
