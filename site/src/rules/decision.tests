import ./helpers { against, in_favor }

const abstain = ChoiceId(2)

fn totals_of(counts: [Int]) -> Totals {
  Map.of(List.filled_by(counts.size, at => at), at => (ChoiceId(at), counts[at]))
}

fn motion_by(needs: Majority) -> Rule {
  Rule { contest: :motion(Motion { choice: in_favor, needs }), abstention: abstain }
}

fn majorities_met(counts: [Int]) -> Int {
  Majority.all.count(needs => motion_by(needs).outcome(totals_of(counts)) == :carried)
}

test "a motion is decided exactly at each bar, whatever the abstentions" {
  abstentions = each(0, 1000)
  (counts, met) = each(
    ([0, 0], 0),
    ([0, 1], 0),
    ([6, 6], 0),
    ([1001, 1000], 1),
    ([1333, 667], 1),
    ([8, 4], 2),
    ([1499, 500], 2),
    ([9, 3], 3),
    ([1, 0], 3),
  )

  expect majorities_met([counts[0], counts[1], abstentions]) == met
}

test "every choice but the abstention counts against a motion" {
  expect majorities_met([5, 3, 9, 2]) == 0 and majorities_met([5, 3, 9, 1]) == 1
  expect Rule { ..motion_by(:more_than_half), abstention: none }.outcome(totals_of([2, 1, 1]))
    == :not_carried
}

test "an election goes to the most votes, and never to the abstention" {
  rule = Rule { contest: :election, abstention: abstain }
  expect rule.outcome(totals_of([3, 4, 9, 3])) == :won(against)
  expect rule.outcome(totals_of([4, 3, 4, 4])) == :tied([in_favor, ChoiceId(3)])
  expect rule.outcome(totals_of([0, 0, 9])) == :no_winner
  expect Rule { contest: :election, abstention: against }.outcome(totals_of([0, 5])) == :no_winner
  expect Rule { contest: :election }.outcome(totals_of([3, 4, 9])) == :won(abstain)
}

test "a motion is offered if there's a choice called For, and otherwise an election" {
  expect usual_rule(Question("Q")) == motion_by(:more_than_half)
  expect usual_rule(Question("Q", choices: ["Against", "FOR"]))
    == Rule { contest: :motion(Motion { choice: ChoiceId(1), needs: :more_than_half }) }
  expect usual_rule(Question("Q", choices: ["Ford", "Bo", "abstain"]))
    == Rule { contest: :election, abstention: abstain }
}
