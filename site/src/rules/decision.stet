// How a question is decided, given the votes that were cast for each choice.
import ./meeting { ChoiceId, Question, look_of }

pub table Majority | label: Str {
  more_than_half   | "more than half"
  two_thirds       | "at least two thirds"
  three_quarters   | "at least three quarters"
}

pub data Motion { choice: ChoiceId, needs: Majority }
pub type Contest = motion(Motion) | election
pub data Rule { contest: Contest, abstention: ChoiceId? = none }

pub type Totals = Map<ChoiceId, Int>
pub type Outcome = carried | not_carried | won(ChoiceId) | tied(List<ChoiceId>) | no_winner

pub fn usual_rule(question: Question) -> Rule {
  abstention = choice_called(question, "Abstain")
  choice = choice_called(question, "For") else return Rule { contest: :election, abstention }
  Rule { contest: :motion(Motion { choice, needs: :more_than_half }), abstention }
}

fn choice_called(question: Question, wording: Str) -> ChoiceId? {
  question.choices.keys().first_where(id => look_of(question.choices[id]) == look_of(wording))
}

pub fn Rule.abstains_for_the_motion(self) -> Bool {
  @contest is :motion(motion) and @abstention == motion.choice
}

pub fn Rule.is_on_ballot(self, question: Question) -> Bool {
  claim result == every choice: ChoiceId {
    is_named = @abstention == choice or (@contest is :motion(motion) and motion.choice == choice)
    if is_named { question.choices.has(choice) }
  }

  (if @abstention is some(choice) { question.choices.has(choice) } else { true })
    and if @contest is :motion(motion) { question.choices.has(motion.choice) } else { true }
}

pub fn Rule.deciding_votes(self, totals: Totals) -> Int {
  cast = totals.values().sum()
  if @abstention is some(choice) { cast - totals[choice] } else { cast }
}

// This weighs the votes for a motion against the other deciding votes, where the code takes a
// share.
spec fn is_carried(in_favor: Int, opposed: Int, needs: Majority) -> Bool {
  in_favor > 0 and match needs {
    :more_than_half => in_favor > opposed
    :two_thirds => in_favor >= 2 * opposed
    :three_quarters => in_favor >= 3 * opposed
  }
}

// The choice has a deciding vote, and no other has more.
spec fn leads(totals: Totals, abstention: ChoiceId?, choice: ChoiceId) -> Bool {
  choice != abstention
    and totals.get(choice) is some(votes)
    and votes > 0
    and every other, theirs in totals { other == abstention or theirs <= votes }
}

pub spec fn is_outcome(rule: Rule, totals: Totals, outcome: Outcome) -> Bool {
  match rule.contest {
    :motion(motion) => {
      abstained = if rule.abstention is some(choice) { totals[choice] } else { 0 }
      opposed = totals.values().sum() - totals[motion.choice] - abstained
      outcome
        == if is_carried(totals[motion.choice], opposed, motion.needs) {
          :carried
        } else {
          :not_carried
        }
    }
    :election => match outcome {
      :won(winner) => every choice: ChoiceId {
        leads(totals, rule.abstention, choice) == (choice == winner)
      }
      :tied(leaders) => leaders.size > 1
        and leaders.all_distinct(choice => choice)
        and every choice: ChoiceId {
          leads(totals, rule.abstention, choice) == leaders.has(choice)
        }
      :no_winner => every choice, votes in totals { choice == rule.abstention or votes == 0 }
      :carried | :not_carried => false
    }
  }
}

pub fn Rule.outcome(self, totals: Totals) -> Outcome {
  require every _, votes in totals { votes >= 0 }
  require if @contest is :motion(motion) {
    totals.has(motion.choice) and @abstention != motion.choice
  }

  claim is_outcome(self, totals, result)

  match @contest {
    :motion(motion) => {
      is_enough = has_share(totals[motion.choice], @deciding_votes(totals), motion.needs)
      if is_enough { :carried } else { :not_carried }
    }
    :election => elect(totals, @abstention)
  }
}

fn has_share(votes: Int, deciding: Int, needs: Majority) -> Bool {
  deciding > 0 and match needs {
    :more_than_half => votes * 2 > deciding
    :two_thirds => votes * 3 >= deciding * 2
    :three_quarters => votes * 4 >= deciding * 3
  }
}

fn elect(totals: Totals, abstention: ChoiceId?) -> Outcome {
  require every _, votes in totals { votes >= 0 }
  claim is_outcome(Rule { contest: :election, abstention }, totals, result)

  voted_for = totals.keys().filter(choice => choice != abstention and totals[choice] > 0)
  most = voted_for.map(choice => totals[choice]).max() else return :no_winner
  leaders = totals.keys().filter(choice => choice != abstention and totals[choice] == most)
  prove every choice: ChoiceId { leads(totals, abstention, choice) == leaders.has(choice) }
  if leaders.size == 1 { :won(leaders[0]) } else { :tied(leaders) }
}

pub fn Rule.describe(self, question: Question) -> Text {
  how = match @contest {
    :motion(motion) => "A motion, in which “{question.choices[motion.choice]}” needs {motion.needs.label} of the deciding votes."
    :election => "An election, in which most votes wins."
  }

  abstention = @abstention else return "{how} No choice is an abstention."
  "{how} “{question.choices[abstention]}” is an abstention, and decides nothing."
}
