// The dialog that opens a poll, and asks how its question is decided.
import widgets/dialog
import ../rules/decision { Majority, Motion, Rule, usual_rule }
import ../rules/meeting { ChoiceId, Question, QuestionId }
import ../state/edits
import ../state/saving
import ./results { show_tab }

type Kind = motion | election

// A select holds a choice as its number.
data Draft { kind: Kind, moved: Int, needs: Majority, abstention: Int? }

fn usual_draft(asked: Question) -> Draft {
  rule = usual_rule(asked)
  abstention = rule.abstention.map(choice => Int(choice))
  if rule.contest is :motion(motion) {
    return Draft { kind: :motion, moved: Int(motion.choice), needs: motion.needs, abstention }
  }

  first = asked.choices.keys().first_where(choice => choice != rule.abstention)
    else panic("a question has two choices")
  Draft { kind: :election, moved: Int(first), needs: :more_than_half, abstention }
}

fn Draft.rule(self) -> Rule {
  motion = Motion { choice: ChoiceId(@moved), needs: @needs }
  Rule {
    contest: if @kind == :motion { :motion(motion) } else { :election },
    abstention: @abstention.map(number => ChoiceId(number)),
  }
}

pub view RuleQuestion(question: QuestionId, asked: Question, on.close) {
  var draft = usual_draft(asked)
  var problem: Text? = none

  // The draft starts over if another tab changes the question, since its choices may mean others.
  task follow_saved {
    restart on asked

    @draft = usual_draft(asked)
  }

  fn open() {
    (rule, seen) = (@draft.rule(), copy asked)
    if saving.latest().questions.get(question) != seen {
      @problem = "Another tab has changed this question, so check the rule again."
      return
    }

    edits.open_poll(question, rule) catch refusal {
      @problem = refusal.message()
      return
    }

    show_tab(:returns)
    on.close()
  }

  <dialog.AlertDialog aria-label="How is it decided?" class="editor" on.close={on.close()}>
    <h2>"How is it decided?"</h2>
    <form on.submit={open()} on.input={@problem = none}>
      <p>"Opening the poll fixes the quorum and the cards for “{asked.title}”."</p>
      <label>
        "Decided as"
        <select autofocus value={edit @draft.kind}>
          <option value="motion">"a motion"</option>
          <option value="election">"an election, where most votes wins"</option>
        </select>
      </label>
      if @draft.kind == :motion {
        <label>
          "The motion’s choice"
          <select value={edit @draft.moved}>
            for choice, label in asked.choices { <option value="{Int(choice)}">{label}</option> }
          </select>
        </label>
        <label>
          "Share of the deciding votes that it needs"
          <select value={edit @draft.needs}>
            for needs in Majority.all { <option value={needs.name}>{needs.label}</option> }
          </select>
        </label>
      }
      <label>
        "Abstention"
        <select aria-label="Abstention" value={edit @draft.abstention}>
          <option value="">"No choice is an abstention"</option>
          for choice, label in asked.choices { <option value="{Int(choice)}">{label}</option> }
        </select>
        <small>"Deciding votes are those cast for any other choice."</small>
      </label>
      if @problem is some(message) { <p class="alert danger" role="alert">{message}</p> }
      <footer>
        <button type="button" on.click={on.close()}>"Cancel"</button>
        <button class="primary">"Open with this rule"</button>
      </footer>
    </form>
  </dialog.AlertDialog>
}
