// The dialog for writing a new question, or for rewording or removing one.
import icons { Icon }
import widgets/dialog
import ../rules/meeting { ChoiceId, Question, QuestionId, QuestionProblem, min_choices }
import ../state
import ../state/edits
import ../state/history
import ../state/saving
import ./unsaved { DraftDialog }

// With no id, it adds a question.
pub view QuestionEditor(id: QuestionId? = none, on.close) {
  live saved = if id is some(known) and state.meeting.questions.get(known) is some(question) {
    copy question
  } else {
    Question("")
  }

  var draft = copy @saved
  var next_choice = first_unused_choice(@saved)
  var problem: Text? = none
  live heading = if id is none { "Add a question" } else { "Edit the question" }

  // The draft starts over if another tab changes the question. Its new choices could otherwise have
  // the same ids as that tab's, and take over their instructions.
  task follow_saved {
    restart on @saved

    @draft = copy @saved
    @next_choice = first_unused_choice(@saved)
  }

  fn add_choice() {
    @draft.choices[ChoiceId(@next_choice)] = ""
    Window.focus("choice-{@next_choice}")
    @next_choice += 1
  }

  fn save(means_the_same: Bool = false) {
    store(id, copy @draft, means_the_same) catch refusal {
      if refusal is :reworded(_) {
        confirm_rewording(refusal.message())
      } else {
        @problem = refusal.message()
      }

      return
    }

    on.close()
  }

  action confirm_rewording(detail: Text) {
    skip if running

    is_same = await dialog.confirm(
      "Does it still mean what they wrote?",
      detail: detail,
      accept: "It means the same",
      decline: "Go back",
      is_destructive: true,
    )

    if is_same { save(means_the_same: true) }
  }

  fn remove(known: QuestionId) {
    if saving.latest().polls.has(known) {
      @problem = QuestionProblem.polled.message()
      return
    }

    on.close()
    edits.change(it => it.remove_question(known))
    history.offer_undo("The question was removed, along with its instructions.")
  }

  <DraftDialog heading={@heading} is_typed={@draft != @saved} on.close={on.close()}>
    <form on.submit={save()} on.input={@problem = none}>
      <label>"Question" <input autofocus value={edit @draft.title}/></label>
      <fieldset class="choices">
        <legend>"Choices that an instruction can name"</legend>
        for place, choice in @draft.choices.keys() key choice {
          is_instructed = id is some(known) and state.meeting.is_instructed(known, choice)
          <div class="together">
            <input
              id="choice-{Int(choice)}"
              aria-label="Choice {place + 1}"
              value={edit @draft.choices[choice]}
            />
            if is_instructed { <small>"On a form"</small> }
            <button
              type="button"
              class="ghost icon"
              aria-label="Remove choice {place + 1}"
              disabled={is_instructed or @draft.choices.size <= min_choices}
              on.click={@draft.choices.retain((other, _) => other != choice)}
            >
              <Icon name={icons.x}/>
            </button>
          </div>
        }
        <button type="button" class="ghost" on.click={add_choice()}>
          <Icon name={icons.plus}/>"Add a choice"
        </button>
      </fieldset>
      if @problem is some(message) { <p class="alert danger" role="alert">{message}</p> }
      <footer>
        if id is some(known) and state.meeting.questions.size > 1 {
          <button type="button" class="ghost danger" on.click={remove(known)}>
            "Remove question"
          </button>
        }
        <button type="button" on.click={on.close()}>"Cancel"</button>
        <button class="primary">"Save"</button>
      </footer>
    </form>
  </DraftDialog>
}

fn first_unused_choice(question: Question) -> Int {
  (question.choices.keys().map(choice => Int(choice)).max() else 0) + 1
}

fn store(id: QuestionId?, question: Question, means_the_same: Bool) {
  if id is some(known) {
    return edits.change(it => it.revise_question(known, question, means_the_same: means_the_same))
  }

  edits.change(it => { _ = it.add_question(question) })
  state.show_question(state.meeting.questions.key_at(state.meeting.questions.size - 1))
}
