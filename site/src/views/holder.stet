// Giving a member a holder. If they have a form already, only the scrutineer knows whether they've
// signed another or it was entered wrongly.
import time
import widgets/dialog
import widgets/toasts
import ../rules/meeting { Form, Meeting, MemberId, Signature }
import ../state
import ../state/edits
import ../state/history
import ../state/saving
import ./chips { ChoiceChip }
import ./dates { today, when_signed }
import ./unsaved { AskBeforeLeaving }

// The member's form is kept as it was when the question was put.
data Proposal { id: MemberId, form: Form, holder: MemberId }

var proposed: Proposal? = none

live is_overtaken = is_overtaken_in(state.meeting)

fn is_overtaken_in(meeting: Meeting) -> Bool {
  @proposed is some(proposal)
    and (meeting.form(proposal.id) != proposal.form or not meeting.members.has(proposal.holder))
}

// An answer could otherwise clear an instruction that was never shown.
task drop_overtaken {
  run while @is_overtaken

  toasts.show("Another tab has changed that form or its holder, so choose the holder again.")
  @proposed = none
}

// Returns whether this entered the member's first form, which needs no question.
pub fn give_holder(id: MemberId, holder: MemberId) -> ignorable Bool {
  if saving.latest().form(id) is some(form) {
    if form.holder != holder { @proposed = Proposal { id, form, holder } }
    return false
  }

  // A first form is dated today, until someone says otherwise.
  signed = Signature { day: today() }
  edits.change(it => it.entrust(id, holder, signed))
  state.meeting.form(id) is not none
}

pub fn report_holder(id: MemberId, holder: MemberId) {
  history.offer_undo("{state.meeting.name(id)}’s form now names {state.meeting.name(holder)}.")
}

pub view HolderQuestion() {
  if @proposed is some(proposal) and not @is_overtaken {
    <NewOrCorrected id={proposal.id} form={proposal.form} holder={proposal.holder}/>
  }
}

view NewOrCorrected(id: MemberId, form: Form, holder: MemberId) {
  var day: time.Date? = today()
  var is_day_typed = false
  var clears_instructions = false

  fn enter_new_form() {
    (signed, clears) = (Signature { day: @day else return }, @clears_instructions)
    if is_overtaken_in(saving.latest()) { return }
    edits.change(it => {
      if clears { it.remove_form(id) }
      it.entrust(id, holder, signed)
    })

    finish()
  }

  fn correct() {
    if is_overtaken_in(saving.latest()) { return }
    edits.change(it => it.correct_holder(id, holder))
    finish()
  }

  fn finish() {
    @proposed = none
    report_holder(id, holder)
  }

  <dialog.AlertDialog
    aria-label="A new form, or a correction?"
    class="editor holder-question"
    on.close={@proposed = none}
  >
    // The focus starts here, so that a second Enter from picking the holder answers nothing.
    <h2 tabindex="-1" autofocus>"A new form, or a correction?"</h2>
    <p>
      "{state.meeting.name(id)}’s holder would change from {state.meeting.name(form.holder)} to {state.meeting.name(holder)}."
    </p>
    <form class="answer" on.submit={enter_new_form()}>
      <p>"A new form replaces the old one, and has no withdrawals."</p>
      <label>
        "The new form was signed on"
        <input
          type="date"
          required
          min="1000-01-01"
          value={edit @day}
          on.input={@is_day_typed = true}
        />
      </label>
      if not form.instructions.is_empty() {
        <p>"The old form’s instructions carry over, unless you clear them."</p>
        <Instructions form={form}/>
        <label>
          <input type="checkbox" checked={edit @clears_instructions}/>"Clear these instructions"
        </label>
      }
      <button>"It’s a new form"</button>
    </form>
    <div class="answer">
      <p>
        "A correction changes only the holder. It stays form no. {form.number}, signed {when_signed(form.signed)}."
      </p>
      <button on.click={correct()}>"It’s a correction"</button>
    </div>
    <footer><button class="ghost" on.click={@proposed = none}>"Cancel"</button></footer>
    if @is_day_typed { <AskBeforeLeaving/> }
  </dialog.AlertDialog>
}

view Instructions(form: Form) {
  <ul>
    for id, question in state.meeting.questions {
      choice = form.instructions.get(id) else continue
      <li>
        <span><b>"{state.meeting.number_of(id)}"</b>" {question.title} "</span>
        <ChoiceChip question={question} choice={choice}/>
      </li>
    }
  </ul>
}
