// The dialog for adding members, one or a whole roll at a time.
import time
import ../rules/meeting { Signature }
import ../rules/roll { add_roll }
import ../state
import ../state/edits
import ../state/history
import ../state/saving
import ./dates { today }
import ./unsaved { DraftDialog }

const example = "Ada Brook\n  Bill Chen\n    Cora Dale\nDan Ellis"

pub view AddMembers(on.close) {
  var names = ""
  var first_day = today()
  var day: time.Date? = @first_day
  var are_present = false
  var problem: Text? = none

  fn add() {
    signed = Signature { day: @day else return }
    (typed, marks_present) = (copy @names, @are_present)
    before = saving.latest().members.size
    edits.change(it => {
      for id in add_roll(edit it, typed, signed) {
        if marks_present and it.form(id) is none { it.set_present(id, it.questions.keys(), true) }
      }
    }) catch refusal {
      @problem = refusal.message()
      return
    }

    added = state.meeting.members.size - before
    if added == 0 {
      @problem = "There are no names in that list."
      return
    }

    history.offer_undo("Added {added.with_noun("member", "members")}.")
    on.close()
  }

  <DraftDialog
    heading="Add members"
    is_typed={not @names.is_blank() or @day != @first_day}
    on.close={on.close()}
  >
    <form on.submit={add()}>
      <label>
        "Names, one to a line"
        <textarea
          autofocus
          rows="7"
          placeholder={example}
          value={edit @names}
          on.input={@problem = none}
        ></textarea>
        <small>
          "Put spaces before a name to nest it under the holder above, who may be on the roll already."
        </small>
      </label>
      <label>
        "The nested members signed on"
        <input type="date" required min="1000-01-01" value={edit @day}/>
      </label>
      <label>
        <input type="checkbox" checked={edit @are_present}/>
        "New members who aren’t nested are in the room"
      </label>
      if @problem is some(message) { <p class="alert danger" role="alert">{message}</p> }
      <footer>
        <button type="button" on.click={on.close()}>"Cancel"</button>
        <button class="primary" disabled={@names.is_blank()}>"Add to the roll"</button>
      </footer>
    </form>
  </DraftDialog>
}
