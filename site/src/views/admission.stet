// Admitting a latecomer, which is only done if the poll is still the one that was seen.
import widgets/dialog
import ../rules/latecomers { proxy_of }
import ../rules/meeting { MemberId }
import ../rules/opening { Opening }
import ../state
import ./entry { closed_elsewhere }
import ./picker { MemberPicker, names_then_and_now }

var admitting: Frozen<Opening>? = none

pub fn start_admission(opening: Frozen<Opening>) { @admitting = opening }

// This stays open if it's overtaken, so that someone who was in the other tab still sees why.
pub view AdmissionDialog() {
  if @admitting is some(opening) {
    <AdmissionForm opening={opening} on.close={@admitting = none}/>
  }
}

view AdmissionForm(opening: Frozen<Opening>, on.close) {
  live names = names_then_and_now(opening.meeting, state.meeting)
  var problem: Text? = none

  fn admit(id: MemberId) {
    name = copy @names[id]
    state.catch_up()
    if closed_elsewhere(opening) is not none { return }
    state.advance_poll(opening.question, :admit(id)) catch refusal {
      @problem = "{name} can’t be admitted. {refusal.message()}"
      return
    }

    state.offer_undo(report_admission(opening.value, id))
    on.close()
  }

  <dialog.Dialog aria-label="Who has come late?" class="editor admission" on.close={on.close()}>
    <h2>"Who has come late?"</h2>
    <p>
      "They get a card for “{opening.asked().title}” with one free vote, their own. "
      "If a holder has that vote, it leaves the holder’s card."
    </p>
    <MemberPicker
      label="Latecomer’s name"
      placeholder="Find a member"
      names={@names}
      on.pick={admit(value)}
    />
    if closed_elsewhere(opening) is some(what) {
      <p class="alert danger" role="alert">"Another tab has {what}, so nobody is admitted."</p>
    } else if @problem is some(message) {
      <p class="alert danger" role="alert">{message}</p>
    }
    <footer><button type="button" on.click={on.close()}>"Cancel"</button></footer>
  </dialog.Dialog>
}

fn report_admission(opening: Opening, id: MemberId) -> Text {
  admitted = "{opening.meeting.name(id)} has a late card."
  holder = opening.meeting.name(proxy_of(opening, id) else return admitted)
  "{admitted} Tell {holder} not to cast that vote."
}
