// Admitting a latecomer and taking that back, which are only done if the poll is still the one that
// was seen.
import widgets/dialog
import widgets/toasts
import ../rules/finding { candidates_of }
import ../rules/latecomers { proxy_of }
import ../rules/meeting { MemberId }
import ../rules/opening { Opening }
import ../rules/poll { Poll }
import ../state
import ../state/edits
import ../state/history
import ../state/saving
import ./guards { closed_elsewhere }
import ./picker { MemberPicker }

var admitting: Frozen<Opening>? = none

pub fn start_admission(opening: Frozen<Opening>) { @admitting = opening }

// This stays open if it's overtaken, so that someone who was in the other tab still sees why.
pub view AdmissionDialog() {
  if @admitting is some(opening) {
    <AdmissionForm opening={opening} on.close={@admitting = none}/>
  }
}

view AdmissionForm(opening: Frozen<Opening>, on.close) {
  live candidates = candidates_of(opening.meeting, state.meeting)
  var problem: Text? = none

  fn admit(id: MemberId) {
    name = copy @candidates[id].label
    if closed_elsewhere(saving.latest(), opening) is not none { return }
    edits.advance_poll(opening.question, :admit(id)) catch refusal {
      @problem = "{name} can’t be admitted. {refusal.message()}"
      return
    }

    history.offer_undo(report_admission(opening.value, id))
    on.close()
  }

  <dialog.Dialog aria-label="Who has come late?" class="editor admission" on.close={on.close()}>
    <h2>"Who has come late?"</h2>
    <p>
      "They get a card for “{opening.asked().title}” with one free vote, their own. "
      "If a holder has that vote, it leaves the holder’s card."
    </p>
    // This is above the field, since the list of names would cover it.
    if closed_elsewhere(state.meeting, opening) is some(what) {
      <p class="alert danger" role="alert">"Another tab has {what}, so nobody is admitted."</p>
    } else if @problem is some(message) {
      <p class="alert danger" role="alert">{message}</p>
    }
    <MemberPicker
      label="Latecomer’s name"
      placeholder="Find a member"
      candidates={@candidates}
      on.pick={admit(value)}
    />
    <footer><button type="button" on.click={on.close()}>"Cancel"</button></footer>
  </dialog.Dialog>
}

fn report_admission(opening: Opening, id: MemberId) -> Text {
  admitted = "{opening.meeting.name(id)} has a late card."
  holder = opening.meeting.name(proxy_of(opening, id) else return admitted)
  "{admitted} Tell {holder} not to cast that vote."
}

pub fn take_back_admission(opening: Frozen<Opening>, id: MemberId) {
  if closed_elsewhere(saving.latest(), opening) is some(what) {
    return toasts.show("Another tab has {what}, so nothing is taken back.", kind: :error)
  }

  edits.advance_poll(opening.question, :take_back_admission(id)) catch refusal {
    return toasts.show(refusal.message(), kind: :error)
  }

  history.offer_undo(report_taking_back(state.meeting.polls[opening.question], id))
}

fn report_taking_back(poll: Poll, id: MemberId) -> Text {
  taken_back = "{poll.opening.meeting.name(id)}’s admission was taken back."
  holder = proxy_of(poll.opening.value, id) else return taken_back
  "{taken_back} That vote is on {poll.opening.meeting.name(holder)}’s card again."
}
