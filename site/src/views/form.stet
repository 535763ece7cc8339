// The fields of a member's proxy form: whom it names, and when it was signed.
import icons { Icon }
import time
import ../rules/finding { todays_candidates }
import ../rules/meeting { MemberId, Signature }
import ../state
import ../state/edits
import ../state/history
import ./holder { give_holder }
import ./picker { MemberPicker }

pub view FormFields(id: MemberId) {
  live candidates = todays_candidates(state.meeting)
  live holder_name =
    state.meeting.form(id).map(form => Text(state.meeting.name(form.holder))) else ""

  <div class="form-fields">
    <span>"Holder"</span>
    <div class="together">
      <MemberPicker
        label="Holder"
        placeholder="Nobody. Type a name"
        candidates={@candidates}
        shown={@holder_name}
        except={id}
        on.pick={give_holder(id, value)}
      />
      if state.meeting.form(id) is not none {
        <button
          class="ghost icon"
          aria-label="Remove form"
          data-tip="Remove this form"
          on.click={remove_form(id)}
        >
          <Icon name={icons.file_x}/>
        </button>
      }
    </div>
    if state.meeting.form(id) is some(form) {
      <span>"Signed"</span>
      <SignatureFields signed={form.signed} on.set={edits.change(it => it.set_signed(id, value))}/>
    }
  </div>
}

pub fn remove_form(id: MemberId) {
  report = "{state.meeting.name(id)}’s form was removed."
  edits.change(it => it.remove_form(id))
  history.offer_undo(report)
}

// A year of under four digits was left half typed.
const first_full_year = 1000

// Such a field has no value, just as if it had been cleared on purpose.
fn is_time_half_typed() -> Bool { not Window.find("#time-signed:invalid", "id").is_empty() }

// A date field reports a change at each digit, so what's typed waits for Enter or for the focus to
// leave. What's picked from the calendar is saved at once.
view SignatureFields(signed: Signature, on.set: Signature) {
  var day: time.Date? = signed.day
  var hour: time.TimeOfDay? = signed.time
  var is_typing = false

  fn show_saved() { (@day, @hour) = (signed.day, signed.time) }

  fn save() {
    @is_typing = false
    if @hour is none and is_time_half_typed() { @hour = signed.time }
    if @day is some(typed) and typed.year >= first_full_year {
      on.set(Signature { day: typed, time: @hour })
    } else {
      show_saved()
    }
  }

  task follow_saved {
    restart on signed

    show_saved()
  }

  <div class="together" on.keydown={if event.key == "Enter" { save() } else { @is_typing = true }}>
    <input
      type="date"
      aria-label="Day signed"
      value={edit @day}
      on.change={if not @is_typing { save() }}
      on.blur={save()}
    />
    <input
      id="time-signed"
      type="time"
      aria-label="Time signed"
      data-tip="A time is only needed to break a tie"
      value={edit @hour}
      on.change={if not @is_typing { save() }}
      on.blur={save()}
    />
  </div>
}
