// The panel for the selected member. It's beside the page, or on a narrow screen over it.
import icons { Icon }
import widgets/dialog
import widgets/toasts
import ../rules/explain { names }
import ../rules/meeting { MemberId, NotAgreed }
import ../state
import ../state/edits
import ../state/history
import ../state/saving
import ./form { FormFields }
import ./guards { Confirmation, ask_until_done }
import ./journey { Journey }
import ./marks { Marks }

// This matches the width at which narrow.css drops the column.
const narrow_screen = "(width < 60rem)"

const other_dialog = "dialog[open]:not(.member-sheet)"

pub view Inspector() {
  var is_narrow = Window.matches_media(narrow_screen)

  task follow_width {
    loop {
      await Window.wait_for(["resize"])
      if Window.matches_media(narrow_screen) == @is_narrow { continue }

      // A sheet that opened now would cover a dialog that's waiting for an answer.
      while not Window.find(other_dialog, "open").is_empty() {
        await Window.wait_for_match(other_dialog)
      }

      await leave_field()
      @is_narrow = Window.matches_media(narrow_screen)
    }
  }

  if not @is_narrow {
    <aside class="inspector" aria-label="Member">
      if state.selected is some(id) { <MemberPanel key={id} id={id}/> } else { <Guide/> }
    </aside>
  } else if state.selected is some(id) {
    <dialog.Sheet
      side={:bottom}
      class="member-sheet"
      aria-label="Member"
      on.close={
        await leave_field()
        state.select(none)
      }
    >
      <MemberPanel key={id} id={id} is_sheet/>
    </dialog.Sheet>
  }
}

// The panel's fields save when they lose the focus, which one that's removed never does.
fn leave_field() {
  if Window.find(".member-panel input:focus", "type").is_empty() { return }
  Window.focus("close-member")
  await next_draw()
}

// In a sheet, the focus starts on Close, since a phone would raise its keyboard for the name.
view MemberPanel(id: MemberId, is_sheet: Bool = false) {
  if not state.meeting.members.has(id) {
    <FormerMember id={id}/>
    return
  }

  member = state.meeting.members[id]

  <div class="member-panel">
    <header>
      <input aria-label="Name" value={member.name} on.change={rename(id, value)}/>
      <button
        class="ghost icon"
        aria-label="Remove member"
        data-tip="Remove this member"
        on.click={remove_or_ask(id)}
      >
        <Icon name={icons.trash_2}/>
      </button>
      <button
        id="close-member"
        class="ghost icon"
        aria-label="Close"
        autofocus={is_sheet}
        on.click={state.select(none)}
      >
        <Icon name={icons.x}/>
      </button>
    </header>
    if state.poll is not none {
      <small class="muted">"Changes here affect only the questions without a poll."</small>
    }
    <label>
      <input
        type="checkbox"
        checked={member.is_eligible}
        on.change={edits.change(it => it.set_eligible(id, checked))}
      />
      "Eligible to vote"
    </label>
    <FormFields id={id}/>
    <Marks id={id}/>
    if state.votes.get(id) is some(vote) {
      <Journey vote={vote}/>
    } else {
      <p class="journey">
        "This member wasn’t on the roll when the poll opened, and has no vote in it."
      </p>
    }
  </div>
}

view FormerMember(id: MemberId) {
  vote = state.votes.get(id) else return

  <div class="member-panel">
    <header>
      <h2>{state.counted.name(id)}</h2>
      <button class="ghost icon" aria-label="Close" on.click={state.select(none)}>
        <Icon name={icons.x}/>
      </button>
    </header>
    <small class="muted">"Removed from the roll since this poll opened."</small>
    <Journey vote={vote}/>
  </div>
}

fn rename(id: MemberId, typed: Str) {
  edits.change(it => it.rename(id, typed)) catch problem {
    toasts.show(problem.message(), kind: :error)
  }
}

action remove_or_ask(id: MemberId) {
  skip if running

  await ask_until_done(try_removing(id, []), agreed => try_removing(id, agreed))
}

// `agreed` has the members whose forms may go too, and this asks if there are any others.
fn try_removing(id: MemberId, agreed: [MemberId]) -> Confirmation<List<MemberId>>? {
  meeting = saving.latest()
  (name, owners) = (try meeting.members.get(id)?.name, meeting.forms_naming(id))
  edits.change(it => it.remove_member(id, agreed: agreed)) catch NotAgreed {} {
    forms = if owners.size == 1 { "form" } else { "forms" }
    return Confirmation {
      about: owners,
      title: "Remove {name}?",
      detail: "The {forms} of {names(meeting, owners)} would go too, with any written instructions.",
      accept: "Remove",
      is_destructive: true,
    }
  }

  also = if owners.is_empty() {
    ""
  } else {
    ", along with {owners.size.with_noun("form", "forms")} naming them"
  }

  if state.selected == id { state.select(none) }
  history.offer_undo("{name} was removed{also}.")
  none
}

view Guide() {
  live example =
    state.votes.values().filter(vote => vote.fate.is_unused()).max_by(vote => vote.trail.handoffs())

  <div class="guide">
    <h2>"Who casts whose vote?"</h2>
    <p>
      "A member who can’t come signs a form that passes their vote to a holder, who may pass it on again. "
      "This page follows every vote to the end, one question at a time."
    </p>
    <ul>
      <li>
        <Icon name={icons.square_check}/>
        <span><b>"Tick"</b>" who is in the room. Voting in person overrides a proxy."</span>
      </li>
      <li>
        <Icon name={icons.corner_down_right}/>
        <span><b>"Drag"</b>" a member onto their holder to enter a form."</span>
      </li>
      <li>
        <Icon name={icons.route}/>
        <span>
          <b>"Click"</b>" a name to follow that vote, and to mark instructions and withdrawals."
        </span>
      </li>
    </ul>
    if @example is some(vote) {
      <button class="primary" on.click={state.select(vote.owner)}>
        "Why is {state.counted.name(vote.owner)}’s vote unused?"
      </button>
    }
  </div>
}
