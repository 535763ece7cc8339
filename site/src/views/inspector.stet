// The panel for the selected member. It's beside the page, or on a narrow screen over it.
import icons { Icon }
import widgets/dialog
import ../rules/meeting { MemberId }
import ../state
import ./journey { Journey }

// This matches the width at which frame.css drops the third column.
const narrow_screen = "(width < 60rem)"

pub view Inspector() {
  var is_narrow = Window.matches_media(narrow_screen)

  task follow_width {
    loop {
      await Window.wait_for(["resize"])
      @is_narrow = Window.matches_media(narrow_screen)
    }
  }

  if not @is_narrow {
    <aside class="inspector" aria-label="Member">
      if state.selected is some(id) { <MemberPanel key={id} id={id}/> } else { <Guide/> }
    </aside>
  } else if state.selected is some(id) {
    <dialog.Sheet
      side={:bottom}
      class="member-sheet"
      aria-label="Member"
      on.close={state.select(none)}
    >
      <MemberPanel key={id} id={id}/>
    </dialog.Sheet>
  }
}

view MemberPanel(id: MemberId) {
  vote = state.votes.get(id) else return

  <div class="member-panel">
    <header>
      <h2>{state.meeting.name(id)}</h2>
      <button class="ghost icon" aria-label="Close" on.click={state.select(none)}>
        <Icon name={icons.x}/>
      </button>
    </header>
    <Journey vote={vote}/>
  </div>
}

view Guide() {
  live example =
    state.votes.values().filter(vote => vote.fate.is_unused()).max_by(vote => vote.trail.handoffs())

  <div class="guide">
    <h2>"Who casts whose vote?"</h2>
    <p>
      "A member who can’t come signs a form that passes their vote to a holder, who may pass it on again. "
      "This page follows every vote to the end, one question at a time."
    </p>
    <ul>
      <li>
        <Icon name={icons.square_check}/>
        <span><b>"Tick"</b>" who is in the room. Voting in person overrides a proxy."</span>
      </li>
      <li>
        <Icon name={icons.corner_down_right}/>
        <span><b>"Drag"</b>" a member onto their holder to enter a form."</span>
      </li>
      <li>
        <Icon name={icons.route}/>
        <span>
          <b>"Click"</b>" a name to follow that vote, and to mark instructions and withdrawals."
        </span>
      </li>
    </ul>
    if @example is some(vote) {
      <button class="primary" on.click={state.select(vote.owner)}>
        "Why is {state.meeting.name(vote.owner)}’s vote unused?"
      </button>
    }
  </div>
}
