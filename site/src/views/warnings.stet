// What's wrong with the meeting that was saved or opened.
import ../state
import ./chips { MemberLink }

pub view Warnings() {
  if state.is_unreadable {
    <p class="alert warning" role="alert">
      "The meeting that was saved in this browser can’t be read, so this is the sample."
    </p>
  }
  if state.meeting.namesakes() is some((first, second)) {
    <p class="alert warning" role="alert">
      <span>
        <MemberLink id={first}/>" and "<MemberLink id={second}/>
        " are both on the roll. If they’re one person, remove one, and otherwise rename one."
      </span>
    </p>
  }
}
