// What looks wrong with the meeting, whether it was typed, saved or opened.
import browser
import widgets/dialog
import ../state
import ../state/saving
import ../state/unreadable
import ./dates { today, when_signed }
import ./links { MemberLink }

pub view Warnings() {
  if unreadable.text is some(text) {
    <div class="alert warning toolbar" role="alert">
      <p>
        "A meeting that was saved in this browser can’t be read"
        if saving.is_unreadable { ", so this is the sample." } else { "." }
      </p>
      <button on.click={Files.download(File([text], "proxy-votes-unreadable.json"))}>
        "Download it"
      </button>
      <button on.click={discard_unread()}>"Discard it"</button>
    </div>
  }
  if state.meeting.namesakes() is some((first, second)) {
    <p class="alert warning" role="alert">
      <span>
        <MemberLink id={first} roll={:today}/>" and "<MemberLink id={second} roll={:today}/>
        " are both on the roll. If they’re one person, remove one, and otherwise rename one."
      </span>
    </p>
  }
  <PostdatedForms/>
}

view PostdatedForms() {
  var day = today()
  live postdated = state.meeting.signed_after(@day)

  // A timer stands still while a laptop sleeps, so this looks each minute, and at each change.
  task follow_clock {
    restart on state.meeting

    loop {
      @day = today()
      await sleep(1m - Duration.from_ms(Clock.now().ms() % (1m).ms()))
    }
  }

  if @postdated.is_empty() { return }
  <div class="alert warning postdated" role="alert">
    <p>
      if @postdated.size == 1 { "This member’s form is" } else { "These members’ forms are" }
      " dated after today. Check for a slip, since a later date can cost a vote."
    </p>
    <ul>
      for id in @postdated {
        form = state.meeting.form(id) else continue
        <li><MemberLink id={id} roll={:today}/>" ({when_signed(form.signed)})"</li>
      }
    </ul>
  </div>
}

action discard_unread() {
  skip if running

  title = "Discard the meeting that can’t be read?"
  detail = "This can’t be undone."
  if await dialog.confirm(title, detail: detail, accept: "Discard", is_destructive: true) {
    unreadable.discard()
  }
}
