// What's wrong with the meeting that was saved or opened.
import browser
import widgets/dialog
import ../state
import ./chips { MemberLink }

pub view Warnings() {
  if state.unread is some(text) {
    <div class="alert warning toolbar" role="alert">
      <p>
        "A meeting that was saved in this browser can’t be read"
        if state.is_unreadable { ", so this is the sample." } else { "." }
      </p>
      <button on.click={Files.download(File([text], "proxy-votes-unreadable.json"))}>
        "Download it"
      </button>
      <button on.click={discard_unread()}>"Discard it"</button>
    </div>
  }
  if state.meeting.namesakes() is some((first, second)) {
    <p class="alert warning" role="alert">
      <span>
        <MemberLink id={first}/>" and "<MemberLink id={second}/>
        " are both on the roll. If they’re one person, remove one, and otherwise rename one."
      </span>
    </p>
  }
}

action discard_unread() {
  skip if running

  title = "Discard the meeting that can’t be read?"
  detail = "This can’t be undone."
  if await dialog.confirm(title, detail: detail, accept: "Discard", is_destructive: true) {
    state.discard_unread()
  }
}
