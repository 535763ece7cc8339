// Starting another meeting, and keeping one in a file.
import browser
import icons { Icon }
import json
import uploads
import widgets/dialog
import widgets/menus
import widgets/toasts
import ../rules/meeting { Meeting, Question, read_meeting }
import ../rules/sample { sample_meeting }
import ../state
import ../state/edits
import ../state/saving

const file_name = "proxy-votes.json"

pub view FileButtons() {
  <menus.Menu class="ghost" aria-label="New">
    view label() {
      <Icon name={icons.file_plus}/><span class="word">"New"</span>
    }
    <menus.MenuItem on.click={start(blank_meeting())}>"Blank meeting"</menus.MenuItem>
    <menus.MenuItem on.click={start(sample_meeting())}>"Sample meeting"</menus.MenuItem>
  </menus.Menu>
  <uploads.FileButton
    class="ghost"
    aria-label="Open a file"
    accept=".json,application/json"
    multiple={false}
    on.files={for file in value { open(file) }}
  >
    <Icon name={icons.folder_open}/><span class="word">"Open"</span>
  </uploads.FileButton>
  <button class="ghost" aria-label="Download a copy" on.click={download_copy()}>
    <Icon name={icons.download}/><span class="word">"Download"</span>
  </button>
}

pub fn download_copy() {
  Files.download(File([json.encode(state.meeting)], file_name))
}

fn blank_meeting() -> Meeting { Meeting("Our society", Question("The first motion")) }

action open(file: File) {
  queue if running

  text = await Files.read_text(file) else ""
  meeting = read_meeting(text) catch error { return refuse(error.public_message()) }
  if meeting.has_numbers_to_spare() {
    start(meeting)
  } else {
    refuse("has a number that’s too large")
  }
}

fn refuse(reason: Str) {
  message = "That file isn’t a meeting from this page ({reason}), so nothing was changed."
  toasts.show(message, kind: :error)
}

// Undo doesn't outlast a reload, so this asks before it replaces someone's own work.
action start(meeting: Meeting) {
  queue if running

  current = saving.latest()
  has_work = current != blank_meeting() and current != sample_meeting()
  if has_work {
    title = "Replace “{current.title}”?"
    detail = "This browser keeps one meeting at a time. To keep this one, download a copy first."
    if not await dialog.confirm(title, detail: detail, accept: "Replace", is_destructive: true) {
      return
    }
  }

  edits.replace_meeting(meeting)
  state.select(none)
  state.show_question(meeting.questions.key_at(0))
}
