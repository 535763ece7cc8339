// Guards against a second tab, which may change the meeting while this one is asking or is frozen.
//
// An edit is always made to the latest meeting, so a handler that only edits needs no guard. One
// that goes by the meeting in choosing whether to edit, or what to ask, reads `saving.latest()`,
// since `state.meeting` is only what this tab has shown.
import widgets/dialog
import ../rules/meeting { Meeting }
import ../rules/opening { Opening }

// A yes agrees to `about`, as it was when the question was put.
pub data Confirmation<T> {
  about: T,
  title: Text,
  detail: Text,
  accept: Text,
  decline: Text? = none,
  is_destructive: Bool = false,
}

// Asks `first`, if there's anything to ask, and gives what was agreed to `attempt`. That returns
// another question if the meeting has changed meanwhile, so that the yes no longer covers it.
pub fn ask_until_done<T: Copy + Owned>(
  first: Confirmation<T>?,
  attempt: fn(T) -> Confirmation<T>?,
) {
  var next = copy first
  while next is some(question) {
    is_agreed = await dialog.confirm(
      question.title,
      detail: question.detail,
      accept: question.accept,
      decline: question.decline,
      is_destructive: question.is_destructive,
    )

    if not is_agreed { return }
    next = attempt(question.about)
  }
}

// Says what another tab has done, if the poll with this opening is no longer open.
pub fn closed_elsewhere(meeting: Meeting, opening: Frozen<Opening>) -> Str? {
  match meeting.polls.get(opening.question) {
    some(poll) if poll.opening == opening => if poll.is_declared {
      "declared the result"
    } else {
      none
    }
    else => "canceled the poll"
  }
}
