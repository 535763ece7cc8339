import router
import widgets/dialog

// While this is drawn, the browser asks before the page is reloaded or closed.
pub view AskBeforeLeaving() {
  task hold { await router.ask_before_leaving("Leave without saving?") }
}

// A dialog to type in. A click outside does nothing, and once something is typed, Escape and
// leaving the page both ask first.
pub view DraftDialog(heading: Str, is_typed: Bool, on.close, children: view()) {
  action escape() {
    skip if running

    title = "Discard what you’ve typed?"
    may_close = not is_typed
      or await dialog.confirm(title, accept: "Discard", decline: "Go back", is_destructive: true)
    if may_close { await on.close() }
  }

  <dialog.AlertDialog aria-label={heading} class="editor" on.close={escape()}>
    <h2>{heading}</h2>
    children()
    if is_typed { <AskBeforeLeaving/> }
  </dialog.AlertDialog>
}
