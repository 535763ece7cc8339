// The bar along the top, with the meeting's title and what can be done to the meeting as a whole.
import icons { Icon }
import unicode
import ../state
import ../state/edits
import ../state/history
import ./files { FileButtons }

pub view Masthead() {
  fn retitle(typed: Str) {
    title = unicode.trim(typed)
    if not title.is_empty() { edits.change(it => it.title = Text(title)) }
  }

  <header class="masthead">
    <h1><Icon name={icons.waypoints}/>"Following the Proxy Votes"</h1>
    <input
      class="society"
      aria-label="Society’s name"
      value={state.meeting.title}
      on.change={retitle(value)}
    />
    <div class="commands">
      <FileButtons/>
      <button
        class="ghost icon"
        aria-label="Undo last change"
        data-tip="Undo"
        disabled={not history.can_undo}
        on.click={history.undo_change()}
      >
        <Icon name={icons.undo_2}/>
      </button>
      <button
        class="ghost icon"
        aria-label="Redo"
        data-tip="Redo"
        disabled={not history.can_redo}
        on.click={history.redo_change()}
      >
        <Icon name={icons.redo_2}/>
      </button>
    </div>
    <p class="tagline">
      "Nest each member under the holder of their vote, tick who is in the room, and tap a name to follow it."
    </p>
  </header>
}
