// A page for scrutineers, which follows each proxy vote to whoever casts it.
import widgets/dialog
import widgets/shortcuts
import widgets/tabs
import widgets/toasts
import widgets/tooltips
import ./rules/meeting { Meeting }
import ./state
import ./state/edits
import ./state/history
import ./state/saving
import ./views/admission { AdmissionDialog }
import ./views/agenda { Agenda }
import ./views/conflict { ConflictQuestion }
import ./views/entry { ReturnDialog }
import ./views/holder { HolderQuestion }
import ./views/inspector { Inspector }
import ./views/limits { LimitsForm }
import ./views/masthead { Masthead }
import ./views/poll { PollPanel }
import ./views/results { Results }
import ./views/rule { RuleQuestion }
import ./views/summary { Summary }
import ./views/unsaved { AskBeforeLeaving }
import ./views/warnings { Warnings }
import ./views/journey
import ./views/files

// A form keeps its place under another holder only by way of the question.
claim never uses Meeting.correct_holder except [HolderQuestion]

// Nor does a member go, with the forms that name them, but by way of the action that asks.
claim never uses Meeting.remove_member except [inspector.remove_or_ask]

// `edits.change` is proved to keep the limits and the polls. These are the only other ways to save
// a meeting, and each belongs to its own controls.
claim never uses saving.save except [
  edits.change,
  edits.set_limit,
  edits.take_remedy,
  edits.replace_meeting,
  edits.open_poll,
  edits.advance_poll,
  edits.cancel_poll,
  history.undo_change,
  history.redo_change,
]

claim never uses edits.set_limit except [LimitsForm]
claim never uses edits.take_remedy except [journey.RemedyButton]
claim never uses edits.replace_meeting except [files.FileButtons]
claim never uses edits.open_poll except [RuleQuestion]
claim never uses edits.cancel_poll except [poll.ask_to_cancel]

// `saving.save` holds back while there's a conflict. Only the answers to its question go around
// that.
claim never uses saving.overwrite except [
  saving.save,
  saving.keep_this_copy,
  saving.keep_other_copy,
]

claim never uses saving.keep_this_copy except [ConflictQuestion]
claim never uses saving.keep_other_copy except [ConflictQuestion]

type Command = undo | redo

const commands: List<shortcuts.Command<Command>> = [
  shortcuts.Command { id: Command.undo, label: "Undo", keys: "mod+z" },
  shortcuts.Command { id: Command.redo, label: "Redo", keys: "mod+shift+z" },
]

view Page() {
  var listener = shortcuts.Listener()

  fn press(key: KeyEvent) {
    command = @listener.press(key, commands) else return
    match command {
      :undo => history.undo_change()
      :redo => history.redo_change()
    }
  }

  <div class="desk" on.keydown={press(event)}>
    <Masthead/>
    <aside class="setup" aria-label="Questions and rules">
      <Agenda/>
      <LimitsForm/>
    </aside>
    <main>
      <Warnings/>
      <tabs.Panel id="questions">
        <Summary key={state.question}/>
        <PollPanel key={state.question} question={state.question}/>
        <Results/>
      </tabs.Panel>
    </main>
    <Inspector/>
    <HolderQuestion/>
    <ReturnDialog/>
    <AdmissionDialog/>
    if saving.has_conflict { <ConflictQuestion/> }
    if saving.is_unsaved { <AskBeforeLeaving/> }
    <dialog.ConfirmDialog/>
    <toasts.ToastList/>
    <tooltips.Tooltips/>
  </div>
}
