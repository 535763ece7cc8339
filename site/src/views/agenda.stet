// The list of questions, with how each one stands.
import icons { Icon }
import widgets/tabs
import ../rules/meeting { QuestionId }
import ../state
import ./poll { standing_of }
import ./question_editor { QuestionEditor }
import ./wording { latecomers_label }

pub view Agenda() {
  var is_adding = false

  <section class="agenda">
    <h2 class="eyebrow">"Ballot questions"</h2>
    <tabs.Tabs
      id="questions"
      aria-label="Ballot questions"
      is_vertical
      items={state.meeting.questions.keys()}
      selected={state.question}
      on.select={state.show_question(value)}
    >
      view label(id) { <AgendaItem id={id}/> }
    </tabs.Tabs>
    <button class="ghost" on.click={@is_adding = true}>
      <Icon name={icons.plus}/>"Add a question"
    </button>
    if @is_adding { <QuestionEditor on.close={@is_adding = false}/> }
  </section>
}

view AgendaItem(id: QuestionId) {
  if not state.meeting.questions.has(id) { return }

  (turnout, latecomers) = (state.turnout_on(id), state.latecomer_count(id))

  <span class="agenda-number">"{state.meeting.number_of(id)}"</span>
  <span class="agenda-title">{state.meeting.questions[id].title}</span>
  <small class="agenda-standing" class.short={not turnout.is_quorate()}>
    if turnout.is_quorate() { "Quorum met" } else { "No quorum" }
    " · {turnout.represented()} of {turnout.eligible()}"
    if latecomers > 0 {
      " · "<span class="agenda-late">{latecomers_label(latecomers)}</span>
    }
  </small>
  if state.meeting.polls.get(id) is some(poll) {
    <small class="agenda-poll">{standing_of(poll)}</small>
  }
}
