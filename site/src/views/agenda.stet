// The list of questions, with how each one stands.
import widgets/tabs
import ../rules/meeting { QuestionId }
import ../rules/turnout { turnout_of }
import ../state

pub view Agenda() {
  <section class="agenda">
    <h2 class="eyebrow">"Ballot questions"</h2>
    <tabs.Tabs
      id="questions"
      aria-label="Ballot questions"
      is_vertical
      items={state.meeting.questions.keys()}
      selected={state.question}
      on.select={state.show_question(value)}
    >
      view label(id) { <AgendaItem id={id}/> }
    </tabs.Tabs>
  </section>
}

view AgendaItem(id: QuestionId) {
  turnout = turnout_of(state.counts[id], state.meeting.limits.quorum)

  <span class="agenda-number">"{state.meeting.number_of(id)}"</span>
  <span class="agenda-title">{state.meeting.questions[id].title}</span>
  <small class="agenda-standing" class.short={not turnout.is_quorate()}>
    if turnout.is_quorate() { "Quorum met" } else { "No quorum" }
    " · {turnout.represented()} of {turnout.eligible()}"
  </small>
}
