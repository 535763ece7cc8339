// A member's attendance, withdrawals and instructions, with a line for each question.
import ../rules/meeting { ChoiceId, MemberId, QuestionId }
import ../state
import ../state/edits

pub view Marks(id: MemberId) {
  live questions = state.meeting.questions.keys()
  live markable = state.meeting.without_polls()
  live has_form = state.meeting.form(id) is not none
    or state.meeting.polls.any((_, poll) => poll.opening.meeting.form(id) is not none)

  <div class="marks" class.with-form={@has_form}>
    <div class="marks-heading" aria-hidden="true">
      <span>"Question"</span>
      <span>"In the room"</span>
      if @has_form {
        <span>"Form withdrawn"</span>
        <span>"Written instruction"</span>
      }
    </div>
    for question in @questions {
      number = state.meeting.number_of(question)
      title = state.meeting.questions[question].title
      <div class.current={question == state.question}>
        <span data-tip={title}><b>"{number}"</b>" {title}"</span>
        <Ticks id={id} questions={[question]} called="question {number}"/>
        if state.meeting.as_of(question).form(id) is not none {
          <InstructionField id={id} question={question}/>
        }
      </div>
    }
    if @questions.size > 1 and not @markable.is_empty() {
      <div>
        <span>
          if @markable == @questions { "All" } else { "All with no poll" }
        </span>
        <Ticks id={id} questions={@markable} called="all questions"/>
      </div>
    }
  </div>
}

// These are for one question, or for some that have no poll.
view Ticks(id: MemberId, questions: List<QuestionId>, called: Str) {
  marked = state.meeting.as_of(questions[0])
  is_fixed = state.meeting.polls.has(questions[0])

  <input
    type="checkbox"
    aria-label="In the room for {called}"
    checked={questions.all(question => marked.is_present(id, question))}
    disabled={is_fixed}
    on.change={edits.change(it => it.set_present(id, questions, checked))}
  />
  if marked.form(id) is not none {
    <input
      type="checkbox"
      aria-label="Form withdrawn for {called}"
      checked={questions.all(question => marked.is_withdrawn(id, question))}
      disabled={is_fixed}
      on.change={edits.change(it => it.set_withdrawn(id, questions, checked))}
    />
  }
}

view InstructionField(id: MemberId, question: QuestionId) {
  live asked = state.meeting.questions[question]
  live written = state.meeting.as_of(question).instruction(id, question).map(choice => Int(choice))

  fn instruct(choice: Int?) {
    edits.change(it => it.instruct(id, question, choice.map(number => ChoiceId(number))))
  }

  <select
    aria-label="Instruction for question {state.meeting.number_of(question)}"
    value={@written}
    disabled={state.meeting.polls.has(question)}
    on.change={instruct(value)}
  >
    <option value="">{@asked.unbound_label(usual: "None")}</option>
    for choice, label in @asked.choices {
      <option value="{Int(choice)}">{label}</option>
    }
  </select>
}
