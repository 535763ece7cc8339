// The top of a question's page: whether it has a quorum, and how much is settled by instruction.
import icons { Icon }
import ../rules/cards { bound_to }
import ../rules/turnout { Turnout }
import ../state
import ./chips { ChoiceChip, choices_and_free, tone_of }
import ./question_editor { QuestionEditor }
import ./wording { latecomers_label }

// Past this many seats, the gaps between them would take up the whole bar.
const most_spaced_seats = 60

pub view Summary() {
  var is_editing = false
  live turnout = state.turnout
  live latecomers = state.latecomer_count(state.question)

  <section class="summary">
    <header>
      <h2>{state.asked.title}</h2>
      <button
        class="ghost icon"
        aria-label="Edit question"
        data-tip="Edit this question"
        disabled={state.poll is not none}
        on.click={@is_editing = true}
      >
        <Icon name={icons.pencil}/>
      </button>
    </header>
    if @is_editing {
      <QuestionEditor id={state.question} on.close={@is_editing = false}/>
    }
    <p class="verdict" class.short={not @turnout.is_quorate()} role="status">
      if @turnout.is_quorate() {
        <strong><Icon name={icons.circle_check}/>"Quorum met"</strong>
      } else {
        <strong><Icon name={icons.triangle_alert}/>"No quorum"</strong>
      }
      " "
      <span>{standing(@turnout)}</span>
      if @latecomers > 0 {
        " "<span class="late">{latecomers_label(@latecomers)}</span>
      }
    </p>
    <Seats turnout={@turnout}/>
    <div class="figures">
      <ul class="legend" aria-label="Turnout">
        <li class="tone-in_person"><b>"{@turnout.in_person}"</b>" in person"</li>
        <li class="tone-by_proxy"><b>"{@turnout.by_proxy}"</b>" by proxy"</li>
        <li class="tone-unused">
          <b>"{@turnout.unused}"</b>" unused"
          if @latecomers > 0 { " at the opening" }
        </li>
      </ul>
      <ul class="tally" aria-label="Counted votes, by instruction">
        for i, choice in choices_and_free(state.asked) key i {
          <li>
            <b>"{bound_to(state.votes.values(), choice)}"</b>" "
            <ChoiceChip question={state.asked} choice={choice}/>
          </li>
        }
      </ul>
    </div>
  </section>
}

fn standing(turnout: Turnout) -> Text {
  margin = turnout.represented() - turnout.needed
  eligible = turnout.eligible().with_noun("eligible member", "eligible members")
  gap = if margin < 0 {
    "{-margin} short"
  } else if margin == 0 {
    "just enough"
  } else {
    "{margin} to spare"
  }

  "{turnout.represented()} of {eligible} represented, {gap}."
}

// One seat for each eligible member, with a line where the quorum falls. Latecomers keep the seats
// that they had at the opening.
view Seats(turnout: Turnout) {
  live seated = (state.poll?.opening.votes else state.votes).values()
    .filter(vote => vote.fate != :not_eligible)
    .sorted_by(vote => Int(tone_of(vote.fate)))
  live line_at = F64(min(turnout.needed, @seated.size)) * 100.0 / F64(max(@seated.size, 1))

  <div
    class="seats"
    class.crowded={@seated.size > most_spaced_seats}
    role="img"
    aria-label="{turnout.represented()} represented, {turnout.needed} needed"
  >
    for vote in @seated key vote.owner {
      late = if state.is_late(vote.owner, state.question) { ", then came late" } else { "" }
      <span
        class="seat tone-{tone_of(vote.fate).name}"
        data-tip="{state.counted.name(vote.owner)} · {vote.fate.label}{late}"
      ></span>
    }
    <span class="quorum-line" class.early={@line_at < 25.0} style.left="{@line_at}%">
      <span>"{turnout.needed} needed"</span>
    </span>
  </div>
}
