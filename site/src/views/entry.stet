// Entering one card's return, which is only recorded if the card is still as it was seen.
import widgets/toasts
import ../rules/cards { bound_to }
import ../rules/meeting { ChoiceId, Meeting, MemberId }
import ../rules/opening { Opening }
import ../rules/poll { Given, Poll, PollProblem, Step, free_votes }
import ../rules/vote { Vote }
import ../state
import ../state/edits
import ../state/saving
import ./chips { ChoiceChip }
import ./guards { closed_elsewhere }
import ./unsaved { DraftDialog }

// `given` is none while the card is out.
pub data Seen { opening: Frozen<Opening>, holder: MemberId, card: List<Vote>, given: Given? }

pub fn seen_in(poll: Poll, holder: MemberId) -> Seen {
  Seen { opening: poll.opening, holder, card: poll.card(holder), given: poll.returns.get(holder) }
}

var entering: Seen? = none

pub fn start_entry(seen: Seen) { @entering = seen }

// Says why this card can't be recorded any more.
fn overtaken(meeting: Meeting, seen: Seen) -> Text? {
  what = closed_elsewhere(meeting, seen.opening) else {
    poll = meeting.polls[seen.opening.question]
    if poll.card(seen.holder) == seen.card and poll.returns.get(seen.holder) == seen.given {
      return none
    }

    "changed this card"
  }

  "Another tab has {what}, so what you entered for {seen.opening.meeting.name(seen.holder)} isn’t recorded."
}

// With nothing given, this takes the return back.
pub fn record_return(seen: Seen, given: Given?) {
  if overtaken(saving.latest(), seen) is some(message) { return toasts.show(message, kind: :error) }
  step: Step = if given is some(entered) {
    :enter(seen.holder, entered)
  } else {
    :take_back(seen.holder)
  }

  edits.advance_poll(seen.opening.question, step)
}

// This stays open if it's overtaken, so that someone who was in the other tab still sees why.
pub view ReturnDialog() {
  if @entering is some(seen) { <ReturnForm seen={seen} on.close={@entering = none}/> }
}

view ReturnForm(seen: Seen, on.close) {
  live asked = seen.opening.asked()
  var typed = as_typed(seen)
  var problem: Text? = none

  fn save() {
    record_return(seen, read_counts(@typed, free_votes(seen.card))) catch refusal {
      @problem = refusal.message()
      return
    }

    on.close()
  }

  <DraftDialog
    heading="{seen.opening.meeting.name(seen.holder)}’s card"
    is_typed={@typed != as_typed(seen)}
    on.close={on.close()}
  >
    <form class="return-form" on.submit={save()} on.input={@problem = none}>
      <p>
        "It has {free_votes(seen.card).with_noun("free vote", "free votes")}. Any that you don’t give to a choice are blank."
      </p>
      for place, choice in @typed.keys() key choice {
        bound = bound_to(seen.card, choice)
        <label>
          <span>
            <ChoiceChip question={@asked} choice={choice}/>
            if bound > 0 { " "<small>"besides {bound} instructed"</small> }
          </span>
          <input
            aria-label="Free votes for {@asked.choices[choice]}"
            inputmode="numeric"
            placeholder="0"
            autofocus={place == 0}
            value={edit @typed[choice]}
          />
        </label>
      }
      if overtaken(state.meeting, seen) is some(message) {
        <p class="alert danger" role="alert">{message}</p>
      } else if @problem is some(message) {
        <p class="alert danger" role="alert">{message}</p>
      }
      <footer>
        <button type="button" on.click={on.close()}>"Cancel"</button>
        <button class="primary">"Record the return"</button>
      </footer>
    </form>
  </DraftDialog>
}

fn as_typed(seen: Seen) -> Map<ChoiceId, Text> {
  Map.of(seen.opening.asked().choices.keys(), choice => {
    (choice, seen.given?.get(choice).map(count => "{count}") else "")
  })
}

fn read_counts(typed: Map<ChoiceId, Text>, free: Int) -> Given {
  var given = Given()
  for choice, text in typed {
    digits = text.trim()
    if digits.is_empty() { continue }
    if not digits.bytes.all(digit => digit.is_digit()) { fail PollProblem.not_whole }
    count = digits.to_int() else fail PollProblem.too_many(free)
    if count > 0 { given[choice] = count }
  }

  given
}
