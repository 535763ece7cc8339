// How the current question's poll stands, and the steps that take it from opening to result.
import icons { Icon }
import widgets/toasts
import ../rules/explain { announce, listed, names }
import ../rules/meeting { MemberId, QuestionId }
import ../rules/poll { Poll }
import ../rules/tally { tally_of }
import ../state
import ../state/edits
import ../state/history
import ../state/saving
import ./admission { start_admission }
import ./chips { ChoiceChip }
import ./guards { Confirmation, ask_until_done }
import ./results { show_tab }
import ./rule { RuleQuestion }

pub view PollPanel(question: QuestionId) {
  <section class="poll" aria-label="Poll" tabindex="-1">
    if state.poll is some(poll) {
      <Progress question={question} poll={poll}/>
    } else {
      <Unopened question={question}/>
    }
  </section>
}

view Unopened(question: QuestionId) {
  var is_opening = false
  live turnout = state.turnout

  <header>
    <p class="muted">
      if @turnout.is_quorate() {
        "Opening the poll fixes this question’s cards."
      } else {
        "A poll needs a quorum, and this question has {@turnout.represented()} of the {@turnout.needed} needed."
      }
    </p>
    <button disabled={not @turnout.is_quorate()} on.click={@is_opening = true}>
      <Icon name={icons.vote}/>"Open the poll"
    </button>
  </header>
  if @is_opening {
    <RuleQuestion question={question} asked={state.asked} on.close={@is_opening = false}/>
  }
}

view Progress(question: QuestionId, poll: Poll) {
  live limits = poll.opening.meeting.limits
  live tally = tally_of(poll)
  live out = poll.cards_out()

  <header>
    <h3 role="status">{standing_of(poll)}</h3>
    if poll.is_declared { <button on.click={reopen(question)}>"Reopen"</button> }
    <button class="ghost" on.click={ask_to_cancel(question)}>"Cancel the poll"</button>
    if not poll.is_declared {
      <button on.click={start_admission(poll.opening)}>"Admit a latecomer"</button>
      <button class="primary" on.click={declare_or_ask(question)}>"Declare the result"</button>
    }
  </header>
  <ul class="totals" aria-label="Totals">
    for choice, total in @tally.totals {
      <li><b>"{total}"</b>" "<ChoiceChip question={state.asked} choice={choice}/></li>
    }
    <li><b>"{@tally.blank}"</b>" blank"</li>
    <li><b>"{@tally.unreturned}"</b>" unreturned"</li>
    <li><b>"{@tally.unused}"</b>" unused"</li>
  </ul>
  <p class="poll-rule muted">
    {poll.rule.describe(state.asked)}
    " Its cards were fixed with a chain length of {@limits.handoffs}, and a limit of {@limits.votes_held} on votes held."
    if poll.is_declared { " To admit a latecomer, reopen the poll." }
  </p>
  <p class="cards-out" class.muted={@out.is_empty()}>
    if @out.is_empty() {
      "Every card is in."
    } else {
      "{if poll.is_declared { "Not returned" } else { "Still out" }}: {names(poll.opening.meeting, @out)}"
    }
  </p>
}

pub fn standing_of(poll: Poll) -> Text {
  if poll.is_declared { return announce(poll) }
  out = poll.cards_out().size
  "Poll open · {if out == 0 { "all cards in" } else { out.with_noun("card out", "cards out") }}"
}

action declare_or_ask(question: QuestionId) {
  skip if running

  await ask_until_done(try_declaring(question, []), agreed => try_declaring(question, agreed))
}

// `agreed` has the holders whose cards may be left out, and this asks if any others are out.
fn try_declaring(question: QuestionId, agreed: [MemberId]) -> Confirmation<List<MemberId>>? {
  edits.advance_poll(question, :declare(agreed)) catch refusal {
    if refusal != :cards_out {
      toasts.show(refusal.message(), kind: :error)
      return none
    }
  }

  poll = state.meeting.polls[question]
  if poll.is_declared {
    show_tab(:sheet)
    return none
  }

  out = poll.cards_out()
  Confirmation {
    about: out,
    title: "Declare with {out.size.with_noun("card", "cards")} still out?",
    detail: "A card that isn’t returned casts nothing, not even its instructed votes. Still out: {names(poll.opening.meeting, out)}.",
    accept: "Declare",
    decline: "Go back",
  }
}

fn reopen(question: QuestionId) {
  edits.advance_poll(question, :reopen) catch refusal {
    return toasts.show(refusal.message(), kind: :error)
  }

  show_tab(:returns)
}

// This always asks, so it starts from the poll that's on show.
action ask_to_cancel(question: QuestionId) {
  skip if running

  shown = state.meeting.polls.get(question) else return
  await ask_until_done(about_canceling(shown), agreed => try_canceling(question, agreed))
}

fn try_canceling(question: QuestionId, agreed: Poll) -> Confirmation<Poll>? {
  meeting = saving.latest()
  poll = try meeting.polls.get(question)
  if poll != agreed { return about_canceling(poll) }
  edits.cancel_poll(question)
  history.offer_undo("The poll was canceled.")
  none
}

fn about_canceling(poll: Poll) -> Confirmation<Poll> {
  var lost: List<Text> = [poll.returns.size.with_noun("return", "returns")]
  if not poll.latecomers.is_empty() {
    lost.push("its {poll.latecomers.size.with_noun("admission", "admissions")}")
  }

  if poll.is_declared { lost.push("its result") }
  Confirmation {
    about: poll,
    title: "Cancel the poll on “{poll.opening.asked().title}”?",
    detail: "Its {listed(lost)} would be discarded, and the question would follow the meeting again.",
    accept: "Discard the poll",
    decline: "Keep it",
    is_destructive: true,
  }
}
