// One vote's journey on the current question: each hand that it passes through, and how it ends.
import ../rules/explain { names }
import ../rules/meeting { MemberId, QuestionId }
import ../rules/remedies { Offer, Remedy, offers_for }
import ../rules/vote { Vote }
import ../state
import ../state/edits
import ../state/history
import ./chips { ChoiceChip, tone_of }
import ./dates { when_signed }
import ./wording { fate_label }

pub view Journey(vote: Vote) {
  live offers = offers_for(state.meeting, state.question, state.votes, vote)

  <section class="journey tone-{tone_of(vote.fate).name}">
    <h3 class="eyebrow">
      "This vote on question {state.meeting.number_of(state.question)}"
      if state.poll is not none { ", now fixed" }
    </h3>
    <p class="ending">
      <strong>"{fate_label(state.question, vote)}."</strong>
      " {state.explanation(vote)}"
    </p>
    if vote.fate != :not_eligible {
      <ol>
        for step, id in vote.trail.path key step {
          <Stop id={id} step={step} is_last={step == vote.trail.handoffs()}/>
        }
      </ol>
    }
    if not @offers.is_empty() {
      <div class="remedies" role="group" aria-label="It would count if">
        <small>"Click to try one. It would count if…"</small>
        for i, offer in @offers key i { <RemedyButton offer={offer}/> }
      </div>
    }
  </section>
}

view Stop(id: MemberId, step: Int, is_last: Bool) {
  member = state.counted.members.get(id) else return
  is_present = member.present_for.has(state.question)
  is_past_limit = step >= state.counted.limits.handoffs

  <li class.present={is_present} class.past-limit={is_past_limit}>
    if step == 0 {
      <b>{member.name}</b>
    } else {
      <button class="link" on.click={state.select(id)}>{member.name}</button>
    }
    " "
    <small>
      if is_present {
        "in the room"
      } else if state.is_late(id, state.question) {
        "came late"
      } else {
        "absent"
      }
    </small>
    if not is_last and member.form is some(form) {
      " "
      <p class="handoff">
        "Form no. {form.number}, signed {when_signed(form.signed)}"
        if form.instructions.get(state.question) is some(choice) {
          " "<ChoiceChip question={state.asked} choice={choice}/>
        }
        if is_past_limit { " "<em>"Past the chain limit"</em> }
      </p>
    }
  </li>
}

view RemedyButton(offer: Offer) {
  fn use_remedy() {
    report = describe(offer.remedy).1
    edits.take_remedy(state.question, offer.remedy)
    if state.poll is none { history.offer_undo(report) }
  }

  <button class="remedy" on.click={use_remedy()}>
    {describe(offer.remedy).0}
    for question, ids in offer.displaced {
      " "<small>"That would push out {names(state.meeting, ids)}{elsewhere(question)}."</small>
    }
  </button>
}

fn elsewhere(question: QuestionId) -> Text {
  if question == state.question { "" } else { " on question {state.meeting.number_of(question)}" }
}

// Returns the words that offer a remedy, and those that report it.
fn describe(remedy: Remedy) -> (Text, Text) {
  match remedy {
    :attend(id) => {
      name = state.meeting.name(id)
      ("{name} came in person", "{name} is in the room for this question.")
    }
    :restore_form(id) => {
      name = state.meeting.name(id)
      ("{name}’s form were restored", "{name}’s form is restored for this question.")
    }
    :allow_handoffs(limit) => ("the chain length were {limit}", "The chain length is now {limit}.")
    :allow_holding(limit) =>
      ("the limit on votes held were {limit}", "The limit on votes held is now {limit}.")
  }
}
