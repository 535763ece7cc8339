// Every vote that's left unused on the current question, by name and with its reason.
import icons { Icon }
import ../rules/explain { names }
import ../rules/vote { Fate }
import ../state
import ./dates { when_signed }
import ./links { MemberLink }

pub view Unused() {
  live ineligible = state.counted.members.keys().filter(id => not state.counted.is_eligible(id))

  if state.votes.any((_, vote) => vote.fate.is_unused()) {
    <div class="toolbar">
      <p>
        if state.poll is none {
          "Click a name to see what would make that vote count."
        } else {
          "Click a name to follow that vote."
        }
      </p>
      <button on.click={Window.print()}><Icon name={icons.printer}/>"Print the report"</button>
    </div>
    <div class="unused">
      for fate in Fate.all {
        if fate.is_unused() { <Reason fate={fate}/> }
      }
    </div>
  } else {
    <p class="empty">"No vote is left unused on this question."</p>
  }
  if state.poll is some(poll) and not poll.latecomers.is_empty() {
    <p class="footnote">
      "Came late, and voting in person: {names(state.counted, poll.came_late())}."
    </p>
  }
  if not @ineligible.is_empty() {
    <p class="footnote">
      "Not eligible, and so without a vote: {names(state.counted, @ineligible)}."
    </p>
  }
}

view Reason(fate: Fate) {
  live votes = state.votes.values().filter(vote => vote.fate == fate)

  if @votes.is_empty() { return }
  <section>
    <h3 class="eyebrow">"{fate.label} · {@votes.size}"</h3>
    <dl>
      for vote in @votes key vote.owner {
        <div>
          <dt>
            <MemberLink id={vote.owner} roll={:this_question}/>
            if state.counted.form(vote.owner) is some(form) {
              " "<small>"Signed {when_signed(form.signed)}"</small>
            }
          </dt>
          <dd>{state.explanation(vote)}</dd>
        </div>
      }
    </dl>
  </section>
}
