// The voting cards for the current question, to print and hand out.
import icons { Icon }
import ../rules/cards { bound_to, turned_away_by }
import ../rules/explain { names }
import ../rules/meeting { MemberId }
import ../rules/vote { Vote }
import ../state
import ./chips { ChoiceChip, VoterLink, choices_and_free }

pub view Cards() {
  if state.cards.is_empty() {
    <p class="empty">
      "Nobody in the room has a vote to cast. Tick who is present in the outline."
    </p>
    return
  }

  <div class="toolbar">
    <p>
      "One for each person in the room with a vote to cast. "
      "A vote marked “{state.asked.unbound_label()}” is theirs to decide."
    </p>
    <button on.click={Window.print()}><Icon name={icons.printer}/>"Print the cards"</button>
  </div>
  <div class="voting-cards">
    for holder in state.counted.members.keys() {
      card = state.cards.get(holder) else continue
      <Card holder={holder} votes={card}/>
    }
  </div>
}

view Card(holder: MemberId, votes: [Vote]) {
  live turned_away = turned_away_by(state.votes, holder)
  live number = state.poll?.opening.number else state.meeting.number_of(state.question)

  <article class="voting-card">
    <header>
      <div>
        <small>"{state.counted.title} · Question {@number}"</small>
        <h3><VoterLink id={holder}/></h3>
        <p>{state.asked.title}</p>
      </div>
      <p class="total">
        <b>"{votes.size}"</b>if votes.size == 1 { " vote" } else { " votes" }
      </p>
    </header>
    <ul>
      for vote in votes.sorted_by(vote => vote.owner != holder) key vote.owner {
        <CardLine vote={vote}/>
      }
    </ul>
    if not @turned_away.is_empty() {
      <p class="notice">
        "Over the limit, and not to be cast: {names(state.counted, @turned_away)}"
      </p>
    }
    if not state.turnout.is_quorate() { <p class="notice">"This question has no quorum."</p> }
    <footer>
      for i, choice in choices_and_free(state.asked) key i {
        bound = bound_to(votes, choice)
        if bound > 0 {
          <span><b>"{bound}"</b>" "<ChoiceChip question={state.asked} choice={choice}/></span>
        }
      }
    </footer>
  </article>
}

view CardLine(vote: Vote) {
  <li>
    <span>
      if vote.fate == :in_person { "Own vote" } else { <VoterLink id={vote.owner}/> }
      if vote.trail.handoffs() > 1 {
        " "<small>"via {names(state.counted, vote.trail.between())}"</small>
      }
    </span>
    " "
    <ChoiceChip question={state.asked} choice={vote.instruction?.choice}/>
  </li>
}
