// The voting cards for the current question, to print and hand out.
import icons { Icon }
import ../rules/cards { bound_to, turned_away_by }
import ../rules/explain { names }
import ../rules/latecomers { proxy_of }
import ../rules/meeting { MemberId }
import ../rules/vote { Vote }
import ../state
import ./chips { ChoiceChip, choices_and_free }
import ./links { MemberLink }

pub view Cards() {
  var singled_out: MemberId? = none
  live latecomers = state.poll?.latecomers.keys() else []

  // A card that stayed by itself would hide the next latecomer's.
  task show_all {
    restart on @latecomers

    @singled_out = none
  }

  // It stays by itself afterward, since some browsers go on before they've read the page.
  action print_alone(holder: MemberId) {
    skip if running

    @singled_out = holder
    await next_draw()
    Window.print()
  }

  if @singled_out is some(holder) and state.cards.get(holder) is some(card) {
    <div class="toolbar">
      <p>"This card prints by itself."</p>
      <button autofocus on.click={@singled_out = none}>"Show all the cards"</button>
    </div>
    <div class="voting-cards alone">
      <Card holder={holder} votes={card} on.print={print_alone(holder)}/>
    </div>
    return
  }

  if state.cards.is_empty() {
    <p class="empty">
      "Nobody in the room has a vote to cast. Tick who is present in the outline."
    </p>
    return
  }

  <div class="toolbar">
    <p>
      "One for each person in the room with a vote to cast. "
      "A vote marked “{state.asked.unbound_label()}” is theirs to decide."
    </p>
    <button on.click={Window.print()}><Icon name={icons.printer}/>"Print the cards"</button>
  </div>
  <div class="voting-cards">
    for holder in printing_order(@latecomers) {
      card = state.cards.get(holder) else continue
      <Card holder={holder} votes={card} on.print={print_alone(holder)}/>
    }
  </div>
}

// The cards that admissions have changed are the ones left to print, so they're first, from the
// newest.
fn printing_order(latecomers: [MemberId]) -> List<MemberId> {
  var order = Set<MemberId>()
  for late in reverse latecomers {
    order.add(late)
    if state.poll is some(poll) and proxy_of(poll.opening.value, late) is some(holder) {
      order.add(holder)
    }
  }

  for id, _ in state.counted.members { order.add(id) }
  order.keys()
}

view Card(holder: MemberId, votes: [Vote], on.print) {
  live is_late = state.is_late(holder, state.question)
  live taken = state.poll?.taken_from(holder) else []
  live turned_away = turned_away_by(state.votes, holder)
  live number = state.poll?.opening.number else state.meeting.number_of(state.question)

  <article class="voting-card">
    <header>
      <div>
        <small>"{state.counted.title} · Question {@number}"</small>
        <h3><MemberLink id={holder} roll={:this_question}/></h3>
        <p>{state.asked.title}</p>
        if @is_late { <span class="late">"Late"</span> }
      </div>
      <p class="total">
        <b>"{votes.size}"</b>if votes.size == 1 { " vote" } else { " votes" }
      </p>
    </header>
    <ul>
      for vote in votes.sorted_by(vote => vote.owner != holder) key vote.owner {
        <CardLine vote={vote}/>
      }
    </ul>
    if not @turned_away.is_empty() {
      <p class="notice">
        "Over the limit, and not to be cast: {names(state.counted, @turned_away)}"
      </p>
    }
    if not @taken.is_empty() {
      <p class="notice">
        "Came late to vote in person, and not to be cast: {names(state.counted, @taken)}"
      </p>
    }
    if not state.turnout.is_quorate() { <p class="notice">"This question has no quorum."</p> }
    <footer>
      for i, choice in choices_and_free(state.asked) key i {
        bound = bound_to(votes, choice)
        if bound > 0 {
          <span><b>"{bound}"</b>" "<ChoiceChip question={state.asked} choice={choice}/></span>
        }
      }
      if @is_late or not @taken.is_empty() {
        <button
          class="small"
          aria-label="Print {state.counted.name(holder)}’s card"
          on.click={on.print()}
        >
          <Icon name={icons.printer}/>"Print this card"
        </button>
      }
    </footer>
  </article>
}

view CardLine(vote: Vote) {
  <li>
    <span>
      if vote.fate == :in_person {
        "Own vote"
      } else {
        <MemberLink id={vote.owner} roll={:this_question}/>
      }
      if vote.trail.handoffs() > 1 {
        " "<small>"via {names(state.counted, vote.trail.between())}"</small>
      }
    </span>
    " "
    <ChoiceChip question={state.asked} choice={vote.instruction?.choice}/>
  </li>
}
