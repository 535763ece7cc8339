// A declared poll's result, to print for the minutes. It has no card's free votes.
import icons { Icon }
import ../rules/explain { announce, listed, names }
import ../rules/meeting { MemberId }
import ../rules/poll { Poll }
import ../rules/tally { tally_of }
import ./wording { latecomers_label }

pub view ResultSheet(poll: Poll) {
  live tally = tally_of(poll)
  live out = poll.cards_out()
  (opening, asked, turnout) = (poll.opening, poll.opening.asked(), poll.opening.turnout)

  <div class="toolbar">
    <p>"For the minutes. It doesn’t show how anyone cast a free vote."</p>
    <button on.click={Window.print()}><Icon name={icons.printer}/>"Print the result"</button>
  </div>
  <article class="result-sheet">
    <header>
      <p>"{opening.meeting.title} · Result of the poll on question {opening.number}"</p>
      <h3>{asked.title}</h3>
    </header>
    <p>
      <b>"Quorum."</b>
      " {turnout.represented()} of {turnout.eligible().with_noun("eligible member", "eligible members")} represented, and {turnout.needed} needed."
      if not poll.latecomers.is_empty() {
        " {latecomers_label(poll.latecomers.size)} came after that was counted."
      }
    </p>
    if not poll.latecomers.is_empty() {
      <p><b>"Latecomers."</b>" {names(opening.meeting, poll.came_late())}."</p>
    }
    <p><b>"Rule."</b>" {poll.rule.describe(asked)}"</p>
    <p class="declared">{announce(poll)}</p>
    <dl>
      for choice, total in @tally.totals { <Figure label={asked.choices[choice]} votes={total}/> }
    </dl>
    <dl>
      <Figure label="Blank votes" votes={@tally.blank}/>
      <Figure label="Unreturned votes" votes={@tally.unreturned}/>
      <Figure label="Unused votes" votes={@tally.unused}/>
    </dl>
    if not @out.is_empty() {
      <section>
        <h4>"Votes on cards that weren’t returned"</h4>
        <ul>
          for holder in @out {
            <li>"{opening.meeting.name(holder)}’s card: {votes_on(poll, holder)}"</li>
          }
        </ul>
      </section>
    }
    <footer><span>"Signed, for the scrutineers"</span>" "<span>"Date"</span></footer>
  </article>
}

view Figure(label: Str, votes: Int) {
  <div><dt>{label}</dt>" "<dd>"{votes}"</dd></div>
}

// The holder's own vote is first, as it is on the card.
fn votes_on(poll: Poll, holder: MemberId) -> Text {
  opening = poll.opening
  listed(poll.card(holder).sorted_by(vote => vote.owner != holder).map(vote => {
    name = opening.meeting.name(vote.owner)
    written = vote.instruction else return Text(name)
    "{name} ({opening.asked().choices[written.choice]})"
  }))
}
