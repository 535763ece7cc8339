// The tabs for the different ways of looking at a question.
import widgets/tabs
import ../state
import ./cards { Cards }
import ./map { VoteMap }
import ./outline { Outline }
import ./register { Register }
import ./returns { Returns }
import ./sheet { ResultSheet }
import ./unused { Unused }

pub table Result | label: Str {
  outline        | "Outline"
  map            | "Map"
  cards          | "Voting cards"
  unused         | "Unused votes"
  returns        | "Returns"
  sheet          | "Result sheet"
  register       | "All questions"
}

var chosen = Result.outline

live offered = Result.all.filter(tab => is_offered(tab))

live shown = if @offered.has(@chosen) {
  @chosen
} else if @chosen == :sheet and state.poll is not none {
  Result.returns
} else {
  Result.outline
}

fn is_offered(tab: Result) -> Bool {
  match tab {
    :returns => state.poll is not none
    :sheet => state.poll is some(poll) and poll.is_declared
    else => true
  }
}

pub fn show_tab(tab: Result) { @chosen = tab }

pub view Results() {
  <div class="results">
    <tabs.Tabs
      id="results"
      aria-label="Results"
      items={@offered}
      selected={@shown}
      on.select={@chosen = value}
    >
      view label(tab) {
        {tab.label}
        if badge(tab) is some(number) { " "<span class="badge">"{number}"</span> }
      }
    </tabs.Tabs>
    <tabs.Panel id="results">
      match @shown {
        :outline => <Outline/>
        :map => <VoteMap/>
        :cards => <Cards key={state.question}/>
        :unused => <Unused/>
        :returns => if state.poll is some(poll) { <Returns key={state.question} poll={poll}/> }
        :sheet => if state.poll is some(poll) { <ResultSheet poll={poll}/> }
        :register => <Register/>
      }
    </tabs.Panel>
  </div>
}

fn badge(tab: Result) -> Int? {
  match tab {
    :cards => state.cards.size
    :unused => state.votes.count((_, vote) => vote.fate.is_unused())
    else => none
  }
}
