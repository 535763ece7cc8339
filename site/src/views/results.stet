// The tabs for the different ways of looking at a question.
import widgets/tabs
import ../state
import ./cards { Cards }
import ./map { VoteMap }
import ./outline { Outline }
import ./register { Register }
import ./unused { Unused }

table Result | label: Str {
  outline    | "Outline"
  map        | "Map"
  cards      | "Voting cards"
  unused     | "Unused votes"
  register   | "All questions"
}

pub view Results() {
  var shown = Result.outline

  <div class="results">
    <tabs.Tabs
      id="results"
      aria-label="Results"
      items={Result.all}
      selected={@shown}
      on.select={@shown = value}
    >
      view label(tab) {
        {tab.label}
        if badge(tab) is some(number) { " "<span class="badge">"{number}"</span> }
      }
    </tabs.Tabs>
    <tabs.Panel id="results">
      match @shown {
        :outline => <Outline/>
        :map => <VoteMap/>
        :cards => <Cards/>
        :unused => <Unused/>
        :register => <Register/>
      }
    </tabs.Panel>
  </div>
}

fn badge(tab: Result) -> Int? {
  match tab {
    :cards => state.cards.size
    :unused => state.turnout.unused
    else => none
  }
}
