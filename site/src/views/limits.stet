// The society's limits, which apply to every question.
import icons { Icon }
import ../rules/count { count_votes }
import ../rules/meeting { Headcount, Limit, Percent, Quorum }
import ../rules/turnout { Turnout, turnout_of }
import ../state
import ../state/edits

pub view LimitsForm() {
  live limits = state.meeting.limits

  <section class="limits">
    <h2 class="eyebrow">"The society’s rules"</h2>
    <Stepper
      id="handoffs"
      label="Chain length"
      hint="How many times a vote may change hands"
      limit={@limits.handoffs}
      on.set={edits.set_limit(:handoffs(value))}
    />
    <Stepper
      id="votes-held"
      label="Votes held"
      hint="How many one person may hold for others"
      limit={@limits.votes_held}
      on.set={edits.set_limit(:votes_held(value))}
    />
    <QuorumField quorum={@limits.quorum} on.set={edits.set_limit(:quorum(value))}/>
  </section>
}

view Stepper(id: HtmlName, label: Str, hint: Str, limit: Limit, on.set: Limit) {
  <div class="limit">
    <label for={id}>{label}</label>
    <div class="stepper">
      <button
        class="icon"
        aria-label="{label}: one fewer"
        disabled={limit == 0}
        on.click={on.set(Limit.of(limit - 1) else return)}
      >
        <Icon name={icons.minus}/>
      </button>
      <input id={id} inputmode="numeric" value={limit} on.change={on.set(value)}/>
      <button
        class="icon"
        aria-label="{label}: one more"
        on.click={on.set(limit.checked_add(1) else return)}
      >
        <Icon name={icons.plus}/>
      </button>
    </div>
    <small>{hint}</small>
  </div>
}

table QuorumUnit | label: Str {
  percent        | "%"
  members        | "members"
  more_than_half | "more than half"
  one_third      | "one third"
  two_thirds     | "two thirds"
}

table unit_of(quorum: Quorum) -> QuorumUnit {
  :percent(_)     => :percent
  :members(_)     => :members
  :more_than_half => :more_than_half
  :one_third      => :one_third
  :two_thirds     => :two_thirds
}

// Switching to a number keeps the bar where it was, as nearly as it can.
fn quorum_in(unit: QuorumUnit, turnout: Turnout) -> Quorum {
  match unit {
    :percent => {
      is_everyone = turnout.needed >= turnout.eligible()
      share = if is_everyone { 100 } else { turnout.needed * 100 / turnout.eligible() }
      :percent(Percent.of(share) else 1)
    }
    :members => :members(Headcount.of(turnout.needed) else 1)
    :more_than_half => :more_than_half
    :one_third => :one_third
    :two_thirds => :two_thirds
  }
}

// A poll's own turnout goes by the roll and the quorum of its opening.
fn turnout_now() -> Turnout {
  turnout_of(count_votes(state.meeting, state.question), state.meeting.limits.quorum)
}

view QuorumField(quorum: Quorum, on.set: Quorum) {
  live has_number = quorum is :members(_) | :percent(_)

  <div class="limit">
    <label for={if @has_number { "quorum" } else { "quorum-unit" }}>
      "Quorum"
    </label>
    <div class="quorum-field">
      match quorum {
        :members(least) => <input
          id="quorum"
          inputmode="numeric"
          value={least}
          on.change={on.set(:members(value))}
        />
        :percent(least) => <input
          id="quorum"
          inputmode="numeric"
          value={least}
          on.change={on.set(:percent(value))}
        />
        else => {}
      }
      <select
        id="quorum-unit"
        aria-label="Quorum unit"
        value={unit_of(quorum)}
        on.change={on.set(quorum_in(value, turnout_now()))}
      >
        for unit in QuorumUnit.all { <option value={unit.name}>{unit.label}</option> }
      </select>
    </div>
    <small>"How many of the eligible members must be represented"</small>
  </div>
}
