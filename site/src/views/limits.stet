// The society's limits, which apply to every question.
import icons { Icon }
import ../rules/meeting { Headcount, Limit, Percent, Quorum }
import ../state

pub view LimitsForm() {
  live limits = state.meeting.limits

  <section class="limits">
    <h2 class="eyebrow">"The society’s rules"</h2>
    <Stepper
      id="handoffs"
      label="Chain length"
      hint="How many times a vote may change hands"
      limit={@limits.handoffs}
      on.set={state.change(it => it.limits.handoffs = value)}
    />
    <Stepper
      id="votes-held"
      label="Votes held"
      hint="How many one person may hold for others"
      limit={@limits.votes_held}
      on.set={state.change(it => it.limits.votes_held = value)}
    />
    <QuorumField quorum={@limits.quorum} on.set={state.change(it => it.limits.quorum = value)}/>
  </section>
}

view Stepper(id: HtmlName, label: Str, hint: Str, limit: Limit, on.set: Limit) {
  <div class="limit">
    <label for={id}>{label}</label>
    <div class="stepper">
      <button
        class="icon"
        aria-label="{label}: one fewer"
        disabled={limit == 0}
        on.click={on.set(Limit.of(limit - 1) else return)}
      >
        <Icon name={icons.minus}/>
      </button>
      <input id={id} inputmode="numeric" value={limit} on.change={on.set(value)}/>
      <button
        class="icon"
        aria-label="{label}: one more"
        on.click={on.set(limit.checked_add(1) else return)}
      >
        <Icon name={icons.plus}/>
      </button>
    </div>
    <small>{hint}</small>
  </div>
}

view QuorumField(quorum: Quorum, on.set: Quorum) {
  // Switching the unit keeps the bar where it was, as nearly as it can.
  fn switch_unit() {
    turnout = state.turnout
    if quorum is :percent(_) { return on.set(:members(Headcount.of(turnout.needed) else 1)) }
    is_everyone = turnout.needed >= turnout.eligible()
    share = if is_everyone { 100 } else { turnout.needed * 100 / turnout.eligible() }
    on.set(:percent(Percent.of(share) else 1))
  }

  <div class="limit">
    <label for="quorum">"Quorum"</label>
    <div class="quorum-field">
      match quorum {
        :members(least) => <input
          id="quorum"
          inputmode="numeric"
          value={least}
          on.change={on.set(:members(value))}
        />
        :percent(least) => <input
          id="quorum"
          inputmode="numeric"
          value={least}
          on.change={on.set(:percent(value))}
        />
      }
      <select
        aria-label="Quorum unit"
        value={if quorum is :percent(_) { "percent" } else { "members" }}
        on.change={switch_unit()}
      >
        <option value="percent">"%"</option>
        <option value="members">"members"</option>
      </select>
    </div>
    <small>"How many must be represented"</small>
  </div>
}
