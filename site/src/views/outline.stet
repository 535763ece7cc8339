// The outline, in which each member is nested under the holder that their form names.
import icons { Icon }
import extra/tree_view
import extra/tree_view/movable
import extra/viewers/trees
import widgets/toasts
import ../rules/count { member_rank }
import ../rules/finding { candidates_of }
import ../rules/forest { parents_of }
import ../rules/meeting { Form, Meeting, MemberId }
import ../state
import ../state/edits
import ../state/saving
import ./add_members { AddMembers }
import ./chips { ChoiceChip, tone_of }
import ./form { remove_form }
import ./guards { Confirmation, ask_until_done }
import ./holder { give_holder, report_holder }
import ./picker { MemberPicker }
import ./wording { outcome }

type Reach = this_question | every_question

var tick_reach = Reach.this_question

live parents = parents_of(state.counted.members.keys(), id => state.counted.form(id)?.holder)

live followed = if state.selected is some(id) and state.votes.get(id) is some(vote) {
  vote.trail.path
} else {
  []
}

pub view Outline() {
  var is_adding = false
  live findable = candidates_of(state.counted, state.meeting)

  <div class="toolbar">
    if state.poll is none {
      <label class="reach">
        "Tick who is in the room for"
        <select value={edit @tick_reach}>
          <option value="this_question">"this question"</option>
          <option value="every_question">"every question"</option>
        </select>
      </label>
    } else {
      <p>"This is the roll as it was when the poll opened."</p>
    }
    <div class="finder">
      <MemberPicker
        label="Find a member"
        placeholder="Find a member"
        candidates={@findable}
        on.pick={state.select(value)}
      />
    </div>
    <button class.primary={state.meeting.members.is_empty()} on.click={@is_adding = true}>
      <Icon name={icons.user_plus}/>"Add members"
    </button>
  </div>
  if state.counted.members.is_empty() {
    <p class="empty">
      "There’s nobody on the roll yet. Add members by typing or pasting their names."
    </p>
  } else {
    <MemberTree/>
  }
  if @is_adding { <AddMembers on.close={@is_adding = false}/> }
}

view MemberTree() {
  live content = outline_of(state.counted, @parents)
  live tree = tree_view.tree(
    @content,
    selected: state.selected.map(row_id),
    selects_branches: true,
    on.select: state.select(member_in(value)),
  )

  <movable.Movable
    tree={@tree}
    label="Members, under their holders"
    class="outline"
    into_leaves
    on.move={move(value)}
  >
    view text(row) {
      <MemberRow id={member_in(row.id)} is_top={row.depth == 0}/>
    }
  </movable.Movable>
}

// The top rows are in the order of the roll, and each holder's forms in the order of signing.
fn outline_of(meeting: Meeting, holders: Map<MemberId, MemberId>) -> trees.Tree {
  tops = meeting.members.keys().filter(id => not holders.has(id))
  trees.from_records(
    tops + holders.keys().sorted_by(id => member_rank(meeting, id)),
    id => trees.Item { id: row_id(id), label: meeting.name(id), starts_open: true },
    id => holders.get(id).map(holder => row_id(holder)),
  )
}

fn row_id(id: MemberId) -> Text { "{Int(id)}" }

fn member_in(row: Str) -> MemberId { MemberId(row.to_int() else panic("a row's id is a number")) }

fn move(moved: movable.Move) {
  id = member_in(moved.id)
  holder = moved.parent.map(row => member_in(row))
  if state.poll is not none {
    toasts.show(
      "The poll has fixed this outline. To change a form for other questions, use the member’s panel."
    )
  } else if holder == @parents.get(id) {
    toasts.show("To pass on a vote, drop it onto its holder. Forms stay in the order of signing.")
  } else if holder is some(chosen) {
    if give_holder(id, chosen) { report_holder(id, chosen) }
  } else {
    move_to_top(id)
  }

  state.select(id)
}

action move_to_top(id: MemberId) {
  skip if running

  await ask_until_done(try_removing_form(id, none), agreed => try_removing_form(id, agreed))
}

// The top may be just a step on the way to another holder, so this asks before instructions go.
fn try_removing_form(id: MemberId, agreed: read Form?) -> Confirmation<Form>? {
  meeting = saving.latest()
  form = try meeting.form(id)
  if form.instructions.is_empty() or form == agreed {
    remove_form(id)
    return none
  }

  written = form.instructions.size.with_noun("written instruction", "written instructions")
  Confirmation {
    about: form,
    title: "Remove {meeting.name(id)}’s form?",
    detail: "Its {written} would go too. To give it another holder instead, use the member’s panel.",
    accept: "Remove",
    is_destructive: true,
  }
}

view MemberRow(id: MemberId, is_top: Bool) {
  member = state.counted.members.get(id) else return
  vote = state.votes[id]
  proxies = state.cards.get(id)?.count(held => held.owner != id) else 0

  <span class="member tone-{tone_of(vote.fate).name}" class.followed={@followed.has(id)}>
    <input
      type="checkbox"
      tabindex="-1"
      aria-label="{member.name} is in the room"
      checked={member.present_for.has(state.question)}
      disabled={state.poll is not none}
      on.click={event.stop_propagation()}
      on.change={tick(id, checked)}
    />
    <span class="words">
      <span class="name">{member.name}</span>
      " "
      if is_top and member.form is some(form) {
        <small class="names-too">
          <Icon name={icons.repeat}/>"names {state.counted.name(form.holder)}"
        </small>
        " "
      }
      if proxies > 0 { <span class="holds">"holds {proxies}"</span>" " }
      if vote.fate == :by_proxy and vote.instruction is some(instruction) {
        <ChoiceChip question={state.asked} choice={instruction.choice}/>
        " "
      }
      <span class="leader"></span>
      <span class="outcome">{outcome(state.question, vote)}</span>
    </span>
  </span>
}

fn tick(id: MemberId, is_present: Bool) {
  questions = if @tick_reach == :every_question {
    state.meeting.questions.keys()
  } else {
    [state.question]
  }

  edits.change(it => it.set_present(id, questions, is_present))
}
