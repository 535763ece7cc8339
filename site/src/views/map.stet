// The map of a question, on which each vote is a thread in the color of its instruction.
import extra/zoomable { Zoomable }
import ../rules/map_layout { Box, Layout, Thread, box_width, heading_height, lay_out, margin }
import ../rules/meeting { MemberId }
import ../state
import ./chips { choices_and_free, color_of, label_of, tone_of }
import ./wording { fate_label }

const stub_length = 22

// A box has room for so many letters. The number of votes cast, or the word "late", takes some of
// that room from the name.
const most_letters = 15
const room_for_votes = 2
const room_for_late = 3

pub view VoteMap() {
  var hovered: MemberId? = none
  live lit = if is_on_map(@hovered) {
    @hovered
  } else if is_on_map(state.selected) {
    state.selected
  } else {
    none
  }

  live layout = lay_out(state.counted, state.question, state.votes)

  if state.counted.members.is_empty() {
    <p class="empty">"There are no votes to follow yet. Add members in the outline."</p>
    return
  }

  <ul class="thread-key toolbar" aria-label="What the threads mean">
    for i, choice in choices_and_free(state.asked) key i {
      <li class="color-{color_of(state.asked, choice)}">{label_of(state.asked, choice)}</li>
    }
    <li class="lost">"Unused"</li>
  </ul>
  <Zoomable label="Map of the votes" class="vote-map">
    <svg
      viewBox="0 0 {@layout.width} {@layout.height}"
      width="{@layout.width}"
      role="group"
      aria-label="Threads from each member to the room"
    >
      <Backdrop layout={@layout}/>
      for thread in @layout.threads { <VoteThread thread={thread} lit={@lit}/> }
      for box in @layout.boxes { <MemberBox box={box} on.hover={@hovered = value}/> }
    </svg>
  </Zoomable>
}

fn is_on_map(member: MemberId?) -> Bool { member is some(id) and state.votes.has(id) }

view Backdrop(layout: Layout) {
  room_x = layout.width - box_width - 2 * margin

  <rect
    class="room"
    x="{room_x + 4}"
    y="4"
    rx="10"
    width="{box_width + 2 * margin - 8}"
    height="{layout.room_height}"
  />
  <text class="heading" x="{room_x + margin}" y="25">"In the room"</text>
  if layout.boxes.any(box => box.is_dead_end) {
    <line
      class="divide"
      x1="{margin}"
      x2="{layout.width - margin}"
      y1="{layout.room_height + 14}"
      y2="{layout.room_height + 14}"
    />
    <text class="heading" x="{margin}" y="{layout.room_height + heading_height}">
      if state.latecomer_count(state.question) == 0 {
        "Never reaches the room"
      } else {
        "Not in the room at the opening"
      }
    </text>
  }
}

// While a member is lit, the threads that don't go through them are dimmed.
view VoteThread(thread: Thread, lit: MemberId?) {
  vote = state.votes.get(thread.owner) else return

  // A latecomer's own vote doesn't travel.
  if state.is_late(thread.owner, state.question) { return }

  is_dimmed = lit is some(id) and not thread.crossings.any(crossing => crossing.box == id)

  <path
    class="thread color-{color_of(state.asked, vote.instruction?.choice)} tone-{tone_of(vote.fate).name}"
    class.dimmed={is_dimmed}
    d={outline_of(thread, is_stranded: vote.trail.ending != :in_room)}
  >
    <title>"{state.counted.name(thread.owner)}: {vote.fate.label}"</title>
  </path>
}

// A thread runs straight behind each box, and curves from there to the next.
fn outline_of(thread: Thread, is_stranded: Bool) -> Text {
  var from = thread.crossings[0]
  var steps = "M{from.x + box_width} {from.y}"
  for to in thread.crossings[1..] {
    middle = (from.x + box_width + to.x) / 2
    steps.add(" C{middle} {from.y} {middle} {to.y} {to.x} {to.y} h{box_width}")
    from = to
  }

  if is_stranded { "{steps} h{stub_length}" } else { steps }
}

view MemberBox(box: Box, on.hover: MemberId?) {
  member = state.counted.members.get(box.id) else return
  vote = state.votes[box.id]
  is_present = member.present_for.has(state.question)
  is_late = state.is_late(box.id, state.question)
  room_taken = if is_present { room_for_votes } else if is_late { room_for_late } else { 0 }
  middle = box.y + box.height / 2

  <g
    class="box tone-{tone_of(vote.fate).name}"
    class.present={is_present}
    class.selected={state.selected == box.id}
    role="button"
    tabindex="0"
    aria-label="{member.name}: {fate_label(state.question, vote)}"
    on.click={state.select(box.id)}
    on.keydown.enter={state.select(box.id)}
    on.pointerenter={on.hover(box.id)}
    on.pointerleave={on.hover(none)}
  >
    <title>"{member.name}: {fate_label(state.question, vote)}"</title>
    <rect x="{box.x}" y="{box.y}" width="{box_width}" height="{box.height}" rx="7"/>
    <text x="{box.x + 8}" y="{middle}">{shortened(member.name, most_letters - room_taken)}</text>
    if is_present {
      <text class="cast" x="{box.x + box_width - 7}" y="{middle}">
        "{state.cards.get(box.id)?.size else 0}"
      </text>
    } else if is_late {
      <text class="came-late" x="{box.x + box_width - 7}" y="{middle}">"late"</text>
    }
  </g>
  if box.is_dead_end and not (is_late and box.threads == 1) {
    <text class="dead-end" x="{box.x + box_width + stub_length + 4}" y="{middle}">
      "✕ {dead_end(box.id)}"
    </text>
  }
}

fn dead_end(id: MemberId) -> Str {
  if state.is_late(id, state.question) { return "Absent at the opening" }
  match state.votes[id].trail.ending {
    :circle => "Goes in a circle"
    :withdrawn => "Form withdrawn"
    else => "Absent with no form"
  }
}

fn shortened(name: Str, letters: Int) -> Text {
  if name.char_count() <= letters { return name }
  var start = ""
  for letter in name.chars {
    if start.char_count() == letters - 1 { break }
    start.push_char(letter)
  }

  "{start.trim()}…"
}
