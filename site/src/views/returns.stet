// A table of a poll's cards, for entering each one as it comes back.
import fields
import extra/data_table
import widgets/toasts
import ../rules/cards { bound_to }
import ../rules/meeting { ChoiceId, MemberId, look_of }
import ../rules/poll { Given, Poll, free_votes }
import ./admission { take_back_admission }
import ./chips { ChoiceChip }
import ./entry { Seen, record_return, seen_in, start_entry }

// A search goes by `look` too, so that it needn't match how an apostrophe was typed.
data Entry { id: Int, holder: Text, look: Text, is_back: Bool }
Entry is fields.Fields

pub view Returns(poll: Poll) {
  live entries = entries_of(poll)
  live columns = [
    data_table.column("holder", "Card", cell_class: "wrap", also_shows: ["look"]),
    data_table.column("is_back", "Free votes", cell_class: "wrap", searchable: false),
    data_table.column("controls", "Record", cell_class: "wrap", has_data: false),
  ]

  live table = data_table.table(@entries, entry => "{entry.id}", @columns)

  <div class="toolbar">
    <p>
      if poll.is_declared {
        "The returns and admissions are locked. Reopen the poll to change one."
      } else {
        "Enter each card’s free votes. Its instructed votes count as written."
      }
    </p>
    <data_table.Search table={@table} label="Find a card"/>
  </div>
  <div class="register returns">
    <data_table.Table table={@table} label="Returns">
      view cell(entry, field) {
        holder = MemberId(entry.id)
        if not poll.has_card(holder) { return }
        match field {
          "holder" => <Holder poll={poll} holder={holder}/>
          "is_back" => <FreeVotes seen={seen_in(poll, holder)} is_declared={poll.is_declared}/>
          else => <Controls seen={seen_in(poll, holder)} is_locked={poll.is_declared}/>
        }
      }
    </data_table.Table>
  </div>
  <data_table.Footer table={@table}/>
}

fn entries_of(poll: Poll) -> List<Entry> {
  poll.opening.meeting.members.keys().filter(id => poll.has_card(id)).map(id => {
    holder = poll.opening.meeting.name(id)
    Entry { id: Int(id), holder, look: look_of(holder) else "", is_back: poll.returns.has(id) }
  })
}

view Holder(poll: Poll, holder: MemberId) {
  (asked, card) = (poll.opening.asked(), poll.card(holder))

  <b class="holder">{poll.opening.meeting.name(holder)}</b>
  " "
  if poll.latecomers.has(holder) { <span class="late">"Late"</span>" " }
  <small class="counts on-card">
    <span>"{free_votes(card)} free"</span>
    for choice, _ in asked.choices {
      bound = bound_to(card, choice)
      if bound > 0 {
        " "<span>"+ {bound} "<ChoiceChip question={asked} choice={choice}/></span>
      }
    }
  </small>
  if poll.latecomers.has(holder) {
    <button
      class="small ghost admitted"
      aria-label="Take back {poll.opening.meeting.name(holder)}’s admission"
      disabled={poll.is_declared}
      on.click={take_back_admission(poll.opening, holder)}
    >
      "Take back the admission"
    </button>
  }
}

view FreeVotes(seen: Seen, is_declared: Bool) {
  <span class="counts returned">
    if seen.given is some(given) {
      (asked, free) = (seen.opening.asked(), free_votes(seen.card))
      blank = free - given.values().sum()
      if free == 0 { "Returned" }
      for choice, _ in asked.choices {
        count = given.get(choice) else continue
        <span>"{count} "<ChoiceChip question={asked} choice={choice}/></span>
        " "
      }
      if blank > 0 { <span>"{blank} blank"</span> }
    } else {
      <span class="out">
        if is_declared { "Not returned" } else { "Still out" }
      </span>
    }
  </span>
}

// The buttons stay in place once the card is back, so that a double click does no harm.
view Controls(seen: Seen, is_locked: Bool) {
  live free = free_votes(seen.card)
  live card = "{seen.opening.meeting.name(seen.holder)}’s card"

  fn record(given: Given?) {
    record_return(seen, given) catch refusal { toasts.show(refusal.message(), kind: :error) }
  }

  <fieldset class="controls" aria-label={@card} disabled={is_locked}>
    if @free == 0 {
      <button
        class="small"
        aria-label="Return {@card}"
        aria-pressed={seen.given is not none}
        on.click={record(Given())}
      >
        "Return"
      </button>
    } else {
      for choice, label in seen.opening.asked().choices {
        <button
          class="small"
          aria-label="All {label} on {@card}"
          aria-pressed={seen.given?.get(choice) == @free}
          on.click={record(all_to(choice, @free))}
        >
          "All {label}"
        </button>
      }
      <button class="small ghost" aria-label="Enter {@card}" on.click={start_entry(seen)}>
        "Enter…"
      </button>
    }
    <button
      class="small ghost"
      aria-label="Take back {@card}"
      disabled={seen.given is none}
      on.click={record(none)}
    >
      "Take back"
    </button>
  </fieldset>
}

fn all_to(choice: ChoiceId, free: Int) -> Given {
  var given = Given()
  given[choice] = free
  given
}
