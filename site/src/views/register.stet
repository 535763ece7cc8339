// A table of every member against every question, for seeing where the questions differ.
import fields
import extra/data_table
import ../rules/meeting { Meeting, MemberId, QuestionId }
import ../state
import ./chips { ChoiceChip, tone_of }
import ./links { MemberLink }
import ./wording { outcome }

data Entry { id: Int, name: Text, unused: Int }
Entry is fields.Fields

pub view Register() {
  live entries = everyone(state.meeting).map((id, name) => Entry {
    id: Int(id),
    name,
    unused: state.counts.count((_, votes) => votes.get(id) is some(vote) and vote.fate.is_unused()),
  })

  live columns = [data_table.column("name", "Member")]
    + question_columns()
    + [data_table.column("unused", "Unused", searchable: false)]
  live table = data_table.table(@entries, entry => "{entry.id}", @columns)

  <div class="toolbar">
    <p>"Where each member’s vote ends up on each question."</p>
    <data_table.Search table={@table} label="Search the members"/>
  </div>
  <div class="register">
    <data_table.Table
      table={@table}
      label="All questions"
      class="pin-first"
      empty="There’s nobody on the roll yet."
    >
      view cell(entry, field) {
        match field {
          "name" if state.meeting.members.has(MemberId(entry.id)) => <MemberLink
            id={MemberId(entry.id)}
            roll={:today}
          />
          "name" => "{entry.name} (removed)"
          "unused" => "{entry.unused}"
          else => <Outcome member={MemberId(entry.id)} field={field}/>
        }
      }
    </data_table.Table>
  </div>
  <data_table.Footer table={@table}/>
}

// Those who have left the roll, but have a vote in a poll, come last.
fn everyone(meeting: Meeting) -> Map<MemberId, Text> {
  var names = Map.of(meeting.members.keys(), id => (id, Text(meeting.name(id))))
  for _, poll in meeting.polls {
    for id, member in poll.opening.meeting.members {
      if not names.has(id) { names[id] = member.name }
    }
  }

  names
}

// A question's column is known by the question's id.
fn question_columns() -> List<data_table.Column> {
  state.meeting.questions.map((id, _) => {
    data_table.column("{Int(id)}", "Question {state.meeting.number_of(id)}", has_data: false)
  })
}

view Outcome(member: MemberId, field: Str) {
  question = QuestionId(field.to_int() else panic("every other column is a question's"))
  votes = state.counts.get(question) else return

  if not votes.has(member) { <span class="outcome tone-no_vote">"Not on the roll"</span> }

  vote = votes.get(member) else return

  <span class="outcome tone-{tone_of(vote.fate).name}">{outcome(question, vote)}</span>
  if vote.fate == :by_proxy and vote.instruction is some(instruction) {
    " "
    <ChoiceChip question={state.meeting.questions[question]} choice={instruction.choice}/>
  }
}
