// A field for choosing a member by typing part of their name.
import text_search
import widgets/combobox
import ../rules/meeting { MemberId, look_of }
import ../state

const most_matches = 50

// Whatever is typed and not picked is dropped, and the field goes back to `shown`.
pub view MemberPicker(
  label: Str,
  placeholder: Str,
  shown: Str = "",
  except: MemberId? = none,
  on.pick: MemberId,
) {
  var typed: Text? = none
  live matches = matching(@typed else "", except)

  <combobox.Combobox
    aria-label={label}
    placeholder={placeholder}
    mode={:auto_highlight}
    no_options="Nobody has that name."
    text={@typed else Text(shown)}
    options={@matches}
    on.input={@typed = value}
    on.blur={@typed = none}
    on.pick={
      @typed = none
      on.pick(value)
    }
  >
    view row(id) { {state.meeting.members.get(id)?.name else ""} }
  </combobox.Combobox>
}

// A name that's typed in full comes first, so that Enter picks Ann and not Anna.
fn matching(typed: Str, except: MemberId?) -> List<MemberId> {
  wanted = look_of(typed) else ""
  var found = state.meeting.members.keys()
  found.retain(id => id != except and text_search.contains(seen_name(id), wanted))
  found.sort_by(id => seen_name(id) != wanted)
  found.truncate(most_matches)
  found
}

fn seen_name(id: MemberId) -> Text { look_of(state.meeting.name(id)) else "" }
