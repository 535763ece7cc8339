// A field for choosing a member by typing part of their name.
import text_search
import widgets/combobox
import ../rules/meeting { Meeting, MemberId, look_of }

const most_matches = 50

// Whatever is typed and not picked is dropped, and the field goes back to `shown`.
pub view MemberPicker(
  label: Str,
  placeholder: Str,
  names: Map<MemberId, Text>,
  shown: Str = "",
  except: MemberId? = none,
  on.pick: MemberId,
) {
  var typed: Text? = none
  live matches = matching(names, @typed else "", except)

  <combobox.Combobox
    aria-label={label}
    placeholder={placeholder}
    mode={:auto_highlight}
    no_options="Nobody has that name."
    text={@typed else Text(shown)}
    options={@matches}
    on.input={@typed = value}
    on.blur={@typed = none}
    on.pick={
      @typed = none
      on.pick(value)
    }
  >
    view row(id) { {names.get(id) else ""} }
  </combobox.Combobox>
}

// A name that's typed in full comes first, so that Enter picks Ann and not Anna.
fn matching(names: Map<MemberId, Text>, typed: Str, except: MemberId?) -> List<MemberId> {
  wanted = look_of(typed) else ""
  var found = names.keys()
  found.retain(id => id != except and text_search.contains(seen(names[id]), wanted))
  found.sort_by(id => seen(names[id]) != wanted)
  found.truncate(most_matches)
  found
}

fn seen(name: Str) -> Text { look_of(name) else "" }

pub fn names_of(meeting: Meeting) -> Map<MemberId, Text> {
  Map.of(meeting.members.keys(), id => (id, Text(meeting.name(id))))
}

pub fn names_then_and_now(counted: Meeting, meeting: Meeting) -> Map<MemberId, Text> {
  var names = names_of(meeting)
  for id, member in counted.members {
    names[id] = if names.get(id) is some(now) and now != member.name {
      "{member.name} (now {now})"
    } else {
      member.name
    }
  }

  names
}
