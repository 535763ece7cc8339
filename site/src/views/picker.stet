// A field for choosing a member by typing part of their name.
import widgets/combobox
import ../rules/finding { Candidates, matching }
import ../rules/meeting { MemberId, look_of }

const most_matches = 50

// Whatever is typed and not picked is dropped, and the field goes back to `shown`.
pub view MemberPicker(
  label: Str,
  placeholder: Str,
  candidates: Candidates,
  shown: Str = "",
  except: MemberId? = none,
  on.pick: MemberId,
) {
  var typed: Text? = none
  live matches = offered(candidates, @typed else "", except)

  <combobox.Combobox
    aria-label={label}
    placeholder={placeholder}
    mode={if look_of(@typed else "") is none { :suggest } else { :auto_highlight }}
    option_class="candidate"
    no_options="Nobody has that name."
    text={@typed else Text(shown)}
    options={@matches}
    on.input={@typed = value}
    on.blur={@typed = none}
    on.pick={
      @typed = none
      on.pick(value)
    }
  >
    view row(id) { {candidates.get(id)?.label else ""} }
  </combobox.Combobox>
}

fn offered(candidates: Candidates, typed: Str, except: MemberId?) -> List<MemberId> {
  var found = matching(candidates, typed).filter(id => id != except)
  found.truncate(most_matches)
  found
}
