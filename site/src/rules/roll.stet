// Adds members from a typed list, in which a name that's indented hands its vote to the one above.
import unicode
import ./meeting { Meeting, MemberId, Signature, look_of }

const tab_width = 4

data Line { indent: Int, name: Text }

fn read_line(text: Str) -> Line {
  var indent = 0
  for letter in text.chars {
    if not letter.is_space() { break }
    indent += if letter == '\t' { tab_width } else { 1 }
  }

  entry = unicode.trim(text)
  bullet = if unicode.words(entry).first() is some(word) and word is "-" | "•" { word } else { "" }
  Line { indent, name: unicode.trim(entry[bullet.size..]) }
}

// Returns the members who were added. Someone who is already on the roll may head a group, and any
// other name that's taken is a failure, which leaves the names before it added.
pub fn add_roll(edit meeting: Meeting, text: Str, signed: Signature) -> List<MemberId> {
  // Whatever the list says, it changes nobody who is on the roll already, nor their form.
  claim every id, member in (old meeting).members {
    identical(meeting.members.get(id), some(member))
  }

  claim meeting.limits == (old meeting).limits
  claim identical(meeting.questions, (old meeting).questions)
  claim identical(meeting.polls, (old meeting).polls)

  lines = text.lines().map(line => read_line(line)).filter(line => look_of(line.name) is not none)
  var added = List<MemberId>(), holders = List<(Int, MemberId)>()
  for i, line in lines {
    holders.retain(((indent, _)) => indent < line.indent)
    heads_group =
      holders.is_empty() and lines.get(i + 1) is some(next) and next.indent > line.indent
    if heads_group and meeting.member_called(line.name) is some(known) {
      holders.push((line.indent, known))
      continue
    }

    id = meeting.add_member(line.name)
    if holders.last() is some((_, holder)) { meeting.entrust(id, holder, signed) }
    holders.push((line.indent, id))
    added.push(id)
  }

  added
}
