// Finding a member by name. In a poll they may have two: one from the opening, and one today.
import text_search
import ./meeting { Meeting, MemberId, look_of }

// `then` and `now` are the looks of those names.
pub data Candidate { label: Text, then: Text?, now: Text? }
pub type Candidates = Map<MemberId, Candidate>

// Returns everyone who is in either meeting, with those of the one that's counted first.
pub fn candidates_of(counted: Meeting, meeting: Meeting) -> Candidates {
  claim every id: MemberId {
    result.has(id) == (counted.members.has(id) or meeting.members.has(id))
  }

  // No two rows read alike.
  claim every id, one in result {
    every other_id, other in result { id == other_id or look_of(one.label) != look_of(other.label) }
  }

  var candidates = Candidates(), taken = Set<Text?>()
  ids = counted.members.keys() + meeting.members.keys()
  for done, id in ids {
    invariant every other: MemberId { candidates.has(other) == ids[..done].has(other) }
    invariant every _, one in candidates { taken.has(look_of(one.label)) }
    invariant every one_id, one in candidates {
      every other_id, other in candidates {
        one_id == other_id or look_of(one.label) != look_of(other.label)
      }
    }

    if candidates.has(id) { continue }
    (then, now) = (counted.members.get(id)?.name, meeting.members.get(id)?.name)
    label = free_label(then, now, taken)
    taken.add(look_of(label))
    candidates[id] = Candidate { label, then: look_of(then else ""), now: look_of(now else "") }
  }

  candidates
}

// A form is for the questions with no poll, so its holder is chosen from today's roll alone.
pub fn todays_candidates(meeting: Meeting) -> Candidates { candidates_of(meeting, meeting) }

// An older save may have two names that look alike, and a name may look like another's label.
fn free_label(then: Text?, now: Text?, taken: Set<Text?>) -> Text {
  claim not taken.has(look_of(result))

  usual = match (then, now) {
    (some(name), some(new_name)) if new_name != name => "{name} (now {new_name})"
    (none, some(name)) if taken.has(look_of(name)) => "{name} (added since the opening)"
    else => then else now else panic("a member has a name")
  }

  var label = copy usual, number = 1
  while taken.has(look_of(label)) {
    number += 1
    label = "{usual} ({number})"
  }

  label
}

// Returns the best match first. With nothing typed, everyone matches.
pub fn matching(candidates: Candidates, typed: Str) -> List<MemberId> {
  wanted = look_of(typed) else return candidates.keys()
  ranked = candidates.keys().filter_map(id => (id, try candidates[id].rank(wanted)))
  ranked.sorted_by(((_, rank)) => rank).map(((id, _)) => id)
}

// A whole name comes first, so that Enter picks Ann and not Joann, and then one that's whole but
// for its accents. At each of those steps, a name from the opening comes before one of today's.
fn Candidate.rank(self, wanted: Str) -> Int? {
  folded = text_search.fold(wanted)
  (then, now) = (text_search.fold(@then else ""), text_search.fold(@now else ""))
  [
    @then == wanted, @now == wanted,
    then == folded, now == folded,
    then.contains(folded), now.contains(folded),
  ].find(true)
}
