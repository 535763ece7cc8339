// Arranges members under their holders, for drawing. Forms can go in a circle and a tree can't, so
// each circle is cut open at its first member.
import ./meeting { MemberId }

// Returns the member that each one is drawn under. Those at the top are left out.
pub fn parents_of(
  ids: [MemberId],
  holder_of: fn(MemberId) -> MemberId?,
) -> Map<MemberId, MemberId> {
  var parents = Map<MemberId, MemberId>()
  for id in ids {
    if holder_of(id) is some(holder) { parents[id] = holder }
  }

  for id in ids {
    if leads_back(parents, id) { parents.swap_remove(id) }
  }

  parents
}

fn leads_back(parents: Map<MemberId, MemberId>, start: MemberId) -> Bool {
  var at = start
  for _ in 0..parents.size {
    at = parents.get(at) else return false
    if at == start { return true }
  }

  false
}
