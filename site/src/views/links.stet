// A member's name, as a link that selects them.
import ../rules/meeting { MemberId }
import ../state

// A question that has a poll knows a member by their name at its opening, which may not be today's.
pub type Roll = today | this_question

pub view MemberLink(id: MemberId, roll: Roll) {
  member = match roll {
    :today => state.meeting.members.get(id) else return
    :this_question => state.counted.members.get(id) else return
  }

  <button class="link member-link" on.click={state.select(id)}>{member.name}</button>
}
