// What becomes of one member's vote on one question.
import ./meeting { Meeting, MemberId, QuestionId }
import ./trail { Instruction, Trail, first_instruction, follow, is_first_instruction, is_trail }

pub table Fate  | label: Str {
  in_person     | "In person"
  by_proxy      | "By proxy"
  over_limit    | "Over the holding limit"
  too_long      | "Chain too long"
  circle        | "Goes in a circle"
  holder_absent | "Holder absent"
  withdrawn     | "Form withdrawn"
  no_form       | "Absent with no form"
  not_eligible  | "Not eligible"
}

pub data Vote { owner: MemberId, trail: Trail, fate: Fate, instruction: Instruction? }

pub fn Fate.is_counted(self) -> Bool { self is :in_person | :by_proxy }

// A member who isn't eligible has no vote to leave unused.
pub fn Fate.is_unused(self) -> Bool { not @is_counted() and self != :not_eligible }

pub fn Vote.is_held_by(self, holder: MemberId) -> Bool {
  @fate == :by_proxy and @trail.last() == holder
}

pub fn Vote.is_turned_away_by(self, holder: MemberId) -> Bool {
  @fate == :over_limit and @trail.last() == holder
}

// Says that the vote's path and instruction come from the forms, and that its fate is a true
// account of that path. Only the holding limit is left open, since that depends on the other votes.
pub spec fn is_sound(meeting: Meeting, question: QuestionId, vote: Vote) -> Bool {
  (owner, trail) = (vote.owner, vote.trail)
  is_within_limit = trail.handoffs() <= meeting.limits.handoffs
  is_trail(meeting, question, owner, trail)
    and is_first_instruction(meeting, question, trail, vote.instruction)
    and (vote.fate == :not_eligible) == not meeting.is_eligible(owner)
    and match vote.fate {
      :not_eligible => true
      :in_person => trail.ending == :in_room and trail.handoffs() == 0
      :by_proxy | :over_limit =>
        trail.ending == :in_room and trail.handoffs() > 0 and is_within_limit
      :too_long => trail.ending == :in_room and not is_within_limit
      :circle => trail.ending == :circle
      :withdrawn => trail.ending == :withdrawn
      :holder_absent => trail.ending == :no_form and trail.handoffs() > 0
      :no_form => trail.ending == :no_form and trail.handoffs() == 0
    }
}

// Sends a vote on its way, as if there were no holding limit.
pub fn send(meeting: Meeting, question: QuestionId, owner: MemberId) -> Vote {
  require meeting.members.has(owner)
  claim result.owner == owner and result.fate != :over_limit and is_sound(meeting, question, result)

  trail = follow(meeting, question, owner)
  fate = if meeting.is_eligible(owner) {
    fate_of(trail, meeting.limits.handoffs)
  } else {
    :not_eligible
  }

  Vote { owner, fate, instruction: first_instruction(meeting, question, trail), trail }
}

fn fate_of(trail: Trail, max_handoffs: Int) -> Fate {
  match trail.ending {
    :in_room if trail.handoffs() == 0 => :in_person
    :in_room if trail.handoffs() > max_handoffs => :too_long
    :in_room => :by_proxy
    :no_form if trail.handoffs() == 0 => :no_form
    :no_form => :holder_absent
    :withdrawn => :withdrawn
    :circle => :circle
  }
}
