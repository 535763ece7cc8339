// Follows one vote from hand to hand, as far as the forms take it. The society's limits are applied
// afterward, so that an explanation can say where a vote would have gone.
import ./meeting { ChoiceId, Meeting, MemberId, QuestionId }

// Why a vote goes no further than the last member on its path.
pub type Ending = in_room | no_form | withdrawn | circle

// The path starts with the vote's owner, and has nobody twice.
pub data Trail { path: List<MemberId>, ending: Ending } where not path.is_empty()

pub data Instruction { choice: ChoiceId, author: MemberId }

pub fn Trail.last(self) -> MemberId { @path[@path.size - 1] }

pub fn Trail.handoffs(self) -> Int { @path.size - 1 }

// Returns those who passed the vote on, after its owner.
pub fn Trail.between(self) -> [MemberId] {
  if @path.size < 3 { [] } else { @path[1..@path.size - 1] }
}

// Returns whoever this member hands votes to on this question.
pub fn next_holder(meeting: Meeting, question: QuestionId, id: MemberId) -> MemberId? {
  if meeting.is_present(id, question) or meeting.is_withdrawn(id, question) { return none }
  meeting.form(id)?.holder
}

pub spec fn is_trail(
  meeting: Meeting,
  question: QuestionId,
  owner: MemberId,
  trail: Trail,
) -> Bool {
  (path, last) = (trail.path, trail.last())
  path[0] == owner
    and path.all_distinct(id => id)
    and (every i in 1..path.size { next_holder(meeting, question, path[i - 1]) == path[i] })
    and (trail.ending == :in_room) == meeting.is_present(last, question)
    and match trail.ending {
      :in_room => true
      :no_form => meeting.form(last) is none
      :withdrawn => meeting.is_withdrawn(last, question)
      :circle => next_holder(meeting, question, last) is some(next) and path.has(next)
    }
}

pub fn follow(meeting: Meeting, question: QuestionId, owner: MemberId) -> Trail {
  require meeting.members.has(owner)
  claim is_trail(meeting, question, owner, result)
  claim every id in result.path { meeting.members.has(id) }

  // However the forms are tangled, following them comes to an end.
  claim terminates

  var path: List<MemberId> = [owner], at = owner
  while next_holder(meeting, question, at) is some(next) {
    invariant path.size > 0 and path[0] == owner and path[path.size - 1] == at
    invariant path.all_distinct(id => id) and every id in path { meeting.members.has(id) }

    // Each step so far is a handoff that a standing form makes.
    invariant every i in 1..path.size { next_holder(meeting, question, path[i - 1]) == path[i] }
    decreases max(meeting.members.size - path.size + 1, 0)

    proof pigeonhole(path, id => id, meeting.members.keys())

    if path.has(next) { return Trail { path, ending: :circle } }
    path.push(next)
    at = next
  }

  if meeting.is_present(at, question) { return Trail { path, ending: :in_room } }
  Trail { path, ending: if meeting.form(at) is none { :no_form } else { :withdrawn } }
}

// The first instruction that a vote meets binds it from then on. The last member's form isn't read,
// since the vote doesn't travel on it.
pub spec fn is_first_instruction(
  meeting: Meeting,
  question: QuestionId,
  trail: Trail,
  found: Instruction?,
) -> Bool {
  path = trail.path
  match found {
    none => every i in 0..path.size - 1 { meeting.instruction(path[i], question) is none }
    some(instruction) => any i in 0..path.size - 1 {
      path[i] == instruction.author
        and meeting.instruction(path[i], question) == instruction.choice
        and every earlier in 0..i { meeting.instruction(path[earlier], question) is none }
    }
  }
}

pub fn first_instruction(meeting: Meeting, question: QuestionId, trail: Trail) -> Instruction? {
  claim is_first_instruction(meeting, question, trail, result)

  for step in 0..trail.handoffs() {
    author = trail.path[step]
    if meeting.instruction(author, question) is some(choice) {
      return Instruction { choice, author }
    }
  }

  none
}
