// A question as it stood when its poll was opened. Nothing here can be edited.
import json { Json }
import ./cards { Cards, deal_cards }
import ./count { Votes, count_votes }
import ./meeting {
  ChoiceId, Form, Limits, Meeting, Member, MemberId, Question, QuestionId, Signature,
}
import ./separation { agree_on }
import ./turnout { Turnout, turnout_of }

// `meeting` has just this question, which was at `number` in the list.
pub type Opening {
  pub readonly meeting: Meeting,
  pub readonly question: QuestionId,
  pub readonly number: Int,
  pub readonly votes: Votes,
  pub readonly cards: Cards,
  pub readonly turnout: Turnout,
}
  claim @meeting.questions.has(@question) and @number >= 1
  claim count_votes(@meeting, @question) returns _
    and identical(@votes, count_votes(@meeting, @question))
  claim deal_cards(@votes) returns _ and identical(@cards, deal_cards(@votes))
  claim @turnout == turnout_of(@votes, @meeting.limits.quorum)
  claim every holder, _ in @cards { @meeting.members.has(holder) }
  claim @cards.values().sum(card => card.size) + @turnout.unused
    == @meeting.members.values().count(member => member.is_eligible)

// The opening has this meeting's wording and names, and all that the question's count depends on.
pub spec fn is_fixed_from(opening: Opening, meeting: Meeting, question: QuestionId) -> Bool {
  opening.question == question
    and identical(opening.meeting.questions.get(question), meeting.questions.get(question))
    and opening.meeting.title == meeting.title
    and agree_on(opening.meeting, meeting, question)
    and every id, member in meeting.members { opening.meeting.members[id].name == member.name }
}

pub fn Opening.new(meeting: Meeting, question: QuestionId) -> Opening {
  require meeting.questions.has(question)
  claim is_fixed_from(result, meeting, question)

  counted(papers_of(meeting, question, meeting.number_of(question)))
    else panic("one question of a sound meeting is sound")
}

pub fn Opening.asked(self) -> read Question { @meeting.questions[@question] }

// Only the papers are saved, and they're counted again when they're read. So no file has a card
// that its forms don't give.
pub Opening is StandIn {
  fn stand_in(self) -> Papers { papers_of(@meeting, @question, @number) }

  rejection = "must have a sound question, roll and forms"

  fn from_stand_in(take papers: Papers) -> Opening? { counted(papers) }
}

type Place = Int where it >= 1

pub data Papers {
  society: Text,
  limits: Limits,
  id: QuestionId,
  number: Place,
  question: Question,
  roll: Map<MemberId, Seat>,
}

// Each poll has a whole roll, and a browser keeps only 5 MB, so this is briefer than a Member.
pub data Seat {
  name: Text,
  eligible: Bool = true,
  present: Bool = false,
  // Its number, its holder and when it was signed.
  form: (Int, MemberId, Signature)? = none,
  wrote: ChoiceId? = none,
  withdrawn: Bool = false,
}

pub Seat is Json { omits_defaults = true }

fn papers_of(meeting: Meeting, id: QuestionId, number: Place) -> Papers {
  claim every owner: MemberId {
    result.roll.has(owner) == meeting.members.has(owner)
      and if meeting.members.has(owner) {
        result.roll[owner] == seat_of(meeting.members[owner], id)
      }
  }

  roll = Map.of(meeting.members.keys(), owner => (owner, seat_of(meeting.members[owner], id)))
  Papers {
    society: meeting.title,
    limits: meeting.limits,
    id,
    number,
    question: meeting.questions[id],
    roll,
  }
}

fn seat_of(member: Member, question: QuestionId) -> Seat {
  Seat {
    name: member.name,
    eligible: member.is_eligible,
    present: member.present_for.has(question),
    form: member.form.map(form => (form.number, form.holder, form.signed)),
    wrote: member.form?.instructions.get(question),
    withdrawn: member.form is some(form) and form.withdrawn_from.has(question),
  }
}

fn member_of(seat: Seat, question: QuestionId) -> Member {
  var member = Member { name: seat.name, is_eligible: seat.eligible }
  if seat.present { member.present_for.add(question) }
  (number, holder, signed) = seat.form else return member
  var form = Form { number, holder, signed }
  if seat.wrote is some(choice) { form.instructions[question] = choice }
  if seat.withdrawn { form.withdrawn_from.add(question) }
  Member { ..member, form }
}

fn counted(papers: Papers) -> Opening? {
  claim if result is some(opening) {
    every id: MemberId {
      opening.meeting.members.has(id) == papers.roll.has(id)
        and if papers.roll.has(id) {
          identical(opening.meeting.members[id], member_of(papers.roll[id], papers.id))
        }
    }
  }

  members = Map.of(papers.roll.keys(), id => (id, member_of(papers.roll[id], papers.id)))
  meeting =
    try Meeting.of_one_question(papers.society, papers.limits, papers.id, papers.question, members)
  votes = count_votes(meeting, papers.id)
  turnout = turnout_of(votes, papers.limits.quorum)
  Opening {
    question: papers.id,
    number: papers.number,
    cards: deal_cards(votes),
    turnout,
    votes,
    meeting,
  }
}
