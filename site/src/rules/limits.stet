// The society's limits are only changed on purpose, and one at a time.
import ./meeting { Limit, Limits, Meeting, Quorum }

pub type Setting = handoffs(Limit) | votes_held(Limit) | quorum(Quorum)

pub fn apply_setting(edit limits: Limits, setting: Setting) {
  claim limits == match setting {
    :handoffs(handoffs) => Limits { ..old limits, handoffs }
    :votes_held(votes_held) => Limits { ..old limits, votes_held }
    :quorum(quorum) => Limits { ..old limits, quorum }
  }

  match setting {
    :handoffs(limit) => limits.handoffs = limit
    :votes_held(limit) => limits.votes_held = limit
    :quorum(quorum) => limits.quorum = quorum
  }
}

// Every ordinary edit is made through this, so its claims have to be proved of each one. If a proof
// fails, look for an edit that sets a limit or changes a poll in a call of `edits.change`.
pub fn keeping_limits_and_polls<E>(edit meeting: Meeting, make_change: fn(edit Meeting) fails E)
    fails E {
  claim meeting.limits == (old meeting).limits
  claim identical(meeting.polls, (old meeting).polls)

  make_change(edit meeting)
}
