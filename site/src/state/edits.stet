// The ways to edit the meeting. Each is one step to undo, and app.stet says who may use which.
import ../rules/decision { Rule }
import ../rules/limits { Setting, apply_setting, keeping_limits_and_polls }
import ../rules/meeting { Meeting, QuestionId }
import ../rules/poll { Step }
import ../rules/remedies { Remedy, apply }
import ./history { record }

// An edit that could change a limit or a poll can't be proved here, and needs a function below.
pub fn change<E>(make_change: fn(edit Meeting) fails E) fails E {
  record(it => keeping_limits_and_polls(edit it, make_change))
}

pub fn set_limit(setting: Setting) { record(it => apply_setting(edit it.limits, setting)) }

pub fn take_remedy(id: QuestionId, remedy: Remedy) { record(it => apply(edit it, id, remedy)) }

pub fn replace_meeting(other: Meeting) { record(it => it = copy other) }

pub fn open_poll(id: QuestionId, rule: Rule) { record(it => it.open_poll(id, rule)) }

pub fn advance_poll(id: QuestionId, step: Step) { record(it => it.advance_poll(id, step)) }

pub fn cancel_poll(id: QuestionId) { record(it => it.cancel_poll(id)) }
