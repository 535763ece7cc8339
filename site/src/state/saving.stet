// Which meeting is current, and whether it's saved. The browser keeps one, which all tabs share.
import json
import storage
import ../rules/meeting { Meeting, read_meeting }
import ../rules/sample { sample_meeting }
import ./history

pub const storage_key = "meeting"

// A tab is always in just one of these. `overwrite` leads to `saved` or `unsaved`, by whether the
// browser takes the save, and `catch_up` moves between `unsaved` and `in_conflict`.
type Standing =
  // The current meeting is the slot's, which follows other tabs.
  | saved
  // The latest save failed, and the next change tries again. The slot no longer follows other tabs.
  | unsaved(Unsaved)
  // Another tab has saved since that failure. Changes are only held until a copy is chosen.
  | in_conflict(Unsaved)

// `replaceable` is the text that the failed save was to replace, so any other is work that this tab
// hasn't shown.
data Unsaved { meeting: Meeting, replaceable: Text? }

var standing = Standing.saved

live slot = storage.slot(
  storage_key,
  sample_meeting(),
  from_text: read_save,
  on.outside_change: history.forget(),
)

live other_tabs = storage.watch(storage_key, on.outside_change: catch_up())

pub live meeting = match @standing {
  :saved => @slot.value
  :unsaved(mine) | :in_conflict(mine) => mine.meeting
}

pub live is_unsaved = @standing is not :saved
pub live has_conflict = @standing is :in_conflict(_)

// The sample stands in for a save that can't be read, until another is saved in its place.
pub live is_unreadable = @slot.is_unreadable

// A tab that was frozen has missed what others saved meanwhile, and would save over it. So whatever
// is about to save, or to decide whether to, starts from one of these two.
pub fn latest() -> Meeting {
  catch_up()
  @meeting
}

pub fn finds_conflict() -> Bool {
  catch_up()
  @has_conflict
}

fn catch_up() {
  @slot.read_again()
  match @standing {
    :unsaved(mine) if mine.is_overtaken() => @standing = :in_conflict(mine)
    :in_conflict(mine) if not mine.is_overtaken() => @standing = :unsaved(mine)
    else => {}
  }
}

fn Unsaved.is_overtaken(self) -> Bool {
  Storage.get(:local, storage_key) is some(text)
    and text != @replaceable
    and text != json.encode(@meeting)
}

pub fn save(changed: Meeting) {
  if @standing is :in_conflict(mine) {
    @standing = :in_conflict(Unsaved { meeting: changed, replaceable: mine.replaceable })
  } else {
    overwrite(changed)
  }
}

pub fn keep_this_copy() { overwrite(copy @meeting) }

pub fn keep_other_copy() {
  catch_up()
  text = Storage.get(:local, storage_key) else return

  // A newer page may have saved it, and the slot only drops its own value for one that it's given.
  other = read_save(text) else return Nav.reload()
  history.forget()
  overwrite(other)
}

fn overwrite(kept: Meeting) {
  @slot.set(kept)
  @standing = if @slot.has_failed {
    :unsaved(Unsaved { meeting: kept, replaceable: Storage.get(:local, storage_key) })
  } else {
    :saved
  }
}

fn read_save(text: Str) -> Meeting? {
  read_meeting(text) catch _ { none }
}
