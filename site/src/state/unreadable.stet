// A save that couldn't be read. It's kept until it's discarded, since its owner may be able to mend
// it.
import ./saving { storage_key }

pub var text: Text? = none

// The slot moves that text aside when it next saves.
live kept_under = if saving.is_unreadable { Text(storage_key) } else { "{storage_key}.unread" }

task find_text {
  restart on @kept_under

  @text = Storage.get(:local, @kept_under)
}

// In a conflict, another tab's work may have taken the text's place.
pub fn discard() {
  if saving.finds_conflict() { return }
  if Storage.set(:local, @kept_under, none) { @text = none }
}
