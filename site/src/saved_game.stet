// The unfinished game, which is kept in the browser apart from the records.
import ./rules/diary { Diary }

pub const key = "game"

// What was saved when this tab last read or wrote it.
var known = Storage.get(:local, key)

// Returns whether it has changed, which means that another tab has changed it.
pub fn read_again() -> Bool {
  text = Storage.get(:local, key)
  if text == @known { return false }
  @known = text
  true
}

// This is none unless there's an unfinished game that can be read and keeps the rules.
pub fn unfinished() -> Diary? {
  diary = try Diary.read(try @known)
  if diary.game.is_under_way() { diary } else { none }
}

// If the browser refuses, the older copy has to go, or a reload would take back the balls since.
pub fn save(diary: Diary) {
  text = diary.write()
  if Storage.set(:local, key, text) { @known = text } else { _ = remove() }
}

// Returns whether it's gone.
pub fn remove() -> Bool {
  if Storage.set(:local, key, none) { @known = none }
  @known is none
}
