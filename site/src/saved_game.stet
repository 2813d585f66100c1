// The unfinished game, which is kept in the browser apart from the records.
import ./rules/diary { Diary }

const key = "game"

// This is none unless there's an unfinished game that can be read and keeps the rules.
pub fn load() -> Diary? {
  diary = try Diary.read(try Storage.get(:local, key))
  if diary.game.is_under_way() { diary } else { none }
}

// If the browser refuses, the older copy has to go, or a reload would take back the balls since.
pub fn save(diary: Diary) {
  if not Storage.set(:local, key, diary.write()) { _ = remove() }
}

// Returns whether it's gone.
pub fn remove() -> Bool {
  _ = Storage.set(:local, key, none)
  Storage.get(:local, key) is none
}
