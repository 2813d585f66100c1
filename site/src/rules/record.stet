// How someone has done: a friend in all their games, or the solo player against one set of rivals.
import json { Json }
import maps
import ./ball { Ball }
import ./children { Lineup, Seat, seat_count }
import ./names { key_of }
import ./standings { Standing, score, standing }

pub data Record { played: Int = 0, won: Int = 0, best: Int = 0 }
pub Record is Json

// A shared first place counts as a win.
pub fn Record.add(edit self, yours: Standing) {
  claim @played == min(old @played + 1, Int.max_value())
  claim @won == min(old @won + Int(yours.place == 1), Int.max_value())
  claim @best == max(old @best, yours.stickers)

  // A record is read from the browser's storage, so it may hold any numbers at all.
  claim never panics

  @played = @played.saturating_add(1)
  if yours.place == 1 { @won = @won.saturating_add(1) }
  @best = max(@best, yours.stickers)
}

// A game that's left is played and not won, whatever the scores were.
pub fn Record.add_left_game(edit self) {
  claim @played == min(old @played + 1, Int.max_value())
  claim @won == old @won and @best == old @best
  claim never panics

  @played = @played.saturating_add(1)
}

// A friend's record. Earlier versions of the page took some spellings of a name for different
// people, so it may be saved in several parts.
pub fn friend_record(records: Map<Text, Record>, key: Str) -> Record {
  // Each game and win that's saved under the name counts once, and no other does.
  spec own = records.filter((saved, _) => key_of(saved) == key).values()
  claim result.played == own.sum(part => part.played).clamp(Int.min_value(), Int.max_value())
  claim result.won == own.sum(part => part.won).clamp(Int.min_value(), Int.max_value())
  claim every part in own { part.best <= result.best }
  claim if own.is_empty() {
    result.best == 0
  } else {
    any part in own { part.best == result.best }
  }

  parts = records.filter((saved, _) => key_of(saved) == key)
  Record {
    played: nearest_int(maps.sum(parts, part => part.played)),
    won: nearest_int(maps.sum(parts, part => part.won)),
    best: parts.values().map(part => part.best).max() else 0,
  }
}

// A count that can go no higher stays there, as it does in `add`.
fn nearest_int(count: i128) -> Int { Int(count.clamp(Int.min_value(), Int.max_value())) }

// How a game came to an end.
pub type Outcome = finished(landed: [Ball]) | left

// Counts a game for each person in it.
pub fn count_game(edit records: Map<Text, Record>, lineup: Lineup, outcome: Outcome) {
  // Each person's record gains this one game.
  claim every seat: Seat {
    if lineup.is_person(seat) {
      key = lineup.record_key(seat)
      records.get(key) == with_game((old records).get(key) else Record {}, seat, outcome)
    }
  }

  // Nobody else's changes, and nobody else gets one.
  claim every key: Text {
    records.get(key) == (old records).get(key)
      or any seat: Seat { lineup.is_person(seat) and lineup.record_key(seat) == key }
  }

  for seat in 0..seat_count {
    invariant every other: Seat {
      if lineup.is_person(other) {
        key = lineup.record_key(other)
        before = (old records).get(key)
        if other < seat {
          records.get(key) == with_game(before else Record {}, other, outcome)
        } else {
          records.get(key) == before
        }
      }
    }

    if not lineup.is_person(seat) { continue }
    edit record = records.get_or_insert(lineup.record_key(seat), Record {})
    match outcome {
      :finished(landed) => record.add(standing(landed, seat))
      :left => record.add_left_game()
    }
  }
}

spec fn with_game(before: Record, seat: Seat, outcome: Outcome) -> Record {
  played = min(before.played + 1, Int.max_value())
  :finished(balls) = outcome else return Record { ..before, played }
  is_win = every other: Seat { score(balls, other) <= score(balls, seat) }
  Record {
    played,
    won: min(before.won + Int(is_win), Int.max_value()),
    best: max(before.best, score(balls, seat)),
  }
}

test "only a first place is a win, and the best score needn't be a winning one" {
  var record = Record {}
  record.add(Standing { seat: 1, place: 2, stickers: 210, balls: [] })
  record.add(Standing { seat: 1, place: 1, stickers: 180, balls: [] })
  record.add(Standing { seat: 1, place: 4, stickers: 90, balls: [] })
  expect record == Record { played: 3, won: 1, best: 210 }
}

test "a friend's records that add up to more than a count can hold stay at the most" {
  var records = Map<Text, Record>()
  records["ali"] = Record { played: Int.max_value(), won: 1, best: 9 }
  records["alı"] = Record { played: 2, won: 2, best: 7 }
  expect friend_record(records, "ali") == Record { played: Int.max_value(), won: 3, best: 9 }
}
