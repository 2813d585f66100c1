// How a solo player has done against each set of rivals, and each friend in their games together.
// The browser keeps the two kinds apart, so that no name can reach a set of rivals' record.
import storage
import ./rules/ball { Ball }
import ./rules/children { Lineup, Seat }
import ./rules/record { Outcome, Record, count_game, friend_record }

pub type Kind = solo | friend

// Browsers already hold records under these keys. The first dates from before friends could play.
live solo_records = storage.slot("records", Map<Text, Record>())
live friend_records = storage.slot("people", Map<Text, Record>())

// The kind of record that the people in a lineup have.
pub fn kind_in(lineup: Lineup) -> Kind {
  if lineup.has_friends() { :friend } else { :solo }
}

// These are two functions, so that the claims in app.stet can say who may call each.
pub fn add_finished_game(lineup: Lineup, landed: [Ball]) { count(lineup, :finished(landed)) }
pub fn add_left_game(lineup: Lineup) { count(lineup, :left) }

fn count(lineup: Lineup, outcome: Outcome) {
  match kind_in(lineup) {
    :solo => @solo_records.change(records => count_game(edit records, lineup, outcome))
    :friend => @friend_records.change(records => count_game(edit records, lineup, outcome))
  }
}

pub fn record_of(lineup: Lineup, seat: Seat) -> Record {
  key = lineup.record_key(seat)
  match kind_in(lineup) {
    :solo => @solo_records.value.get(key) else Record {}
    :friend => friend_record(@friend_records.value, key)
  }
}
