// How the solo player has done against each set of rivals, and each friend in their games together.
// The browser keeps the two apart, so that no name can reach a set of rivals' record.
import storage
import ./rules/ball { Ball }
import ./rules/children { Lineup, Seat }
import ./rules/record { Record, count_game, friend_record }

live alone = storage.slot("records", Map<Text, Record>())
live together = storage.slot("people", Map<Text, Record>())

pub fn add_game(lineup: Lineup, landed: [Ball]) { count(lineup, landed) }
pub fn add_left_game(lineup: Lineup) { count(lineup, none) }

fn count(lineup: Lineup, landed: [Ball]?) {
  if lineup.has_friends() {
    @together.change(records => count_game(edit records, lineup, landed))
  } else {
    @alone.change(records => count_game(edit records, lineup, landed))
  }
}

fn record_of(lineup: Lineup, seat: Seat) -> Record {
  key = lineup.record_key(seat)
  if lineup.has_friends() { return friend_record(@together.value, key) }
  @alone.value.get(key) else Record {}
}

fn wins(tally: Record) -> Text { "{tally.won} of {tally.played.with_noun("game", "games")}" }

fn about_you(tally: Record) -> Text {
  if tally.played == 0 { return "No games against them yet." }
  "You've won {wins(tally)}." + (if tally.best == 0 { "" } else { " Your best is {tally.best}." })
}

fn about_friend(name: Str, tally: Record) -> Text {
  if tally.played == 0 { return "{name} has no games yet." }
  "{name} has won {wins(tally)}"
    + (if tally.best == 0 { "." } else { ", with a best of {tally.best}." })
}

pub view Summary(lineup: Lineup) {
  <div class="stack" style.gap="0.2rem">
    for seat in lineup.people() {
      tally = record_of(lineup, seat)
      <small class="record named muted">
        if lineup.has_friends() {
          {about_friend(lineup.child(seat).name(), tally)}
        } else {
          {about_you(tally)}
        }
      </small>
    }
  </div>
}
