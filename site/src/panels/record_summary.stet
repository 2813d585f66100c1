// A line for each person, which says how they've done in their games so far.
import ../records
import ../rules/children { Lineup }
import ../rules/record { Record }

fn wins(record: Record) -> Text { "{record.won} of {record.played.with_noun("game", "games")}" }

fn about_solo_player(record: Record) -> Text {
  if record.played == 0 { return "No games against them yet." }
  "You've won {wins(record)}."
    + (if record.best == 0 { "" } else { " Your best is {record.best}." })
}

fn about_friend(name: Str, record: Record) -> Text {
  if record.played == 0 { return "{name} has no games yet." }
  "{name} has won {wins(record)}"
    + (if record.best == 0 { "." } else { ", with a best of {record.best}." })
}

pub view RecordSummary(lineup: Lineup) {
  <div class="stack" style.gap="0.2rem">
    for seat in lineup.people() {
      record = records.record_of(lineup, seat)
      <small class="record named muted">
        match records.kind_in(lineup) {
          :solo => "{about_solo_player(record)}"
          :friend => "{about_friend(lineup.child(seat).name(), record)}"
        }
      </small>
    }
  </div>
}
