// How the player has done against each set of rivals, which is kept in the browser.
import storage
import ./rules/children { Lineup }
import ./rules/record { Record }
import ./rules/standings { Standing }

live saved = storage.slot("records", Map<Text, Record>())

fn against(lineup: Lineup) -> Record {
  @saved.value.get(lineup.record_key(lineup.people()[0])) else Record {}
}

pub fn add_game(lineup: Lineup, yours: Standing) {
  @saved.change(
    records => records.get_or_insert(lineup.record_key(lineup.people()[0]), Record {}).add(yours)
  )
}

pub fn add_left_game(lineup: Lineup) {
  @saved.change(
    records => records.get_or_insert(lineup.record_key(lineup.people()[0]), Record {})
      .add_left_game()
  )
}

pub view Summary(lineup: Lineup) {
  live tally = against(lineup)

  <small class="record muted">
    if @tally.played == 0 {
      "No games against them yet."
    } else {
      "You've won {@tally.won} of {@tally.played.with_noun("game", "games")}."
      if @tally.best != 0 { " Your best is {@tally.best}." }
    }
  </small>
}
