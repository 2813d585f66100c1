// The end of a game.
import fields
import extra/data_table { column }
import widgets/dialog
import ../rules/children { Lineup }
import ../rules/standings { Standing }
import ../rules/verdict { expected_stickers, headline, judgment }
import ../scene/sticker { Sticker }

data Result { seat: Int, place: Int, name: Text, stickers: Int, expected: Int, luck: Int }
Result is fields.Fields

fn result_of(row: Standing, lineup: Lineup) -> Result {
  (seat, place, stickers) = (row.seat, row.place, row.stickers)
  expected = expected_stickers(row.balls)
  Result {
    seat,
    place,
    name: lineup.child(seat).name(),
    stickers,
    expected,
    luck: stickers - expected,
  }
}

pub view Results(rows: List<Standing>, lineup: Lineup, on.close, on.replay) {
  live yours =
    rows.first_where(row => lineup.is_person(row.seat)) else panic("the player has a row")

  <dialog.Dialog class="results" aria-label="Results" on.close={on.close()}>
    // The heading takes the focus, so that a late press of Space doesn't start another game.
    <h2 tabindex="-1" autofocus>{headline(rows, lineup)}</h2>
    <div class="album" aria-hidden="true">
      for round, ball in @yours.balls key round {
        <div><Sticker ending={ball.ending()}/><small>"{ball.stickers()}"</small></div>
      }
    </div>
    <p class="summary">
      "You take home " <strong>{@yours.stickers.with_noun("sticker", "stickers")}</strong>
      ". Your aims were worth "
      <strong>"{judgment(@yours.balls)}%"</strong>
      " of the best on offer."
    </p>
    <Table results={rows.map(row => result_of(row, lineup))}/>
    <small class="muted">"Expected is what the same aims win on average. The rest is luck."</small>
    <footer>
      <button on.click={on.close()}>"Back to the alley"</button>
      <button class="primary" on.click={on.replay()}>"Play again"</button>
    </footer>
  </dialog.Dialog>
}

view Table(results: List<Result>) {
  live columns = [
    column("name", "Child", sortable: false),
    column("stickers", "Stickers", sortable: false, numeric: true),
    column("expected", "Expected", sortable: false, numeric: true),
    column("luck", "Luck", sortable: false, numeric: true),
  ]
  live table = data_table.table(results, result => result.name, @columns)

  <data_table.Table table={@table} label="Final scores" cards={false}>
    view cell(result, field) {
      match field {
        "name" => <strong class="child seat-{result.seat}">"{result.place}. {result.name}"</strong>
        "luck" if result.luck > 0 => "+{result.luck}"
        else => "{@table.cell_text(result, field)}"
      }
    }
  </data_table.Table>
}
