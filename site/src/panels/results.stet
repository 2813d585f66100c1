// The end of a game.
import fields
import extra/data_table { column }
import widgets/dialog
import ../rules/children { Lineup }
import ../rules/standings { Standing }
import ../rules/verdict { expected_stickers, headline, judgment, only_hand }
import ../scene/sticker { Sticker }

data Result { seat: Int, place: Int, name: Text, stickers: Int, expected: Int, luck: Int }
Result is fields.Fields

fn result_of(row: Standing, lineup: Lineup) -> Result {
  (seat, place, stickers) = (row.seat, row.place, row.stickers)
  expected = expected_stickers(row.balls)
  Result {
    seat,
    place,
    name: lineup.child(seat).name(),
    stickers,
    expected,
    luck: stickers - expected,
  }
}

pub view Results(rows: List<Standing>, lineup: Lineup, on.close, on.replay) {
  <dialog.Dialog
    class="results"
    class.shared={lineup.has_friends()}
    aria-label="Results"
    on.close={on.close()}
  >
    // The heading takes the focus, so that a late press of Space doesn't start another game.
    <h2 class="named" tabindex="-1" autofocus>{headline(rows, lineup)}</h2>
    for row in rows {
      if lineup.is_person(row.seat) { <Haul row={row} lineup={lineup}/> }
    }
    <Table results={rows.map(row => result_of(row, lineup))}/>
    <small class="muted">"Expected is what the same aims win on average. The rest is luck."</small>
    <footer>
      <button on.click={on.close()}>"Back to the alley"</button>
      <button class="primary" on.click={on.replay()}>"Play again"</button>
    </footer>
  </dialog.Dialog>
}

// A person's nine balls, and how well they were aimed.
view Haul(row: Standing, lineup: Lineup) {
  live child = lineup.child(row.seat)
  live stickers = row.stickers.with_noun("sticker", "stickers")
  live percent = judgment(row.balls)
  live hands = only_hand(row.balls).map(hand => "a {hand.label} hand") else "their hands"

  <section class="haul seat-{row.seat}">
    <div class="album" aria-hidden="true">
      for round, ball in row.balls key round {
        <div><Sticker ending={ball.ending()}/><small>"{ball.stickers()}"</small></div>
      }
    </div>
    <p class="summary named">
      if lineup.has_friends() {
        <strong>{@child.name()}</strong> " takes home " <strong>{@stickers}</strong>
        ", with aims worth "
        <strong>"{@percent}%"</strong>
        " of the best for {@hands}."
      } else {
        "You take home " <strong>{@stickers}</strong>
        ". Your aims were worth " <strong>"{@percent}%"</strong> " of the best on offer."
      }
    </p>
  </section>
}

view Table(results: List<Result>) {
  live columns = [
    column("name", "Child", sortable: false),
    column("stickers", "Stickers", sortable: false, numeric: true),
    column("expected", "Expected", sortable: false, numeric: true),
    column("luck", "Luck", sortable: false, numeric: true),
  ]
  live table = data_table.table(results, result => result.name, @columns)

  <data_table.Table table={@table} label="Final scores" cards={false}>
    view cell(result, field) {
      match field {
        "name" => <strong class="child named seat-{result.seat}">
          "{result.place}. {result.name}"
        </strong>
        "luck" if result.luck > 0 => "+{result.luck}"
        else => "{@table.cell_text(result, field)}"
      }
    }
  </data_table.Table>
}
