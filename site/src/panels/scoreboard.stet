// The children from first to last, each with what their nine balls have won so far.
import ../rules/children { Child, Lineup }
import ../rules/game { round_count }
import ../rules/standings { Standing }

pub view Scoreboard(rows: [Standing], lineup: Lineup) {
  <ol class="scoreboard" aria-label="Scores">
    for row in rows { <Row row={row} child={lineup.child(row.seat)}/> }
  </ol>
}

view Row(row: Standing, child: Child) {
  <li class="seat-{row.seat}">
    <strong class="who named">{child.name()}</strong>
    <small class="hand">"{child.wobble().label} aim"</small>
    <strong class="total">"{row.stickers}"</strong>
    <div class="balls">
      for round in 0..round_count {
        if row.balls.get(round) is some(ball) {
          <span class="rolled of-{ball.ending()?.name else "none"}">"{ball.stickers()}"</span>
        } else {
          <span></span>
        }
      }
    </div>
  </li>
}
