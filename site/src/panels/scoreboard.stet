// The children from first to last, each with what their nine balls have won so far.
import widgets/menus
import ../referee
import ../rules/children { Child, Lineup, Seat }
import ../rules/game { round_count }
import ../rules/standings { Standing }
import ../rules/wobble { Wobble }

pub view Scoreboard(rows: [Standing], lineup: Lineup) {
  <ol class="scoreboard" aria-label="Scores">
    for row in rows { <Row row={row} child={lineup.child(row.seat)}/> }
  </ol>
}

view Row(row: Standing, child: Child) {
  <li id="score-{row.seat}" class="seat-{row.seat}" tabindex="-1">
    <strong class="who named">{child.name()}</strong>
    if referee.game.can_change_wobble(row.seat) {
      <HandPicker seat={row.seat} child={child}/>
    } else {
      <small class="hand">"{child.wobble().label} aim"</small>
    }
    <strong class="total">"{row.stickers}"</strong>
    <div class="balls">
      for round in 0..round_count {
        if row.balls.get(round) is some(ball) {
          <span class="rolled of-{ball.ending()?.name else "none"}">"{ball.stickers()}"</span>
        } else {
          <span></span>
        }
      }
    </div>
  </li>
}

view HandPicker(seat: Seat, child: Child) {
  // A pointer leaves the focus on the row, from where Space rolls. To put it on Roll would scroll a
  // phone away from the scores.
  fn focus_row() { Window.focus("score-{seat}") }

  fn choose(hand: Wobble, picked_with: menus.PickedWith) {
    referee.change_hand(seat, hand)
    if picked_with == :pointer { focus_row() }
  }

  // No key gets from here to the game.
  <div class="picker" on.keydown={event.stop_propagation()}>
    <menus.Select class="hand" aria-label="{child.name()}'s hand" on.mousedown.prevent={focus_row()}>
      view label() { "{child.wobble().label} aim" }
      for hand in Wobble.all {
        <menus.Option selected={hand == child.wobble()} on.click={choose(hand, value)}>
          {hand.label}
        </menus.Option>
      }
    </menus.Select>
  </div>
}
