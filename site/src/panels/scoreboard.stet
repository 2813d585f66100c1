// The children from first to last, each with what their nine balls have won so far.
import widgets/floating
import widgets/menus
import ../referee
import ../rules/children { Child, Lineup, Seat }
import ../rules/game { round_count }
import ../rules/hand { Hand }
import ../rules/standings { Standing }

pub view Scoreboard(rows: [Standing], lineup: Lineup) {
  <ol class="scoreboard" aria-label="Scores">
    for row in rows { <Row row={row} child={lineup.child(row.seat)}/> }
  </ol>
}

view Row(row: Standing, child: Child) {
  // The game changes on every frame, and this hardly ever does.
  live is_changeable = referee.game.can_change_hand(row.seat)

  <li class="seat-{row.seat}">
    <strong class="who named">{child.name()}</strong>
    if @is_changeable {
      <HandPicker seat={row.seat} child={child}/>
    } else {
      <small class="hand">"{child.hand().label} aim"</small>
    }
    <strong class="total">"{row.stickers}"</strong>
    <div class="balls">
      for round in 0..round_count {
        if row.balls.get(round) is some(ball) {
          <span class="rolled of-{ball.ending()?.name else "none"}">"{ball.stickers()}"</span>
        } else {
          <span></span>
        }
      }
    </div>
  </li>
}

view HandPicker(seat: Seat, child: Child) {
  // A pointer leaves the focus on the box around the button, from where Space rolls. To put it on
  // anything else could scroll the button away.
  fn focus_box() { Window.focus("picker-{seat}") }

  fn choose(hand: Hand, picked_with: menus.PickedWith) {
    referee.change_hand(seat, hand)
    if picked_with == :pointer { focus_box() }
  }

  // No key gets from the button or its list to the game.
  <div
    id="picker-{seat}"
    class="picker"
    tabindex="-1"
    on.keydown={if not event.target_is_self { event.stop_propagation() }}
  >
    <menus.Select
      class="hand"
      placement={floating.Placement { align: :center }}
      aria-label="{child.name()}'s hand"
      on.mousedown.prevent={focus_box()}
    >
      view label() {
        <span>{child.hand().label}<span class="word">" aim"</span></span>
      }
      for hand in Hand.all {
        <menus.Option selected={hand == child.hand()} on.click={choose(hand, value)}>
          {hand.label}
        </menus.Option>
      }
    </menus.Select>
  </div>
}
