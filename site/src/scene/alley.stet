// The picture, from back to front. The sign and the player's dots lie over it.
import ../referee
import ../rules/flight { Throw }
import ../rules/point { Point }
import ../session
import ./balls { Balls }
import ./baskets { Baskets, PriceTags }
import ./booth { Awning, Backdrop, Ramp }
import ./kids { Kids }
import ./layout { height, on_board, width }
import ./payouts { Payouts }
import ./rings { RivalSights }
import ./sights { Arrow, marks_of }
import ./tag_places { place_tags }

// Returns false, and leaves the aim alone, if the pointer isn't on the board.
fn aim_at(event: PointerEvent) -> Bool {
  place = on_board(Point { x: event.x, y: event.y } * (width / event.width)) else return false
  throw = Throw.at(place)
  session.set_aim(throw.line, throw.speed)
  true
}

pub view Alley() {
  live balls = referee.game.balls_in_sight(session.afterglow)
  live marks = if session.shows_dots { marks_of(session.hand, session.aim) } else { [] }
  live tags = place_tags(@marks)

  // A mouse rolls if it's both pressed and let go on the board. A finger hides the dots, so it only
  // aims.
  var is_pressed = false

  // The roll waits for the click, which Stet drops if it's the second half of a double click that
  // began on a dialog.
  <div
    role="presentation"
    on.click={
      if @is_pressed { session.roll() }
      @is_pressed = false
    }
  >
    <svg
      id="alley"
      viewBox="0 0 {width} {height}"
      role="img"
      aria-label="The alley"
      class.loaded={session.can_roll}
      on.pointermove={if not (event.touch and session.is_press_old) { _ = aim_at(event) }}
      on.pointerdown={@is_pressed = aim_at(event) and event.button == 0 and not event.touch}
      on.pointerup={@is_pressed = @is_pressed and not session.is_press_old and aim_at(event)}
      on.pointercancel={@is_pressed = false}
    >
      <Backdrop/>
      <Balls balls={@balls} clock={referee.game.clock} are_falling={true}/>
      <Baskets/>
      <Ramp/>
      <Awning/>
      if not referee.game.is_over() {
        <RivalSights tags={@tags} dots={@marks}/>
        if session.has_ball { <Arrow seat={session.player} aim={session.aim}/> }
      }
      <Payouts landings={session.landings} clock={referee.game.clock} tags={@tags}/>
      <PriceTags prices={session.prices} places={@tags}/>
      <Balls balls={@balls} clock={referee.game.clock} are_falling={false}/>
      <Kids game={referee.game}/>
    </svg>
  </div>
}
