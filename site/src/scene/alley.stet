// The picture, from back to front. The sign and the player's dots lie over it.
import ../presses
import ../referee
import ../rules/flight { Throw }
import ../rules/point { Point }
import ../rules/wobble { Aim }
import ../session
import ./balls { Balls }
import ./baskets { Baskets, PriceTags }
import ./booth { Awning, Backdrop, Ramp }
import ./kids { Kids }
import ./layout { height, on_board, width }
import ./payouts { Payouts }
import ./rings { RivalSights }
import ./sights { Arrow, marks_of }
import ./tag_places { place_tags }

// Where on the board the mouse's button went down.
type MousePress = on_dots | off_dots

// This is none if the pointer isn't on the board.
fn aim_under(event: PointerEvent) -> Aim? {
  throw = Throw.at(try on_board(Point { x: event.x, y: event.y } * (width / event.width)))
  Aim.nearest(throw.line, throw.speed)
}

fn aim_at(event: PointerEvent) {
  if aim_under(event) is some(aim) { session.set_aim(aim.line, aim.speed) }
}

fn is_mouse(event: PointerEvent) -> Bool { not (event.touch or event.pen) }

fn is_old(event: PointerEvent) -> Bool { presses.is_old(:pointer(event.id)) }

fn follow(event: PointerEvent) {
  may_aim = if presses.is_down(event) { not is_old(event) } else { is_mouse(event) }
  if may_aim { aim_at(event) }
}

pub view Alley() {
  live balls = referee.game.balls_in_sight(session.afterglow)
  live marks = if session.shows_dots { marks_of(session.hand, session.aim) } else { [] }
  live tags = place_tags(@marks)

  // A mouse rolls if the dots are at it both as it's pressed and as it's let go. A finger or a pen
  // hides the dots, so it only aims.
  var press: MousePress? = none
  var will_roll = false

  fn begin_press(event: PointerEvent) {
    @press = none
    @will_roll = false
    if is_mouse(event) and event.button == 0 and aim_under(event) is some(aim) {
      @press = if aim == session.aim { :on_dots } else { :off_dots }
    }

    aim_at(event)
  }

  fn end_press(event: PointerEvent) {
    @will_roll = false
    if not is_mouse(event) { return }
    if @press is some(press) and not is_old(event) and aim_under(event) is some(aim) {
      @will_roll = press == :on_dots and aim == session.aim
      aim_at(event)
    }

    @press = none
  }

  // The roll waits for the click, which Stet drops if it's the second half of a double click that
  // began on a dialog.
  <div
    role="presentation"
    on.click={
      if @will_roll { session.roll() }
      @will_roll = false
    }
  >
    <svg
      id="alley"
      viewBox="0 0 {width} {height}"
      role="img"
      aria-label="The alley"
      class.loaded={session.can_roll}
      on.pointermove={follow(event)}
      on.pointerdown={begin_press(event)}
      on.pointerup={end_press(event)}
      on.pointercancel={if is_mouse(event) { @press = none }}
    >
      <Backdrop/>
      <Balls balls={@balls} clock={referee.game.clock} are_falling={true}/>
      <Baskets/>
      <Ramp/>
      <Awning/>
      if not referee.game.is_over() {
        <RivalSights tags={@tags} dots={@marks}/>
        if session.has_ball { <Arrow seat={session.player} aim={session.aim}/> }
      }
      <Payouts landings={session.landings} clock={referee.game.clock} tags={@tags}/>
      <PriceTags prices={session.prices} places={@tags}/>
      <Balls balls={@balls} clock={referee.game.clock} are_falling={false}/>
      <Kids game={referee.game}/>
    </svg>
  </div>
}
