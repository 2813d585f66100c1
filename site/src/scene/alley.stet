// The picture, from back to front. The sign and a person's dots lie over it.
import ../input/aims
import ../on_show { balls_in_sight }
import ../presses
import ../referee
import ../rules/flight { Throw }
import ../rules/hand { Aim }
import ../rules/point { Point }
import ../session
import ./balls { Balls }
import ./baskets { Baskets, PriceTags }
import ./booth { Awning, Backdrop, Ramp }
import ./kids { Kids }
import ./layout { height, on_board, width }
import ./payouts { Payouts }
import ./rings { RivalSights }
import ./sights { Arrow, marks_of }
import ./tag_places { place_tags }

// What a click on the board does.
type Click = aims | rolls

// This is none if the pointer isn't on the board.
fn aim_under(event: PointerEvent) -> Aim? {
  throw = Throw.at(try on_board(Point { x: event.x, y: event.y } * (width / event.width)))
  Aim.nearest(throw.line, throw.speed)
}

fn is_mouse(event: PointerEvent) -> Bool { not (event.touch or event.pen) }
fn is_old(event: PointerEvent) -> Bool { presses.is_old(:pointer(event.id)) }

// A finger or a pen sets the aim, where a mouse only points.
fn aim_at(event: PointerEvent) {
  if is_mouse(event) { return aims.point(aim_under(event)) }
  if aim_under(event) is some(aim) { aims.set(aim.line, aim.speed) }
}

fn follow(event: PointerEvent) {
  may_aim = if presses.is_down(event) { not is_old(event) } else { is_mouse(event) }
  if may_aim { aim_at(event) }
}

// A finger or a pen hides the dots, so only a mouse clicks.
fn click_at(event: PointerEvent) -> Click? {
  if not is_mouse(event) { return none }
  if (try aim_under(event)) == aims.current { :rolls } else { :aims }
}

pub view Alley() {
  live balls = balls_in_sight(referee.game)
  live marks = if session.shows_dots { marks_of(session.hand_on_show, aims.current) } else { [] }
  live tags = place_tags(@marks)

  // A mouse rolls if the dots are at it both as it's pressed and as it's let go.
  var pressed: Click? = none
  var released: Click? = none

  fn press(event: PointerEvent) {
    @pressed = if event.button == 0 { click_at(event) } else { none }
    @released = none
    aim_at(event)
  }

  fn release(event: PointerEvent) {
    @released = none
    if not is_mouse(event) { return }
    if @pressed is some(first) and not is_old(event) and click_at(event) is some(last) {
      @released = if first == last { last } else { :aims }
      aim_at(event)
    }

    @pressed = none
  }

  // Both wait for the click, which Stet drops if it's the second half of a double click that began
  // on a dialog.
  <div
    role="presentation"
    on.click={
      if @released is not none { aims.keep() }
      if @released == :rolls { session.roll() }
      @released = none
    }
  >
    <svg
      id="alley"
      viewBox="0 0 {width} {height}"
      role="img"
      aria-label="The alley"
      class.loaded={session.can_roll}
      on.pointermove={follow(event)}
      on.pointerdown={press(event)}
      on.pointerup={release(event)}
      on.pointerleave={if is_mouse(event) { aims.point(none) }}
      on.pointercancel={if is_mouse(event) { @pressed = none }}
    >
      <Backdrop/>
      <Balls balls={@balls} clock={referee.game.clock} are_falling={true}/>
      <Baskets/>
      <Ramp/>
      <Awning/>
      if not referee.game.is_over() {
        <RivalSights tags={@tags} dots={@marks}/>
        if session.has_ball {
          <Arrow seat={session.person_on_show} aim={aims.current}/>
        }
      }
      <Payouts landings={session.landings} clock={referee.game.clock} tags={@tags}/>
      <PriceTags prices={session.prices} places={@tags}/>
      <Balls balls={@balls} clock={referee.game.clock} are_falling={false}/>
      <Kids game={referee.game}/>
    </svg>
  </div>
}
