// Where a person is aiming, and how much they wobble.
import ../rules/children { Lineup, Seat }
import ../rules/flight { highest_speed, step, widest_line }
import ../rules/hand { Aim, Hand }
import ../rules/point { Point }
import ./layout { height, moved_to, on_screen, starting_spot, takeoff, width }

pub fn target_of(aim: Aim) -> Point { on_screen(aim.exactly().touchdown()) }

// Where a person's ball could come down.
pub fn dots_of(hand: Hand, aim: Aim) -> List<Point> {
  hand.throws(aim).map(throw => on_screen(throw.touchdown()))
}

// A sharp hand's dots lie so close together that they'd cover a smaller cross.
fn cross_arm(hand: Hand) -> F64 {
  if hand == :sharp { 31.0 } else { 26.0 }
}

// What the tags keep clear of: the dots, and a dot's worth of each corner of the cross.
pub fn marks_of(hand: Hand, aim: Aim) -> List<Point> {
  far = cross_arm(hand) - 5.0
  corners = [(-far, -far), (-far, far), (far, -far), (far, far)]
  dots_of(hand, aim) + corners.map(((x, y)) => target_of(aim) + Point { x, y })
}

// The page has room beside the picture for a fair hand's dots. This is how much more it takes for
// the wildest of these people's hands and the one on show, on each side, as a percentage of the
// whole width.
pub fn room_for_dots(lineup: Lineup, on_show: Hand) -> F64 {
  furthest = lineup.people().map(seat => reach(lineup.child(seat).hand())).max() else 0
  more = F64(max(0, max(furthest, reach(on_show)) - reach(:fair))) * step
  100.0 * more / (width + 2.0 * more)
}

fn reach(hand: Hand) -> Int {
  hand.throws(Aim { line: widest_line, speed: highest_speed }).map(throw => throw.line).max() else 0
}

// There's a dot wherever the ball could come down, in the color of the basket that it would end in.
// They have a picture of their own, to lie over the alley and its sign, and to spill past its
// edges.
pub view PersonSight(hand: Hand, aim: Aim, is_ready: Bool) {
  live dots = dots_of(hand, aim)
  live arm = cross_arm(hand)

  <svg class="sight" class.resting={not is_ready} viewBox="0 0 {width} {height}" aria-hidden="true">
    // The dark surrounds are drawn first, so that none covers a neighbor.
    <path class="surrounds" d={@dots.map(dot => "M {dot.x} {dot.y} h 0").join(" ")}/>
    <g transform={moved_to(target_of(aim))}>
      <path class="cross" d="M {-@arm} 0 H {@arm} M 0 {-@arm} V {@arm}"/>
    </g>
    for slip, throw in hand.throws(aim) key slip {
      place = @dots[slip]
      <circle class="dot of-{throw.ending()?.name else "none"}" cx={place.x} cy={place.y} r="3.3"/>
    }
  </svg>
}

// The arrow points along the line, and grows with the speed. Its tremble is only for show: the slip
// is drawn at the release, so it can't be timed.
pub view Arrow(seat: Seat, aim: Aim) {
  start = starting_spot(seat)
  heading = takeoff(seat, target_of(aim)) - start
  degrees = heading.x.atan2(-heading.y).to_degrees()
  tip = -30 - aim.speed * 3 / 4

  <g class="heading seat-{seat}" transform="{moved_to(start)} rotate({degrees.to_fixed(1)})">
    <path class="arrow" d="M -5 -20 V {tip + 16} h -9 L 0 {tip - 4} L 14 {tip + 16} h -9 V -20 Z"/>
  </g>
}
