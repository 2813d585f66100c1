// Where each rival is aiming, and how much they wobble.
import ../referee
import ../rules/children { Seat }
import ../rules/flight { step }
import ../rules/game { Game }
import ../rules/hand { Aim }
import ../rules/point { Point }
import ../rules/strategy { best_aim }
import ../session
import ./layout { lean, moved_to, on_board, starting_spot }
import ./sights { target_of }
import ./tag_places { touches_tag }

// A circle of this many spreads holds about half of a hand's slips.
const ring_spreads = 1.18
const badge_radius = 14.0

// Each rival has a pattern, from left to right. A later one's has gaps, so the very same ring can
// be seen under it, as happens when two rivals have the same hand.
type Pattern = solid | dashed | dotted

data Ring { key seat: Seat, pattern: Pattern, target: Point, radius: F64, is_sent: Bool }

// A rival with a ball follows the best bargain. Once it's rolled, the ring stays where it was sent.
fn ring_of(game: Game, seat: Seat, plan: Aim) -> Ring? {
  (aim, is_sent) = match game.ball_states[seat] {
    :held => (plan, false)
    :rolled(ball) => (ball.aim, true)
    :landed => return none
  }

  radius = game.child(seat).hand().spread * ring_spreads * step
  pattern = Pattern.all[game.lineup.rivals().count(other => other < seat)]
  Ring { seat, pattern, target: target_of(aim), radius, is_sent }
}

// A badge is on a stalk from its own ring. Both places are measured from the ring's middle.
data Badge { root: Point, place: Point }

fn Ring.badge_at(self, degrees: Int, stalk: Int) -> Badge {
  angle = F64(degrees).to_radians()
  root = Point { x: angle.cos(), y: angle.sin() * lean } * @radius
  Badge { root, place: root + Point { x: angle.cos(), y: angle.sin() } * F64(stalk) }
}

// Rivals often want the same basket, so each badge looks for a clear place, beginning on a side of
// its own. It matters most that no tag or other badge hides it.
fn place_badges(rings: [Ring], tags: [Point], dots: [Point]) -> List<Badge> {
  var badges = List<Badge>(), taken = List<Point>()
  for ring in rings {
    var best = ring.badge_at(0, 0), lowest_cost = Int.max_value()
    for stalk in 24..=84 by 15 {
      for turn in -180..180 by 15 {
        detour = stalk + turn.abs() / 6
        if detour >= lowest_cost { continue }
        badge = ring.badge_at(ring.seat * 55 - 175 + turn, stalk)
        place = ring.target + badge.place
        is_hidden = on_board(place) is none
          or tags.any(tag => touches_tag(tag, place, badge_radius))
          or taken.any(other => (other - place).length() < 2.0 * badge_radius + 4.0)
        is_crowded = dots.any(dot => (dot - place).length() < badge_radius + 5.0)
          or rings.any(other => (other.target - place).length() < other.radius + badge_radius)
          or tags.any(
            tag => touches_tag(tag, ring.target + badge.root.toward(badge.place, 0.25), 2.0)
          )
        cost = 1000 * Int(is_hidden) + 100 * Int(is_crowded) + detour
        if cost < lowest_cost { (best, lowest_cost) = (badge, cost) }
      }
    }

    badges.push(best)
    taken.push(ring.target + best.place)
  }

  badges
}

pub view RivalSights(tags: [Point], dots: [Point]) {
  live plans = session.lineup.rivals()
    .map(seat => (seat, best_aim(session.lineup.child(seat).hand(), session.prices)))
  live rings = @plans.filter_map(((seat, plan)) => ring_of(referee.game, seat, plan))
  live badges = place_badges(@rings, tags, dots)

  // The dark edges are drawn first, so that none covers another's ring.
  for i, ring in @rings {
    <g
      class="edge seat-{ring.seat}"
      class.filled={ring.is_sent}
      style.translate="{ring.target.x}px {ring.target.y}px"
    >
      <ellipse rx={ring.radius} ry={ring.radius * lean}/>
      <path d={stalk_of(@badges[i])}/>
    </g>
  }
  for i, ring in @rings {
    <g
      class="rival seat-{ring.seat}"
      class.sent={ring.is_sent}
      style.translate="{ring.target.x}px {ring.target.y}px"
    >
      <ellipse
        class="ring {ring.pattern.name}"
        rx={ring.radius}
        ry={ring.radius * lean}
        pathLength="24"
      />
      <path class="stalk" d={stalk_of(@badges[i])}/>
      <g class="badge" transform={moved_to(@badges[i].place)}>
        <circle r={badge_radius}/>
        <text y="6.5">{session.lineup.child(ring.seat).name().first_bytes(1)}</text>
      </g>
    </g>
    <Countdown seat={ring.seat}/>
  }
}

fn stalk_of(badge: Badge) -> Text {
  "M {badge.root.x} {badge.root.y} L {badge.place.x} {badge.place.y}"
}

// A ring closes around a rival's ball over the last moments before it's rolled.
const countdown_time = 2000

view Countdown(seat: Seat) {
  time_left = referee.game.time_to_roll(seat) else return

  if time_left >= countdown_time { return }
  <circle
    class="countdown seat-{seat}"
    transform="{moved_to(starting_spot(seat))} rotate(-90)"
    r="25"
    pathLength={countdown_time}
    stroke-dasharray="{countdown_time - time_left} {countdown_time}"
  />
}
