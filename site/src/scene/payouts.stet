// What a landing sets off: the winnings float up, and stickers fly to the baskets that gain.
import ../on_show { afterglow }
import ../rules/basket { Basket }
import ../rules/history { Landing }
import ../rules/point { Point }
import ./layout { mouth_of, moved_to, on_screen }
import ./pose { arc, part }

// How long a sticker takes to reach its new basket, and how long a whole stream takes to set out.
const travel_time = 600
const stream_time = 450

pub view Payouts(landings: [Landing], clock: Int, tags: [Point]) {
  for i, landing in landings key i {
    age = clock - landing.ball.lands_at()
    if age < afterglow { <Payout landing={landing} age={age} tags={tags}/> }
  }
}

view Payout(landing: Landing, age: Int, tags: [Point]) {
  live ball = landing.ball
  live gains = landing.gains()

  if @ball.ending() is some(basket) {
    for (other, gain) in @gains key other {
      <Stream from={basket} to={other} count={gain} age={age} tags={tags}/>
      <g transform={moved_to(tags[Int(other)] + Point { x: -30.0, y: 7.0 })}>
        <text class="gain">"+{gain}"</text>
      </g>
    }
    <g class="seat-{@ball.seat}" transform={moved_to(mouth_of(basket))}>
      <circle class="burst" r={basket.radius}/>
      <text class="winnings" y="12">"+{@ball.stickers()}"</text>
    </g>
  } else {
    <g class="seat-{@ball.seat}" transform={moved_to(on_screen(@ball.throw().fly().end))}>
      <text class="winnings missed">"miss"</text>
    </g>
  }
}

// There's one dot for each sticker that moves.
view Stream(from: Basket, to: Basket, count: Int, age: Int, tags: [Point]) {
  for sticker in 0..count {
    along = part(age - sticker * stream_time / count, travel_time)
    if 0.0 < along < 1.0 {
      place = tags[Int(from)].toward(tags[Int(to)], along) - Point { y: arc(along) * 50.0 }
      <circle class="moving of-{from.name}" cx={place.x} cy={place.y} r="6"/>
    }
  }
}
