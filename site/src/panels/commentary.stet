// The latest balls in words, newest first. A screen reader reads each one out as it lands.
import ../rules/children { Lineup }
import ../rules/history { Landing }
import ../scene/sticker { Sticker }

const lines_shown = 4

fn headline(name: Str, landing: Landing) -> Text {
  basket = landing.ball.ending() else return "{name} missed"
  "{name} won {landing.ball.stickers()} in the {basket.label}"
}

fn detail(landing: Landing) -> Text {
  has_bounced = not landing.ball.throw().fly().rims.is_empty()
  basket = landing.ball.ending() else {
    return if has_bounced { "Off the rim, and out." } else { "No price moves." }
  }

  paid = landing.ball.stickers()
  (before, after) = (landing.before.of(basket), landing.after.of(basket))
  var words = if has_bounced { "In off a rim. " } else { "" }
  if paid != before { words.add("Rolled at {paid}, before it went to {before}. ") }
  words + (if after < before { "It drops to {after}." } else { "It can't drop any lower." })
}

pub view Commentary(landings: [Landing], lineup: Lineup) {
  <div class="commentary" role="log" aria-label="Latest balls">
    if landings.is_empty() {
      <p class="muted">
        "No ball has landed yet. A hit moves half of a price to three other baskets. "
        "Green arrows mark those next in line."
      </p>
    }
    for i in reverse max(0, landings.size - lines_shown)..landings.size {
      ball = landings[i].ball
      <div class="line seat-{ball.seat}">
        <Sticker ending={ball.ending()}/>
        <div>
          <strong class="named">{headline(lineup.child(ball.seat).name(), landings[i])}</strong>
          <small>{detail(landings[i])}</small>
        </div>
      </div>
    }
  </div>
}
