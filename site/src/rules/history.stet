// What each ball did to the prices, worked out again from the balls that have landed.
import ./ball { Ball }
import ./basket { Basket }
import ./prices { Prices }

// `before` has the prices as the ball came down, which may not be those that it was paid at.
pub data Landing { ball: Ball, before: Prices, after: Prices }

// The opening prices, moved by each of these balls in turn.
pub spec fn prices_after(landed: [Ball]) -> Prices {
  last = landed.last() else return Prices()
  prices_after(landed[..landed.size - 1]).after(last.ending())
}

pub fn replay(landed: [Ball]) -> List<Landing> {
  claim result.size == landed.size
  claim every i, landing in result {
    landing.ball == landed[i]
      and landing.before == prices_after(landed[..i])
      and landing.after == prices_after(landed[..i + 1])
  }

  var landings = List<Landing>()
  for ball in landed {
    before = landings.last()?.after else Prices()
    landings.push(Landing { ball, before, after: before.after(ball.ending()) })
  }

  landings
}

// The baskets that got dearer, and by how much.
pub fn Landing.gains(self) -> List<(Basket, Int)> {
  Basket.all
    .map(basket => (basket, @after.of(basket) - @before.of(basket)))
    .filter(((_, gain)) => gain > 0)
}
