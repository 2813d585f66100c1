// What each ball did to the prices, worked out again from the balls that have landed.
import ./ball { Ball }
import ./basket { Basket }
import ./prices { Prices }

// `before` has the prices as the ball came down, which may not be those that it was paid at.
pub data Landing { ball: Ball, before: Prices, after: Prices }

pub fn replay(landed: [Ball]) -> List<Landing> {
  var landings = List<Landing>()
  for ball in landed {
    before = landings.last()?.after else Prices()
    landings.push(Landing { ball, before, after: before.after(ball.ending()) })
  }

  landings
}

// The baskets that got dearer, and by how much.
pub fn Landing.gains(self) -> List<(Basket, Int)> {
  Basket.all
    .map(basket => (basket, @after.of(basket) - @before.of(basket)))
    .filter(((_, gain)) => gain > 0)
}
