// The prices after each ball, stacked. The stack is always the same height, as their total is.
import ../rules/basket { Basket }
import ../rules/history { Landing }
import ../rules/prices { Prices, total }
import ../scene/sticker { Sticker }

const width = 360

// The Crown's band is on top. This is how far down a band begins, or for 11, where the last ends.
fn depth(prices: Prices, band: Int) -> Int { Basket.all[..band].sum(basket => prices.of(basket)) }

// The points along the top of a band, from the opening to now.
fn edge(history: [Prices], band: Int) -> List<Text> {
  List.filled_by(history.size, i => "{i * width / (history.size - 1)},{depth(history[i], band)}")
}

fn outline(history: [Prices], basket: Basket) -> Text {
  (edge(history, Int(basket)) + edge(history, Int(basket) + 1).reversed()).join(" ")
}

// Before the first ball, the opening prices run the whole way across.
fn price_history(landings: [Landing]) -> List<Prices> {
  if landings.is_empty() { return [Prices(), Prices()] }
  var history = landings.map(landing => landing.after)
  history.insert(0, Prices())
  history
}

pub view PriceChart(landings: [Landing]) {
  live history = price_history(landings)

  <svg
    class="chart"
    viewBox="0 0 {width} {total}"
    preserveAspectRatio="none"
    role="img"
    aria-label="How the {total} stickers have been shared among the baskets"
  >
    for basket in Basket.all {
      <polygon class="of-{basket.name}" points={outline(@history, basket)}>
        <title>{basket.label}</title>
      </polygon>
    }
  </svg>
  <div class="axis">
    <small>"Opening"</small>
    <small>"After {landings.size.with_noun("ball", "balls")}"</small>
  </div>
  <ul class="key" aria-label="The chart's bands, from top to bottom">
    for basket in Basket.all { <li><Sticker ending={basket}/>{basket.label}</li> }
  </ul>
}
