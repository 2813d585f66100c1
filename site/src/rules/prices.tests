fn listed(prices: Prices) -> List<Int> { Basket.all.map(basket => prices.of(basket)) }

test "a hit moves half of a price to the three baskets that have been missed for longest" {
  var prices = Prices()
  prices.hit(:apple)
  expect listed(prices) == [32, 26, 25, 20, 18, 18, 15, 15, 13, 13, 5]

  // The Crown was first in the queue, so the Star moves up to take a share.
  prices.hit(:crown)
  expect listed(prices) == [16, 32, 30, 25, 18, 18, 15, 15, 13, 13, 5]
  expect Basket.all.filter(basket => prices.is_rising(basket)) == [:moon, :rocket, :star]
}

test "a basket that's hit again and again still pays one sticker" {
  var prices = Prices()
  for _ in 0..10 { prices.hit(:apple) }
  expect prices.of(:apple) == 1
}

test "five hits take the Apple down to 1, and the fifth moves no price" {
  var prices = Prices()
  for price in [5, 3, 2, 1] {
    prices.hit(:apple)
    expect prices.of(:apple) == price
  }

  expect listed(prices.after(:apple)) == listed(prices)
}

test "the payout is nothing for a miss, and the basket's price for a hit" {
  expect Prices().payout(none) == 0
  expect Prices().payout(:star) == 20
}

// The model keeps the time of each basket's last hit, and deals the stickers one at a time.
test "prices match a plain model" (hits: List<Basket>) {
  var prices = Prices()
  var amounts = listed(prices)
  var last_hit = List.filled_by(11, i => i - 11)
  for time, basket in hits {
    prices.hit(basket)
    last_hit[Int(basket)] = time
    coldest = Basket.all.sorted_by(other => last_hit[Int(other)])
    for sticker in 0..amounts[Int(basket)] / 2 {
      amounts[Int(basket)] -= 1
      amounts[Int(coldest[sticker % 3])] += 1
    }

    expect listed(prices) == amounts
  }
}
