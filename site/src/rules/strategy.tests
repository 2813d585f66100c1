import ./basket { Basket }

fn target(hand: Hand, prices: Prices) -> Basket? { best_aim(hand, prices).exactly().ending() }

test "at the same prices, a sharp hand goes for a small basket and a wild one doesn't" {
  expect target(:sharp, Prices()) == :crown
  expect target(:very_wild, Prices()) != :crown
}

test "a rival gives up on a basket once its price has dropped" {
  var prices = Prices()
  prices.hit(:crown)

  // These two are the same size, and now both pay 29.
  expect target(:sharp, prices) is some(:moon | :rocket)
}
