import ./basket { Basket }

fn target(wobble: Wobble, prices: Prices) -> Basket? { best_aim(wobble, prices).exactly().ending() }

test "at the same prices, a sharp hand goes for a small basket and a wild one doesn't" {
  expect target(:sharp, Prices()) == :crown
  expect target(:anywhere, Prices()) != :crown
}

test "a rival gives up on a basket once its price has dropped" {
  var prices = Prices()
  prices.hit(:crown)

  // These two are the same size, and now both pay 29.
  expect target(:sharp, prices) is some(:moon | :rocket)
}
