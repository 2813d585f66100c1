const middle = Aim { line: 0, speed: 60 }

test "no hand pulls to one side" {
  for wobble in Wobble.all {
    throws = wobble.throws(middle)
    expect throws.sum(throw => throw.line) == 0
    expect throws.sum(throw => throw.speed - 60) == 0
  }
}

test "the slips are as spread out as their wobble says" {
  for wobble in Wobble.all {
    squares = wobble.throws(middle).sum(throw => throw.line.pow(2) + (throw.speed - 60).pow(2))
    expect (F64(squares) / 100.0).sqrt().is_near(wobble.spread, 0.15)
  }
}

test "a slip is the same wherever the aim is" (wobble: Wobble, aim: Aim, luck: Luck) {
  (throw, from_middle) = (wobble.throw(aim, luck), wobble.throw(middle, luck))
  expect throw.line - aim.line == from_middle.line
  expect throw.speed - aim.speed == from_middle.speed - 60
}

test "every hand wobbles as much in line as in speed" {
  for wobble in Wobble.all {
    in_line = wobble.throws(middle).sum(throw => throw.line.pow(2))
    in_speed = wobble.throws(middle).sum(throw => (throw.speed - 60).pow(2))
    expect (F64(in_line) / F64(in_speed)).sqrt().is_near(1.0, 0.1)
  }
}

test "a fair hand's fifty dots are all in different places" {
  expect Set.of(Wobble.fair.throws(middle)).size == 50
}

test "the chances of an aim add up to 100%" (wobble: Wobble, aim: Aim) {
  hits = Basket.all.sum(basket => wobble.percent_chance(aim, basket))
  expect hits + wobble.percent_chance(aim, none) == 100
}

test "an aim is worth each price times its chance" (wobble: Wobble, aim: Aim, hits: List<Basket>) {
  var prices = Prices()
  for basket in hits { prices.hit(basket) }
  hundredths = Basket.all.sum(basket => prices.of(basket) * wobble.percent_chance(aim, basket))
  expect on_average(wobble.worth(aim, prices)) == F64(hundredths) / 100.0
}

test "a sharp hand can't miss the Apple, and a wild one often misses the Crown" {
  expect Wobble.sharp.percent_chance(Aim { line: 0, speed: 34 }, :apple) == 100
  expect Wobble.wild.percent_chance(Aim { line: 0, speed: 92 }, :crown) < 35
}

expect Aim.nearest(-70, 300) == Aim { line: -50, speed: 100 }
expect Aim.nearest(7, 0) == Aim { line: 7, speed: 20 }
