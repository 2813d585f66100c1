const middle = Aim { line: 0, speed: 60 }

test "no hand pulls to one side" {
  for hand in Hand.all {
    throws = hand.throws(middle)
    expect throws.sum(throw => throw.line) == 0
    expect throws.sum(throw => throw.speed - 60) == 0
  }
}

test "the slips are as spread out as their hand says" {
  for hand in Hand.all {
    squares = hand.throws(middle).sum(throw => throw.line.pow(2) + (throw.speed - 60).pow(2))
    expect (F64(squares) / 100.0).sqrt().is_near(hand.spread, 0.15)
  }
}

test "a slip is the same wherever the aim is" (hand: Hand, aim: Aim, slip: Slip) {
  (throw, from_middle) = (hand.throw(aim, slip), hand.throw(middle, slip))
  expect throw.line - aim.line == from_middle.line
  expect throw.speed - aim.speed == from_middle.speed - 60
}

test "every hand wobbles as much in line as in speed" {
  for hand in Hand.all {
    in_line = hand.throws(middle).sum(throw => throw.line.pow(2))
    in_speed = hand.throws(middle).sum(throw => (throw.speed - 60).pow(2))
    expect (F64(in_line) / F64(in_speed)).sqrt().is_near(1.0, 0.1)
  }
}

test "a fair hand's fifty dots are all in different places" {
  expect Set.of(Hand.fair.throws(middle)).size == 50
}

test "the chances of an aim add up to 100%" (hand: Hand, aim: Aim) {
  hits = Basket.all.sum(basket => hand.percent_chance(aim, basket))
  expect hits + hand.percent_chance(aim, none) == 100
}

test "an aim is worth each price times its chance" (hand: Hand, aim: Aim, hits: List<Basket>) {
  var prices = Prices()
  for basket in hits { prices.hit(basket) }
  hundredths = Basket.all.sum(basket => prices.of(basket) * hand.percent_chance(aim, basket))
  expect on_average(hand.worth(aim, prices)) == F64(hundredths) / 100.0
}

test "a sharp hand can't miss the Apple, and a wild one often misses the Crown" {
  expect Hand.sharp.percent_chance(Aim { line: 0, speed: 34 }, :apple) == 100
  expect Hand.wild.percent_chance(Aim { line: 0, speed: 92 }, :crown) < 35
}

expect Aim.nearest(-70, 300) == Aim { line: -50, speed: 100 }
expect Aim.nearest(7, 0) == Aim { line: 7, speed: 20 }
