// Every throw at the board, and those that go well wide of it.
fn all_throws() -> List<Throw> {
  var throws = List<Throw>()
  for line in -80..=80 {
    for speed in -10..=130 { throws.push(Throw { line, speed }) }
  }

  throws
}

fn neighbor_bounced_from(flight: Flight) -> Basket? {
  first = try flight.rims.first()
  ending = try flight.basket
  Basket.all.first_where(basket => basket != ending and past_rim(basket, first).abs() < rim_reach)
}

test "there are eleven baskets, and no ball can touch two rims at once" {
  expect Basket.all.size == 11
  for a in Basket.all {
    for b in Basket.all {
      expect a == b or past_rim(a, b.center()) - b.radius > 2.0 * rim_reach
    }
  }
}

test "a ball at the middle of a basket drops straight in" {
  flight = Throw { line: -14, speed: 57 }.fly()
  expect flight == Flight { rims: [], end: Point { x: -84.0, y: 222.0 }, basket: :clover }
}

test "a ball that comes down between the baskets is a miss" {
  flight = Throw { line: 0, speed: 55 }.fly()
  expect flight.rims.is_empty() and flight.basket is none
}

test "the inside of a rim knocks the ball in" {
  // This comes down 4 inside the Apple's right rim.
  flight = Throw { line: 9, speed: 34 }.fly()
  expect flight.rims == [Point { x: 54.0, y: 84.0 }] and flight.basket == :apple
}

test "the outside of a rim can knock a near miss into the next basket" {
  // This comes down 8 outside the Apple's right rim, and the Sun is next along.
  flight = Throw { line: 11, speed: 34 }.fly()
  expect flight.rims == [Point { x: 66.0, y: 84.0 }] and flight.basket == :sun
}

test "every basket can lose a near miss to a neighbor" {
  losers = Set.of(all_throws().filter_map(throw => neighbor_bounced_from(throw.fly())))
  expect losers.size == 11
}

test "pointing at where a throw comes down gives that throw" {
  for throw in all_throws() {
    expect Throw.at(throw.touchdown() + Point { x: 2.9, y: -2.9 }) == throw
  }
}

test "the ending that's paid for is the one that the ball is seen to fly to" {
  for throw in all_throws() { expect throw.ending() == throw.fly().basket }
}
