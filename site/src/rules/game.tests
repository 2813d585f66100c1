import ./basket { Basket }
import ./children { solo_lineups }
import ./samples { at_apple, at_nothing, at_star, pass, rival_seats, solo_seat }

fn rolling_seats(game: Game) -> List<Seat> { game.balls_on_their_way().map(ball => ball.seat) }

test "nobody rolls until the solo player has" {
  var game = Game(:classmates)
  pass(edit game, 60_000)
  expect game == Game(:classmates)
}

test "a hit pays the price, and then halves it" {
  var game = Game(:classmates)
  game.roll_for_person(at_apple, 0)
  pass(edit game, 1750)
  expect game.score(solo_seat) == 0 and game.prices.of(:apple) == 10
  pass(edit game, 10)
  expect game.score(solo_seat) == 10 and game.prices.of(:apple) == 5
}

test "a miss pays nothing and moves nothing" {
  var game = Game(:classmates)
  game.roll_for_person(at_nothing, 0)
  pass(edit game, 2000)
  expect game.landed.size == 1 and game.score(solo_seat) == 0 and game.prices == Prices()
}

test "a ball earns the price at its release, though another lands there first" {
  var game = Game(:classmates)
  game.roll_for_person(at_nothing, 0)
  pass(edit game, 6000)

  // Theo and Juno are both on their way, and Mina has taken the Star's 20.
  expect rolling_seats(game) == [2, 3] and game.score(0) == 20
  pass(edit game, 3000)
  while game.time_to_roll(2) is not none { pass(edit game, 10) }

  // Theo goes first in the second round, and the solo player follows him into the same basket.
  [theos] = game.balls_on_their_way() else panic("only Theo has rolled")
  basket = theos.ending() else panic("Theo hits with so small a slip")
  price = game.prices.of(basket)
  pass(edit game, 500)
  game.roll_for_person(theos.aim, 0)
  pass(edit game, 1300)
  expect game.prices.of(basket) == (price + 1) / 2 and game.score(solo_seat) == 0
  pass(edit game, 500)
  expect game.score(solo_seat) == price and game.prices.of(basket) == (price + 3) / 4
}

// With the smallest slip, this hits two rims and ends in the Apple, 2,420 ms after its release.
const in_off_two_rims = Aim { line: 18, speed: 33 }

// Mina goes first in the fourth round, and her ball comes to rest at 2,400 + 1,760 ms.
fn start_of_fourth_round() -> Game {
  var game = Game(:classmates)
  while game.round < 4 {
    game.roll_for_person(at_nothing, 0)
    pass(edit game, 10)
  }

  game
}

fn seats_landed_in_fourth_round(game: Game) -> List<Seat> {
  game.landed[12..].map(ball => ball.seat)
}

test "a ball that rattles around counts after a later one that drops straight in" {
  var game = start_of_fourth_round()
  before = game.prices
  pass(edit game, 2300)
  game.roll_for_person(in_off_two_rims, 0)
  pass(edit game, 1850)
  expect rolling_seats(game) == [0, solo_seat] and game.prices == before
  pass(edit game, 10)
  expect seats_landed_in_fourth_round(game) == [0]
  minas = game.landed[12].ending() else panic("Mina hits with so small a slip")
  pass(edit game, 550)
  expect seats_landed_in_fourth_round(game) == [0]
  pass(edit game, 10)
  expect seats_landed_in_fourth_round(game) == [0, solo_seat]
  expect game.prices == before.after(minas).after(:apple)
  expect game.prices != before.after(:apple).after(minas)
}

test "two balls that come to rest in one long frame count in order, or from the left if they tie" {
  // The solo player's ball is released first each time, and rests 10 ms before Mina's, with it, or
  // after.
  for (delay, order) in [(1730, [1, 0]), (1740, [0, 1]), (1750, [0, 1])] {
    var game = start_of_fourth_round()
    pass(edit game, delay)
    game.roll_for_person(in_off_two_rims, 0)
    pass(edit game, 4100 - delay)
    expect game.advance(100)?.seat == order[0]
    expect game.advance(0)?.seat == order[1]
    expect game.advance(0) is none
  }
}

test "the solo player has one ball in a round" {
  var game = Game(:classmates)
  game.roll_for_person(at_apple, 0)
  game.roll_for_person(at_star, 0)
  pass(edit game, 2000)
  game.roll_for_person(at_star, 0)
  pass(edit game, 2000)
  expect game.score(solo_seat) == 10
}

test "a round waits for the solo player, however long they take" {
  var game = Game(:classmates)
  game.roll_for_person(at_apple, 0)
  pass(edit game, 100_000)
  expect game.round == 2 and game.landed.size == 7 and game.ball_states[solo_seat] is :held
}

test "the rivals take turns at going first" {
  var game = Game(:classmates)
  while game.round < 5 {
    game.roll_for_person(at_nothing, 0)
    pass(edit game, 10)
  }

  order = game.landed.map(ball => ball.seat).filter(seat => seat != solo_seat)
  expect order == [0, 2, 3, 2, 3, 0, 3, 0, 2, 0, 2, 3]
}

test "in every round, the rivals roll 2.4, 4.8 and 6 seconds after it begins" {
  var game = Game(:classmates)
  for round in 1..=9 {
    began = game.clock
    expect game.round == round and not game.is_over()
    game.roll_for_person(at_nothing, 0)
    while game.landed.size < 4 * round { pass(edit game, 10) }
    expect game.landed[4 * round - 4..].map(ball => ball.released_at - began)
      == [0, 2400, 4800, 6000]
  }

  expect game.is_over()
}

data Turn { delay: u8, aim: Aim, slip: Slip }

// The test keeps its own books: it notes the prices when it sees a ball leave, and pays from those.
test "a whole game pays what was on show" (lineup: Lineup, turns: [Turn; 9]) {
  set_time_limit(120s)
  var game = Game(lineup)
  var shown = List.filled(seat_count, Prices()), scores = [0; 4], frame = 0
  while not game.is_over() {
    frame += 1
    turn = turns[game.round - 1]
    for seat in 0..seat_count {
      if game.ball_states[seat] is :held { shown[seat] = game.prices }
    }

    if frame % (Int(turn.delay) + 1) == 0 { game.roll_for_person(turn.aim, turn.slip) }
    game.roll_for_rival((turn.slip + frame) % 50)
    if game.advance(100) is some(ball) and ball.throw().fly().basket is some(basket) {
      scores[ball.seat] += shown[ball.seat].of(basket)
    }

    expect Basket.all.sum(basket => game.prices.of(basket)) == 200
  }

  expect game.landed.size == 36
  for seat in 0..seat_count { expect game.score(seat) == scores[seat] }
}
