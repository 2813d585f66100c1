import ./ball { Ball }
import ./children { Child, Lineup, Seat, by_seat }
import ./game { Game }
import ./hand { Aim }
import ./prices { Prices }
import ./set_up { Problem, SetUp, problem_with }

// Where everyone stands in a solo game.
pub const solo_seat: Seat = 1
pub const rival_seats: [Seat; 3] = [0, 2, 3]

pub const at_apple = Aim { line: 0, speed: 34 }
pub const at_star = Aim { line: 0, speed: 74 }
pub const at_nothing = Aim { line: -50, speed: 100 }

pub fn friends(children: [Child; 4]) -> Lineup {
  :friends(SetUp.of(children) else panic("these four can play"))
}

pub fn all_sharp(names: [Str; 4]) -> Lineup {
  friends(by_seat(seat => Child.person(names[seat], :sharp)))
}

pub fn four_friends() -> Lineup { all_sharp(["Ana", "Ben", "Cy", "Di"]) }

pub fn mixed_hands() -> Lineup {
  friends([
    :person("Ana", :sharp), :person("Ben", :very_wild), :person("Cy", :fair), :person("Di", :fair),
  ])
}

pub fn two_friends() -> Lineup {
  friends([:rival(:zara), :person("Ana", :fair), :rival(:pip), :person("Ben", :wild)])
}

// Runs the game in steps of 10 ms. The rivals get the smallest slip there is.
pub fn pass(edit game: Game, milliseconds: Int) {
  for _ in 0..milliseconds / 10 {
    _ = game.advance(10)
    game.roll_for_rival(0)
  }
}

// The solo player's ball, with the smallest slip there is.
pub fn ball_at(aim: Aim, prices: Prices = Prices()) -> Ball {
  Ball { seat: 1, hand: :fair, aim, slip: 0, prices, released_at: 0 }
}

pub fn person(name: Str) -> Child { :person(name, :fair) }

// These two people stand to the left of Mina and Theo.
pub fn problem_with_names(first: Str, second: Str) -> Problem? {
  problem_with([person(first), person(second), :rival(:mina), :rival(:theo)])
}
