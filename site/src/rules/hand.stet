// How much a child wobbles. A hand is a list of fifty slips, all equally likely, so the odds of
// any aim can be counted exactly, and drawn as fifty dots.
import json { Json }
import math { pi }
import ./basket { Basket }
import ./flight { Throw, highest_speed, lowest_speed, widest_line }
import ./prices { Prices }

pub const slip_count = 50

pub type Line = Int where -widest_line <= it <= widest_line
pub type Speed = Int where lowest_speed <= it <= highest_speed

// What a child means to throw.
pub data Aim { line: Line, speed: Speed }
pub Aim is Json

// Which of its hand's slips a ball gets. This is the only chance in the game.
pub type Slip = Int where 0 <= it < slip_count

// The spread is the standard deviation of a slip, in steps of line or speed.
pub table Hand | label: Str  | spread: F64 {
  sharp        | "sharp"     | 2.6
  steady       | "steady"    | 3.3
  fair         | "fair"      | 4.0
  shaky        | "shaky"     | 5.0
  wild         | "wild"      | 6.2
  very_wild    | "very wild" | 7.6
}

// Browsers already hold games and set-ups in which a very wild hand is "anywhere".
pub Hand is Json { very_wild as "anywhere" }

// How far a slip takes a throw from its aim.
data Offset { line: i8, speed: i8 }

const offsets: List<List<Offset>> = Hand.all.map(hand => {
  List.filled_by(slip_count, slip => offset_of(slip, hand.spread))
})

// The slips wind outward like a sunflower's seeds, and thin out as a bell curve does. They come in
// opposite pairs, so that no hand pulls to one side.
fn offset_of(slip: Int, spread: F64) -> Offset {
  pair = F64(slip / 2)
  share_inside = (pair + 0.5) / F64(slip_count / 2)
  distance = spread * (-2.0 * (1.0 - share_inside).ln()).sqrt()
  angle = pair * pi * (3.0 - 5.0.sqrt()) / 2.0
  reach = if slip % 2 == 0 { distance } else { -distance }
  Offset { line: nearest_step(reach * angle.cos()), speed: nearest_step(reach * angle.sin()) }
}

fn nearest_step(steps: F64) -> i8 { i8(steps.round().to_int() else panic("a slip is finite")) }

// Of the aims that there are, the one that's nearest to this line and speed.
pub fn Aim.nearest(line: Int, speed: Int) -> Aim {
  Aim {
    line: line.clamp(-widest_line, widest_line),
    speed: speed.clamp(lowest_speed, highest_speed),
  }
}

// The throw that a perfect hand would make.
pub fn Aim.exactly(self) -> Throw { Throw { line: @line, speed: @speed } }

pub fn Hand.throw(self, aim: Aim, slip: Slip) -> Throw {
  offset = offsets[Int(self)][slip]
  Throw { line: aim.line + offset.line, speed: aim.speed + offset.speed }
}

// Every throw that could come of an aim.
pub fn Hand.throws(self, aim: Aim) -> List<Throw> {
  claim result.size == 50 and every slip: Slip { result[slip] == @throw(aim, slip) }

  List.filled_by(slip_count, slip => @throw(aim, slip))
}

// The chance that an aim ends in this basket, or in none.
pub fn Hand.percent_chance(self, aim: Aim, ending: Basket?) -> Int {
  claim result == 2 * range_list(0, 50).count(slip => @throw(aim, slip).ending() == ending)

  @throws(aim).count(throw => throw.ending() == ending) * 100 / slip_count
}

// The baskets that an aim might end in, likeliest first, each with its chance in percent.
pub fn Hand.chances(self, aim: Aim) -> List<(Basket, Int)> {
  Basket.all
    .map(basket => (basket, @percent_chance(aim, basket)))
    .filter(((_, percent)) => percent > 0)
    .sorted_by(((_, percent)) => -percent)
}

// What an aim would win if it were rolled once with each slip. That's fifty times its expected
// winnings, and is a whole number, so two aims can be compared exactly.
pub fn Hand.worth(self, aim: Aim, prices: Prices) -> Int {
  claim result == range_list(0, slip_count).sum(slip => prices.payout(@throw(aim, slip).ending()))

  var stickers = 0
  for slip in 0..slip_count { stickers += prices.payout(@throw(aim, slip).ending()) }
  stickers
}

// Turns a worth into the stickers that one roll wins on average.
pub fn on_average(worth: Int) -> F64 { F64(worth) / F64(slip_count) }
