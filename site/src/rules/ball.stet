// A ball that a child has rolled. Everything about it is settled at that moment.
import ./basket { Basket }
import ./children { Seat }
import ./flight { Throw }
import ./hand { Aim, Hand, Slip }
import ./prices { Prices }

// How long each part of a ball's journey takes, in milliseconds.
pub const roll_time = 750
pub const air_time = 850
pub const bounce_time = 330
pub const drop_time = 160

// The prices are those that were on show at the release.
pub data Ball { seat: Seat, hand: Hand, aim: Aim, slip: Slip, prices: Prices, released_at: Int }

pub fn Ball.throw(self) -> Throw { @hand.throw(@aim, @slip) }

pub fn Ball.ending(self) -> Basket? {
  claim result == @hand.throw(@aim, @slip).ending()

  @throw().ending()
}

pub fn Ball.stickers(self) -> Int {
  claim if @ending() is some(basket) { result == @prices.of(basket) } else { result == 0 }

  @prices.payout(@ending())
}

// The worth that a rival goes by is what their ball would really be paid, over all fifty slips.
pub proof fn worth_is_what_is_paid(ball: Ball) {
  claim ball.hand.worth(ball.aim, ball.prices)
    == range_list(0, 50).sum(slip => Ball { ..ball, slip }.stickers())
}

pub fn Ball.lands_at(self) -> Int {
  claim result == @time_of_rest()

  @released_at + roll_time + air_time + @throw().fly().rims.size * bounce_time + drop_time
}

// A ball comes to rest 1,760 ms after its release, and 330 ms later for each rim that it hits.
pub spec fn Ball.time_of_rest(self) -> Int { @released_at + 1760 + 330 * @throw().fly().rims.size }
