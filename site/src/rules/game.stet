// A game of nine rounds, in each of which every child rolls one ball. The rivals roll at set times
// and people one after another, at any time, so several balls can be on their way at once.
import ./ball { Ball }
import ./children { Child, Lineup, Seat, one_goes_first, seat_count, seats }
import ./hand { Aim, Hand, Slip }
import ./history { prices_after }
import ./prices { Prices }
import ./standings
import ./strategy { best_aim, is_best }

pub const round_count = 9

// When the first, second and third rival roll, in milliseconds from the start of a round. The
// second sees what the first did, and the third goes while the second's ball is in the air.
const release_times = [2400, 4800, 6000]

// Where a child's ball for this round is.
pub type BallState = held | rolled(Ball) | landed

// Times are in milliseconds. `landed` has the balls in the order that they came to rest.
pub type Game {
  pub readonly lineup: Lineup,
  pub readonly prices: Prices = Prices(),
  pub readonly ball_states: [BallState; 4] = [:held, :held, :held, :held],
  pub readonly landed: List<Ball> = [],
  pub readonly round: Int = 1,
  pub readonly clock: Int = 0,
  round_began: Int = 0,
}
  claim 1 <= @round <= round_count == 9
  claim every seat: Seat {
    if @ball_states[seat] is :rolled(ball) { ball.seat == seat and is_fairly_aimed(ball, @lineup) }
  }

  claim every ball in @landed { is_fairly_aimed(ball, @lineup) }

  // Nothing moves a price but the balls that have been counted, each of them once and in order.
  claim @prices == prices_after(@landed)

  // Everyone gets exactly one ball in each round.
  claim every seat: Seat {
    @landed.count(ball => ball.seat == seat) == @round - 1 + Int(@ball_states[seat] is :landed)
  }

  // The next round begins as soon as all four balls have been counted.
  claim @round == round_count or any seat: Seat { @ball_states[seat] is not :landed }

  // No person has let go of a ball unless all those who go before them have landed theirs.
  claim every seat: Seat {
    every earlier: Seat {
      if @lineup.goes_before(earlier, seat, @round) and @ball_states[seat] is not :held {
        @ball_states[earlier] is :landed
      }
    }
  }

  // Two people's balls are never on their way at once.
  claim every seat: Seat {
    every other in 0..seat {
      not (@lineup.is_person(seat)
        and @ball_states[seat] is :rolled(_)
        and @lineup.is_person(other)
        and @ball_states[other] is :rolled(_))
    }
  }

  // Nothing happens before a person's first roll.
  claim 0 <= @round_began <= @clock
  claim if @round == 1
      and every seat: Seat { not @lineup.is_person(seat) or @ball_states[seat] is :held } {
        @clock == 0 and every seat: Seat { @ball_states[seat] is :held }
      }

  // Balls count in the order that they come to rest, and none counts before it has.
  claim every later in 0..@landed.size {
    every earlier in 0..later {
      @landed[earlier].time_of_rest() <= @landed[later].time_of_rest()
    }
  }

  claim every counted in @landed {
    counted.time_of_rest() <= @clock and every seat: Seat {
      if @ball_states[seat] is :rolled(ball) { counted.time_of_rest() <= ball.time_of_rest() }
    }
  }

  // Whichever method lets go of a ball, that ball has the prices that are on show, and the hand
  // that its owner has then.
  claim every pub method {
    every seat: Seat {
      if @ball_states[seat] is :rolled(ball) and old @ball_states[seat] != :rolled(ball) {
        old @ball_states[seat] is :held
          and ball.prices == old @prices == @prices
          and ball.hand == (old self).child(seat).hand()
          and ball.released_at == @clock
      }
    }
  }

  // Whichever method lets go of a person's ball, it was that person's turn.
  claim every pub method {
    every seat: Seat {
      if @lineup.is_person(seat)
          and old @ball_states[seat] is :held
          and @ball_states[seat] is not :held {
        (old self).turn() == seat
      }
    }
  }

  // A ball can't be taken back or changed. It stays on its way until it's counted.
  claim every pub method {
    every seat: Seat {
      if old @ball_states[seat] is :rolled(ball) {
        @ball_states[seat] == :rolled(ball) or @landed == old @landed + [ball]
      }
    }
  }

  // Only a ball that was on its way is counted, and it then stays counted.
  claim every pub method {
    @landed == old @landed or any seat: Seat {
      old @ball_states[seat] is :rolled(ball) and @landed == old @landed + [ball]
    }
  }

  claim every pub method except [change_hand] { @lineup == old @lineup }
  claim every pub method { @clock >= old @clock }
  claim every pub method {
    @round_began == if @round == old @round { old @round_began } else { @clock }
  }

// The ball has its owner's hand, unless they're a friend, who may since have changed theirs. A
// rival's has the best aim for that hand at the ball's prices, which is the same aim whatever the
// slip.
spec fn is_fairly_aimed(ball: Ball, lineup: Lineup) -> Bool {
  (lineup.is_friend(ball.seat) or ball.hand == lineup.child(ball.seat).hand())
    and (lineup.is_person(ball.seat) or ball.aim == best_aim(ball.hand, ball.prices))
}

pub fn Game.new(lineup: Lineup) -> Game {
  claim result.lineup == lineup and result.prices == Prices() and result.landed.is_empty()
  claim result.ball_states.all(state => state is :held)

  Game { lineup }
}

pub fn Game.child(self, seat: Seat) -> Child { @lineup.child(seat) }

pub fn Game.score(self, seat: Seat) -> Int {
  claim result == @landed.filter(ball => ball.seat == seat).sum(ball => ball.stickers())

  standings.score(@landed, seat)
}

// A person rolls the first ball of a game, and nothing happens until then.
pub fn Game.has_started(self) -> Bool {
  claim result == any seat: Seat {
    @lineup.is_person(seat)
      and (@ball_states[seat] is :rolled(_) or @landed.any(ball => ball.seat == seat))
  }

  @round > 1 or @ball_states.any(state => state is not :held)
}

pub fn Game.is_over(self) -> Bool {
  claim result == every seat: Seat { @landed.count(ball => ball.seat == seat) == 9 }

  @round == round_count and is_round_done(@ball_states)
}

pub fn Game.is_under_way(self) -> Bool { @has_started() and not @is_over() }

fn is_round_done(states: [BallState]) -> Bool { states.all(state => state is :landed) }

// The person who may roll now. There's none between turns.
pub fn Game.turn(self) -> Seat? {
  claim every seat: Seat { (result == seat) == @has_turn(seat) }

  // Nobody is kept waiting, unless a person's ball is on its way or they've all rolled.
  claim (result is none)
    == (@lineup.people().any(seat => @ball_states[seat] is :rolled(_))
      or @lineup.people().all(seat => @ball_states[seat] is :landed))

  proof one_goes_first(@lineup, @round)
  seats.first_where(seat => @has_turn(seat))
}

// A person's turn comes once those who go before them have landed their balls.
fn Game.has_turn(self, seat: Seat) -> Bool {
  @lineup.is_person(seat) and @ball_states[seat] is :held and seats.all(other => {
    @ball_states[other] is :landed or not @lineup.goes_before(other, seat, @round)
  })
}

// Rolls for the person whose turn it is. Between turns it does nothing.
pub fn Game.roll_for_person(edit self, aim: Aim, slip: Slip) {
  claim if (old self).turn() is some(seat) {
    @has_just_rolled(seat, aim, slip)
  } else {
    identical(self, old self)
  }

  claim every seat: Seat {
    (old self).turn() == seat or @ball_states[seat] == old @ball_states[seat]
  }

  claim @prices == old @prices and @landed == old @landed

  if @turn() is some(seat) { @release(seat, aim, slip) }
}

pub fn Game.can_change_hand(self, seat: Seat) -> Bool { @lineup.is_friend(seat) and not @is_over() }

// Gives a friend another hand, for the balls that they've yet to roll. It does nothing for anyone
// else, or once the game is over.
pub fn Game.change_hand(edit self, seat: Seat, hand: Hand) {
  claim if old @lineup is :friends(set_up)
      and set_up[seat] is :person(name, _)
      and not (old self).is_over() {
    @lineup is :friends(_) and @child(seat) == :person(name, hand)
  } else {
    identical(self, old self)
  }

  // Nobody else's changes, and nor does any ball, price or time.
  claim every other: Seat { other == seat or @child(other) == (old self).child(other) }
  claim identical(self, Game { ..old self, lineup: @lineup })

  // Nobody gains or loses a turn, now or in a later round, and everyone keeps their record.
  claim every other: Seat { @has_turn(other) == (old self).has_turn(other) }
  claim every other: Seat {
    @lineup.record_key(other) == (old @lineup).record_key(other) and every round in 1..=9 {
      @lineup.position(other, round) == (old @lineup).position(other, round)
    }
  }

  if @can_change_hand(seat) { @lineup = @lineup.with_hand(seat, hand) }
}

// Lets a rival roll, if one's time has come.
pub fn Game.roll_for_rival(edit self, slip: Slip) {
  // Whatever the slip, the aim is the best one for that rival's hand at the prices on show.
  claim every seat: Seat {
    if @ball_states[seat] != old @ball_states[seat] {
      aim = best_aim(@child(seat).hand(), @prices)
      not @lineup.is_person(seat)
        and old @ball_states[seat] is :held
        and @has_just_rolled(seat, aim, slip)
        and is_best(aim, @child(seat).hand(), @prices)
    }
  }

  // Nor does the slip decide who rolls. It's the first rival whose time has come, and nobody else.
  claim every seat: Seat {
    (@ball_states[seat] != old @ball_states[seat])
      == ((old self).time_to_roll(seat) == 0
        and every earlier in 0..seat { (old self).time_to_roll(earlier) != 0 })
  }

  claim @prices == old @prices and @landed == old @landed

  seat = seats.first_where(rival => @time_to_roll(rival) == 0) else return
  @release(seat, best_aim(@child(seat).hand(), @prices), slip)
}

// How long it is until a rival rolls, if they have a ball. They take turns at going first.
pub fn Game.time_to_roll(self, seat: Seat) -> Int? {
  // Every rival who has a ball is due to roll it within six seconds of the round's start.
  claim (result is not none) == (not @lineup.is_person(seat) and @ball_states[seat] is :held)
  claim if result is some(time) { 0 <= time <= max(0, @round_began + 6000 - @clock) }

  if @ball_states[seat] is not :held or @lineup.is_person(seat) { return none }
  max(0, @round_began + release_times[@lineup.position(seat, @round)] - @clock)
}

// The child's ball has this aim and slip, their own hand, and the prices that are on show.
spec fn Game.has_just_rolled(self, seat: Seat, aim: Aim, slip: Slip) -> Bool {
  @ball_states[seat] is :rolled(ball)
    and (ball.aim, ball.slip, ball.hand) == (aim, slip, @child(seat).hand())
    and ball.prices == @prices
}

fn Game.release(edit self, seat: Seat, aim: Aim, slip: Slip) {
  require @ball_states[seat] is :held
  proved require @has_turn(seat)
    or (not @lineup.is_person(seat)
      and @has_started()
      and aim == best_aim(@child(seat).hand(), @prices))

  proof one_goes_first(@lineup, @round)
  hand = @child(seat).hand()
  @ball_states[seat] = :rolled(Ball { seat, hand, aim, slip, prices: @prices, released_at: @clock })
}

// Lets time pass. Returns the ball that came to rest, if one did. When two are due, the later waits
// for the next call.
pub fn Game.advance(edit self, milliseconds: Size) -> Ball? {
  // A ball is paid for just as it was released, whatever has happened to the prices since.
  claim if result is some(ball) { (old self).is_next_to_land(ball) }
  claim every seat: Seat {
    @score(seat)
      == (old self).score(seat)
        + (if result is some(ball) and ball.seat == seat { ball.stickers() } else { 0 })
  }

  // Time alone rolls no ball.
  claim every seat: Seat {
    if old @ball_states[seat] is :held { @ball_states[seat] is :held }
  }

  // Once the game has started, the clock runs, and a ball is counted whenever one has come to rest.
  claim @clock == old @clock + (if (old self).has_started() { milliseconds } else { 0 })
  claim (result is not none) == any seat: Seat {
    old @ball_states[seat] is :rolled(ball) and ball.time_of_rest() <= @clock
  }

  claim if result is some(ball) { @landed == old @landed + [ball] } else { @landed == old @landed }

  // Prices move at every hit, and at no other time.
  claim @prices == (old @prices).after(result?.ending())

  if not @has_started() { return none }
  @clock += milliseconds
  ball = @next_to_land() else return none
  if ball.lands_at() > @clock { return none }
  @land(ball)
  ball
}

pub fn Game.balls_on_their_way(self) -> List<Ball> {
  @ball_states.filter_map(state => if state is :rolled(ball) { ball } else { none })
}

fn Game.next_to_land(self) -> Ball? {
  claim if result is some(ball) { @is_next_to_land(ball) }
  claim (result is none) == every seat: Seat { @ball_states[seat] is not :rolled(_) }

  @balls_on_their_way().min_by(ball => (ball.lands_at(), ball.seat))
}

// Of two balls that come to rest in the same millisecond, the one from further left counts first.
spec fn Game.is_next_to_land(self, ball: Ball) -> Bool {
  @ball_states[ball.seat] == :rolled(ball) and every seat: Seat {
    if @ball_states[seat] is :rolled(other) {
      ball.time_of_rest() < other.time_of_rest()
        or (ball.time_of_rest() == other.time_of_rest() and ball.seat <= seat)
    }
  }
}

fn Game.land(edit self, ball: Ball) {
  require @ball_states[ball.seat] == :rolled(ball)
  proved require ball.time_of_rest() <= @clock and @is_next_to_land(ball)

  @prices = @prices.after(ball.ending())
  @ball_states[ball.seat] = :landed
  @landed.push(ball)
  if is_round_done(@ball_states) and @round < round_count {
    @round += 1
    @round_began = @clock
    @ball_states = [:held, :held, :held, :held]
  }
}
