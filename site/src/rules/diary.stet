// A game, with the steps that led to it. Only the steps are saved, and a game comes back by taking
// them again, so it's held to the same rules as one that's played straight through.
import json { Json }
import ./children { Lineup, Seat, seats }
import ./game { Game }
import ./hand { Aim, Hand, Slip }

// The clock moves by frames, which count for at most this many milliseconds.
pub const longest_frame = 100
pub type Frame = Int where 0 <= it <= longest_frame

// A roll is made by the person whose turn it is. In a frame, a ball may be counted and a rival may
// roll. A lull stands for a run of frames in which neither happened. A mark does nothing to the
// game. A change gives a friend another hand.
type Step =
  | roll(aim: Aim, slip: Slip)
  | frame(length: Frame, slip: Slip)
  | lull(length: u32)
  | mark
  | change(seat: Seat, hand: Hand)

Step is Json

// The lineup is the one that the game opened with, before any change.
data Saved { lineup: Lineup, steps: List<Step> }
Saved is Json { is_saved = true }

pub type Diary { pub readonly game: Game, opening: Lineup, steps: List<Step> }
  claim game_after(@opening, @steps) == @game

spec fn game_after(lineup: Lineup, steps: [Step]) -> Game? {
  last = steps.last() else return Game(lineup)
  after_step(try game_after(lineup, steps[..steps.size - 1]), last)
}

// This is none if the step breaks a rule.
fn after_step(take game: Game, step: Step) -> Game? {
  match step {
    :roll(aim, slip) => {
      if game.turn() is none { return none }
      game.roll_for_person(aim, slip)
    }
    :frame(length, slip) => {
      _ = game.advance(length)
      game.roll_for_rival(slip)
    }
    :lull(length) => if game.advance(length) is not none or is_rival_due(game) { return none }
    :mark => {}
    :change(seat, hand) => {
      if not game.can_change_hand(seat) { return none }
      game.change_hand(seat, hand)
    }
  }

  game
}

fn is_rival_due(game: Game) -> Bool { seats.any(seat => game.time_to_roll(seat) == 0) }

pub fn Diary.new(lineup: Lineup) -> Diary {
  claim result.game == Game(lineup)

  Diary { game: Game(lineup), opening: lineup, steps: [] }
}

// Between turns, this does nothing.
pub fn Diary.roll(edit self, aim: Aim, slip: Slip) {
  claim before Game.roll_for_person(_, its_aim, its_slip) { its_aim == aim and its_slip == slip }
  claim Game.roll_for_person.calls.size == Int((old @game).turn() is not none)

  if @game.turn() is none { return }
  @game.roll_for_person(aim, slip)
  @steps.push(:roll(aim, slip))
}

pub fn Diary.change_hand(edit self, seat: Seat, hand: Hand) {
  claim @game == (after_step(old @game, :change(seat, hand)) else old @game)

  if not @game.can_change_hand(seat) { return }
  @game.change_hand(seat, hand)
  @steps.push(:change(seat, hand))
}

// Plays a frame, in which a rival who is due rolls with this slip. Returns whether a ball was
// released or counted.
pub fn Diary.advance(edit self, length: Frame, slip: Slip) -> Bool {
  claim result == (@game.ball_states != old @game.ball_states or @game.landed != old @game.landed)
  claim after_step(old @game, :frame(length, slip)) == @game

  if @game.advance(length) is none and not is_rival_due(@game) {
    add_lull(edit @steps, length)
    return false
  }

  @game.roll_for_rival(slip)
  @steps.push(:frame(length, slip))
  true
}

// A lull joins the one before it, so that a long wait takes no more room than a short one.
fn add_lull(edit steps: List<Step>, length: Frame) {
  claim every lineup: Lineup {
    if game_after(lineup, old steps) is some(game) {
      game_after(lineup, steps) == after_step(game, :lull(u32(length)))
    }
  }

  if steps.last() is some(:lull(earlier)) and u32.of(Int(earlier) + length) is some(longer) {
    prove every lineup: Lineup {
      if game_after(lineup, steps[..steps.size - 1]) is some(game)
          and after_step(game, :lull(earlier)) is some(middle) {
        after_step(middle, :lull(u32(length))) == after_step(game, :lull(longer))
      }
    } by {
      if game_after(lineup, steps[..steps.size - 1]) is some(game) {
        lulls_join(game, earlier, u32(length), longer)
      }
    }

    steps[steps.size - 1] = :lull(longer)
    prove steps[..steps.size - 1] == (old steps)[..steps.size - 1]
  } else {
    steps.push(:lull(u32(length)))
    prove steps[..steps.size - 1] == old steps
  }
}

proof fn lulls_join(game: Game, first: u32, second: u32, both: u32) {
  require both == first + second
  claim if after_step(game, :lull(first)) is some(middle) {
    after_step(middle, :lull(second)) == after_step(game, :lull(both))
  }
}

// Changes what's written, though the game is the same.
pub fn Diary.mark(edit self) {
  claim @game == old @game

  @steps.push(:mark)
}

pub fn Diary.write(self) -> Text { json.encode(Saved { lineup: @opening, steps: @steps }) }

// This is none if the text can't be read, or if its game breaks a rule.
pub fn Diary.read(text: Str) -> Diary? {
  saved = try json.try_decode<Saved>(text)
  Diary {
    game: try play_again(saved.lineup, saved.steps),
    opening: saved.lineup,
    steps: saved.steps,
  }
}

fn play_again(lineup: Lineup, steps: [Step]) -> Game? {
  claim result == game_after(lineup, steps)

  var game = Game(lineup)
  for i, step in steps {
    invariant game_after(lineup, steps[..i]) == game

    game = after_step(game, step) else {
      proof stays_broken(lineup, steps, i + 1)
      return none
    }
  }

  game
}

proof fn stays_broken(lineup: Lineup, steps: [Step], count: Int) {
  require 0 <= count <= steps.size and game_after(lineup, steps[..count]) is none
  claim game_after(lineup, steps) is none

  if count < steps.size { stays_broken(lineup, steps[..steps.size - 1], count) }
}

// A reload takes back no ball, and changes no slip, price, score or time.
pub proof fn comes_back_as_it_was(diary: Diary) { claim Diary.read(diary.write()) == diary }
