// A game, with the steps that led to it. Only the steps are saved, and a game comes back by taking
// them again, so it's held to the same rules as one that's played straight through.
import json { Json }
import ./children { Lineup, player, rival_seats }
import ./game { Game }
import ./wobble { Aim, Luck }

// The clock moves by frames, which count for at most this many milliseconds.
pub const longest_frame = 100
pub type Frame = Int where 0 <= it <= longest_frame

// A roll is the player's. In a frame, a ball may be counted and a rival may roll. A lull stands for
// a run of frames in which neither happened. A mark does nothing to the game.
type Step = roll(aim: Aim, luck: Luck) | frame(length: Frame, luck: Luck) | lull(length: u32) | mark
Step is Json

data Saved { lineup: Lineup, steps: List<Step> }
Saved is Json { is_saved = true }

pub type Diary { pub readonly game: Game, steps: List<Step> }
  claim game_after(@game.lineup, @steps) == @game

spec fn game_after(lineup: Lineup, steps: [Step]) -> Game? {
  last = steps.last() else return Game(lineup)
  after_step(try game_after(lineup, steps[..steps.size - 1]), last)
}

// This is none if the step breaks a rule.
fn after_step(take game: Game, step: Step) -> Game? {
  match step {
    :roll(aim, luck) => {
      if game.hands[player] is not :holding { return none }
      game.roll_for_player(aim, luck)
    }
    :frame(length, luck) => {
      _ = game.advance(length)
      game.roll_for_rival(luck)
    }
    :lull(length) => if game.advance(length) is not none or is_rival_due(game) { return none }
    :mark => {}
  }

  game
}

fn is_rival_due(game: Game) -> Bool { rival_seats.any(seat => game.time_to_roll(seat) == 0) }

pub fn Diary.new(lineup: Lineup) -> Diary {
  claim result.game == Game(lineup)

  Diary { game: Game(lineup), steps: [] }
}

// Does nothing unless the player is holding a ball.
pub fn Diary.roll(edit self, aim: Aim, luck: Luck) {
  if @game.hands[player] is not :holding { return }
  @game.roll_for_player(aim, luck)
  @steps.push(:roll(aim, luck))
}

// Plays a frame, in which a rival who is due rolls with this luck. Returns whether a ball was
// released or counted.
pub fn Diary.advance(edit self, length: Frame, luck: Luck) -> Bool {
  claim result == (@game.hands != old @game.hands or @game.landed != old @game.landed)

  if @game.advance(length) is none and not is_rival_due(@game) {
    add_lull(edit @steps, length)
    return false
  }

  @game.roll_for_rival(luck)
  @steps.push(:frame(length, luck))
  true
}

fn add_lull(edit steps: List<Step>, length: Frame) {
  if steps.last() is some(:lull(earlier)) and u32.of(Int(earlier) + length) is some(longer) {
    steps[steps.size - 1] = :lull(longer)
  } else {
    steps.push(:lull(u32(length)))
  }
}

// Changes what's written, though the game is the same.
pub fn Diary.mark(edit self) {
  claim @game == old @game

  @steps.push(:mark)
}

pub fn Diary.write(self) -> Text { json.encode(Saved { lineup: @game.lineup, steps: @steps }) }

// This is none if the text can't be read, or if its game breaks a rule.
pub fn Diary.read(text: Str) -> Diary? {
  saved = try json.try_decode<Saved>(text)
  var game = Game(saved.lineup)
  for step in saved.steps { game = try after_step(game, step) }
  Diary { game, steps: saved.steps }
}

// A reload takes back no ball, and changes no slip, price, score or time.
pub proof fn comes_back_as_it_was(diary: Diary) { claim Diary.read(diary.write()) == diary }
