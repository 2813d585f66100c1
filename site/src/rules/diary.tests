import ./samples { at_apple, at_nothing, solo_seat, two_friends }

data Turn { delay: u8, aim: Aim, slip: Slip, frame: Frame }

test "a game that's read back at any moment is the game that was played straight through" (
  lineup: Lineup,
  turns: [Turn; 9],
  stop: u8,
) {
  set_time_limit(120s)
  var straight = Game(lineup), diary = Diary(lineup), frames = 0
  while straight.landed.size <= Int(stop) % 36 {
    frames += 1
    turn = turns[straight.round - 1]
    if frames % (Int(turn.delay) + 1) == 0 {
      straight.roll_for_person(turn.aim, turn.slip)
      diary.roll(turn.aim, turn.slip)
    }

    length = if frames % 2 == 0 { turn.frame } else { longest_frame }
    _ = straight.advance(length)
    straight.roll_for_rival(frames % 50)
    _ = diary.advance(length, frames % 50)
  }

  expect diary.game == straight
  expect Diary.read(diary.write())?.game == straight
}

test "a long wait takes no more room in a saved game than a short one" {
  var diary = Diary(:classmates)
  diary.roll(at_nothing, 0)
  for _ in 0..10_000 { _ = diary.advance(100, 0) }
  expect diary.game.clock == 1_000_000 and diary.steps.size < 30
}

// The solo player's ball comes to rest at 1,760 ms, and the first rival rolls at 2,400.
const first_roll = `{"roll":[{"line":0,"speed":34},0]}`

fn game_of(steps: Str) -> Game? {
  Diary.read(`{"lineup":"big_kids","steps":[` + steps + "]}")?.game
}

test "a game is read from the steps that were saved" {
  steps = `,{"lull":1700},{"frame":[100,7]},{"lull":599},{"frame":[1,9]}`
  game = game_of(first_roll + steps) else panic("these steps keep the rules")
  expect game.lineup == :big_kids and game.clock == 2400 and game.score(solo_seat) == 10
  expect game.landed[0].aim == at_apple and game.ball_states[0] is :rolled(ball) and ball.slip == 9
}

test "steps that break a rule make no game" {
  broken = each(
    // The solo player has one ball in a round.
    first_roll,
    // A ball can't stay in the air past its time, and a rival can't be kept from rolling.
    `{"lull":1760}`,
    `{"lull":1700},{"frame":[100,0]},{"lull":600}`,
    `{"frame":[101,0]}`,
    // Time doesn't run backward, or off the end of the clock.
    `{"lull":-1}`,
    `{"frame":[-1,0]}`,
    `{"lull":9223372036854775807}`,
    // There are fifty slips.
    `{"frame":[100,50]}`,
  )
  expect game_of(first_roll) is not none and game_of("{first_roll},{broken}") is none
}

expect game_of(first_roll.replace("34", "101")) is none

test "a saved text that's cut off anywhere makes no game" {
  var diary = Diary(:little_ones)
  diary.roll(at_apple, 3)
  for _ in 0..30 { _ = diary.advance(100, 0) }
  text = diary.write()
  for size in 0..text.size { expect Diary.read(text.first_bytes(size)) is none }
}

test "a saved game is dropped if its set-up breaks a rule, or if someone rolls between turns" {
  var diary = Diary(two_friends())
  diary.roll(at_apple, 0)
  text = diary.write()
  (good, bad) = each(
    (`"Ben"`, `"ANA"`),
    (`"Ben"`, `" "`),
    (`"Ben"`, `"Christopher"`),
    (`"pip"`, `"zara"`),
    (`{"person":["Ben","wild"]}`, `{"rival":"theo"}`),
    (`{"roll"`, `{"roll":[{"line":0,"speed":34},0]},{"roll"`),
  )
  expect Diary.read(text) == diary and Diary.read(text.replace(good, bad)) is none
}

test "a saved change of hand counts from its own step, and not for the ball before it" {
  var diary = Diary(two_friends())
  diary.roll(at_apple, 0)
  text = diary.write()
  changed = text.first_bytes(text.size - 2) + `,{"change":[1,"steady"]}]}`
  game = Diary.read(changed)?.game else panic("Ana may change her hand")
  expect game.child(1) == :person("Ana", :steady)
  expect game.ball_states[1] is :rolled(ball) and ball.hand == :fair
}
