import ./rules/hand { Aim }
import ./rules/samples { at_nothing, ball_at }

test "each cue is heard once, however the frames fall" (frame: u8) {
  length = Int(frame) + 1
  ball = ball_at(Aim { line: 8, speed: 34 })
  var heard = List<Cue>()
  for i in 0..=3000 / length {
    heard.append(cues_between(ball, i * length, (i + 1) * length))
  }

  expect heard == [:roll, :rim, :win(10)]
}

expect cues_between(ball_at(at_nothing), 1, 3000) == [:miss]
