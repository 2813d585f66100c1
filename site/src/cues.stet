// The moments of a ball's journey that make a sound.
import ./rules/ball { Ball, air_time, bounce_time, roll_time }

pub type Cue = roll | rim | win(stickers: Int) | miss

// The cues from the time `from` up to, but not including, the time `to`.
pub fn cues_between(ball: Ball, from: Int, to: Int) -> List<Cue> {
  timeline(ball).filter(((time, _)) => from <= time < to).map(((_, cue)) => cue)
}

fn timeline(ball: Ball) -> List<(Int, Cue)> {
  var moments: List<(Int, Cue)> = [(ball.released_at, :roll)]
  for bounce in 0..ball.throw().fly().rims.size {
    moments.push((ball.released_at + roll_time + air_time + bounce * bounce_time, :rim))
  }

  moments.push((ball.lands_at(), if ball.ending() is none { :miss } else { :win(ball.stickers()) }))
  moments
}
