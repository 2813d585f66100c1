// Each person's aim. presses.stet says which presses set it, and which only point.
import ../rules/hand { Aim }
import ../session

const first_aim = Aim { line: 14, speed: 57 }

// A friend's aim goes with their name, from one game to the next.
type Aimer = solo_player | friend(key: Text)

var kept = Map<Aimer, Aim>()

// A mouse that's over the board only borrows someone's dots. This is whose, and where it has them.
var pointed: (Aimer, Aim)? = none

live aimer = if session.lineup.has_friends() {
  Aimer.friend(session.lineup.child(session.person_on_show).key())
} else {
  Aimer.solo_player
}

live kept_aim = @kept.get(@aimer) else first_aim

// The aim that the dots, the odds and the sliders show, and that a roll would use.
pub live current = if @pointed is some((whose, there)) and whose == @aimer {
  there
} else {
  @kept_aim
}

// Between friends' turns nobody can aim, but a solo player always can.
pub live can_aim = session.has_ball or @aimer == :solo_player

pub fn set(line: Int, speed: Int) {
  if not @can_aim { return }
  @kept[@aimer] = Aim.nearest(line, speed)
  @pointed = none
}

// Sets the aim to where the dots are, so that it stays when the mouse leaves.
pub fn keep() { set(@current.line, @current.speed) }

// With none, the mouse has left the board.
pub fn point(aim: Aim?) {
  @pointed = if @can_aim and aim is some(there) { (@aimer, there) } else { none }
}
