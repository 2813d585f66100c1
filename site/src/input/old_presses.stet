// Among friends, a press counts only in the turn in which the page saw it begin. After that it's
// old, until it's lifted. No press of a solo player's is ever old.
import ../referee
import ../rules/children { Seat }

type Press = pointer(id: Int) | key(name: Text)

// The game, the round and whose turn it is, now and when each press began.
live this_turn = (referee.games_opened, referee.game.round, referee.game.turn())
var began_in = Map<Press, (Int, Int, Seat?)>()

fn note(press: Press) {
  @began_in.retain((_, turn) => turn == @this_turn)
  @began_in[press] = @this_turn
}

// The page calls this as any finger, pen or mouse button goes down, wherever it is.
pub fn note_pointer(event: PointerEvent) { note(:pointer(event.id)) }

// A key that's held goes on sending events, which are all one press.
pub fn note_key(event: KeyEvent) {
  if not event.repeat { note(:key(event.key)) }
}

fn is_old(press: Press) -> Bool {
  referee.game.lineup.has_friends() and @began_in.get(press) != @this_turn
}

pub fn is_old_pointer(id: Int) -> Bool { is_old(:pointer(id)) }
pub fn is_old_key(name: Str) -> Bool { is_old(:key(name)) }

// The pointer that's working a control, if one is. An input event doesn't say what caused it, and
// not every browser says which pointer made a click, so a control asks this instead.
pub helper grip(first_pointer: Int? = none) {
  var pointer = first_pointer

  pub fn pass_to(id: Int) { @pointer = id }
  pub fn let_go() { @pointer = none }
  pub fn is_by_old_press() -> Bool { @pointer is some(id) and is_old_pointer(id) }
}
