// The fingers, pens, mouse buttons and keys that go down, and whose turn each belongs to.
import browser
import ./referee
import ./rules/children { Seat }

pub type Press = pointer(id: Int) | key(name: Text)

// The game, the round and whose turn it is, now and when each press began.
live this_turn = (referee.games_opened, referee.game.round, referee.game.turn())
var began = Map<Press, (Int, Int, Seat?)>()

pub fn begin(press: Press) {
  @began.retain((_, turn) => turn == @this_turn)
  @began[press] = @this_turn
}

// A key that's held goes on sending events, which are all one press.
pub fn of_key(event: KeyEvent) -> Press {
  press = Press.key(event.key)
  if not event.repeat { begin(press) }
  press
}

// Among friends, a press counts only in the turn in which the page saw it begin.
pub fn is_old(press: Press) -> Bool {
  referee.game.lineup.has_friends() and @began.get(press) != @this_turn
}

// A mouse or a pen also moves while it's up. Its pressure can't be relied on to tell.
pub fn is_down(event: PointerEvent) -> Bool {
  browser.event_of(event.handle)?.as<MouseEvent>()?.buttons != 0
}
