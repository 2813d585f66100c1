// The game that's being played, and the only place where a slip is drawn. No other file can change
// the game, so none can put an earlier one back, to try a ball again after seeing its slip.
import storage
import ./records
import ./rules/children { Lineup, Seat }
import ./rules/diary { Diary, Frame }
import ./rules/hand { Aim, Hand, Slip, slip_count }
import ./rules/set_up { SetUp }
import ./saved_game

// The key dates from when a lineup could only be a set of rivals, and browsers have it saved.
live last_chosen = storage.slot("rivals", Lineup.classmates)

// The last set-up that was started or had a hand changed, which is kept while other rivals are
// chosen. Its key is the one that browsers have it saved under.
live last_started = storage.slot<SetUp?>("friends", none)
pub live last_set_up = @last_started.value

var diary = saved_or_new()
pub live game = @diary.game

// A game that has come back stands still until someone carries on.
pub var is_waiting = @diary.game.has_started()

// This tells a game's turns from the same turns of the game before.
pub var games_opened = 0

live other_tabs = storage.watch(saved_game.key, on.outside_change: _ = gives_way())

fn saved_or_new() -> Diary { saved_game.unfinished() else Diary(@last_chosen.value) }

fn open(diary: Diary) {
  @diary = diary
  @is_waiting = @game.has_started()
  @games_opened += 1
}

// The game belongs to the tab that last saved it, and any other goes back to what's saved. A tab
// that was asleep may not have heard, so every move begins with this.
fn gives_way() -> Bool {
  if not saved_game.read_again() { return false }
  open(saved_or_new())
  true
}

// Saving a mark takes the game from any other tab that's playing it.
pub fn carry_on() {
  _ = gives_way()
  if not @is_waiting { return }
  @is_waiting = false
  @diary.mark()
  saved_game.save(@diary)
}

// Who plays after New game or Play again. Another tab may have started a later set-up than this
// one.
pub fn next_lineup() -> Lineup {
  if @game.lineup.has_friends() and @last_set_up is some(set_up) {
    :friends(set_up)
  } else {
    @game.lineup
  }
}

pub fn start(lineup: Lineup) {
  if gives_way() { return }
  remember(lineup)
  if @game.is_under_way() and saved_game.remove() { records.add_left_game(@game.lineup) }
  open(Diary(lineup))
}

fn remember(lineup: Lineup) {
  @last_chosen.set(lineup)
  if lineup is :friends(set_up) { @last_started.set(set_up) }
}

// Before the first roll there's no game to save, and the remembered set-up has it all.
pub fn change_hand(seat: Seat, hand: Hand) {
  if gives_way() or not @game.can_change_hand(seat) { return }
  @diary.change_hand(seat, hand)
  remember(next_lineup_with(seat, hand))
  if @game.has_started() { saved_game.save(@diary) }
}

// Another tab may have changed the remembered set-up. If this person is still in their seat there,
// the rest of it is kept.
fn next_lineup_with(seat: Seat, hand: Hand) -> Lineup {
  next = next_lineup()
  is_there = next.is_friend(seat) and next.child(seat).key() == @game.child(seat).key()
  if is_there { next.with_hand(seat, hand) } else { @game.lineup }
}

pub fn let_person_roll(aim: Aim) {
  if gives_way() or @is_waiting or @game.turn() is none { return }
  draw_and_roll(aim)
  keep()
}

pub fn advance(length: Frame) {
  if gives_way() or @is_waiting { return }
  if draw_and_advance(length) { keep() }
}

fn draw_and_roll(aim: Aim) {
  // A person takes the one slip that's drawn.
  claim draw_slip.calls.size == 1 and Diary.roll.calls.size == 1
  claim before Diary.roll(_, _, slip) { draw_slip returned slip }

  @diary.roll(aim, draw_slip())
}

fn draw_and_advance(length: Frame) -> Bool {
  // So does a rival.
  claim draw_slip.calls.size == 1 and Diary.advance.calls.size == 1
  claim before Diary.advance(_, _, slip) { draw_slip returned slip }

  @diary.advance(length, draw_slip())
}

// Follows each release and landing. A game is counted only once its saved copy has gone, so that it
// can't come back to be counted again.
fn keep() {
  if not @game.is_over() { return saved_game.save(@diary) }
  if saved_game.remove() { records.add_finished_game(@game.lineup, @game.landed) }
}

fn draw_slip() -> Slip {
  // The slip is one draw among all fifty, just as it came.
  claim Random.below.calls.size == 1 and Random.below(50) returned result

  Random.below(slip_count)
}
