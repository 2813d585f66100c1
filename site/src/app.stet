import icons { Icon }
import widgets/dialog
import ./clock
import ./input/aims
import ./input/old_presses
import ./input/presses
import ./panels/commentary { Commentary }
import ./panels/controls { Controls }
import ./panels/help { Help }
import ./panels/lineups { Lineups }
import ./panels/odds { Odds }
import ./panels/price_chart { PriceChart }
import ./panels/prompt { Prompt }
import ./panels/record_summary { RecordSummary }
import ./panels/results { Results }
import ./panels/scoreboard { Scoreboard }
import ./panels/set_up_form { SetUpForm }
import ./records
import ./referee
import ./rules/children { Lineup }
import ./rules/diary { Diary }
import ./rules/game { Game }
import ./rules/prices { total }
import ./rules/set_up { SetUp }
import ./saved_game
import ./scene/alley { Alley }
import ./scene/sights { PersonSight, room_for_dots }
import ./session
import ./sound

// Every ball is rolled by way of these two, whose claims say where its slip comes from.
claim never uses Diary.roll except [referee.draw_and_roll]
claim never uses Diary.advance except [referee.draw_and_advance]

// Otherwise, a ball is only rolled again with its saved slip, as a saved game is read.
claim never uses Game.roll_for_person except [Diary.roll, Diary.read]
claim never uses Game.roll_for_rival except [Diary.advance, Diary.read]

// Only the referee saves a game, so no other file can put back an earlier one that way.
claim never uses saved_game.save except [
  referee.carry_on,
  referee.change_hand,
  referee.let_person_roll,
  referee.advance,
]

claim never uses saved_game.remove except [referee.start, referee.keep, saved_game.save]

claim never uses Storage.set except [
  saved_game.save,
  saved_game.remove,
  records.add_finished_game,
  records.add_left_game,
  referee.remember,
  sound.Switch,
]

// Nor can another file count a game.
claim never uses records.add_finished_game except [referee.keep]
claim never uses records.add_left_game except [referee.start]

var shows_help = false
var shows_form = false

action start_over(lineup: Lineup) {
  skip if running

  is_agreed = await may_leave_game()
  if is_agreed { referee.start(lineup) }
  return_to_game()

  // On a phone, the choice of rivals is far below the alley. This comes last, since moving the
  // focus can scroll too.
  if is_agreed { Window.scroll("html", 0, 0) }
}

fn may_leave_game() -> Bool {
  if not referee.game.is_under_way() { return true }
  clock.pause()
  await dialog.confirm(
    "Leave this game?",
    detail: "It will count as a loss.",
    accept: "Start a new game",
    decline: "Keep playing",
  )
}

fn open_help() {
  @shows_help = true
  clock.pause()
}

fn close_help() {
  @shows_help = false
  return_to_game()
}

fn open_form() {
  @shows_form = true
  clock.pause()
}

fn close_form(set_up: SetUp?) {
  @shows_form = false
  if set_up is some(chosen) { start_over(:friends(chosen)) } else { return_to_game() }
}

// With the focus on Roll, the next Space rolls, and doesn't press the last button again.
fn return_to_game() {
  clock.resume()
  Window.focus("roll")
}

view Page() {
  <main
    class="fair dark"
    on.keydown={presses.press_key(event)}
    on.pointerdown={old_presses.note_pointer(event)}
  >
    <Masthead/>
    <div
      class="stage"
      class.still={referee.is_waiting}
      style.margin-inline="{room_for_dots(session.lineup, session.hand_on_show)}%"
    >
      <Alley/>
      <Prompt/>
      if session.shows_dots {
        <PersonSight hand={session.hand_on_show} aim={aims.current} is_ready={session.has_ball}/>
      }
    </div>
    <div class="column playing">
      <section class="panel" aria-label="Your roll">
        <Controls/>
        <Odds hand={session.hand_on_show} aim={aims.current} prices={session.prices}/>
      </section>
      <section class="panel">
        <h2>"Latest balls"</h2>
        <Commentary landings={session.landings} lineup={session.lineup}/>
      </section>
    </div>
    <div class="column scoring">
      <section class="panel" aria-label="Scores">
        <Lineups chosen={session.lineup} on.choose={start_over(value)} on.friends={open_form()}/>
        <Scoreboard rows={session.ranking} lineup={session.lineup}/>
        <RecordSummary lineup={session.lineup}/>
      </section>
      <section class="panel">
        <h2>"Always {total} stickers"</h2>
        <PriceChart landings={session.landings}/>
      </section>
    </div>
    if session.shows_results {
      <Results
        rows={session.ranking}
        lineup={session.lineup}
        on.close={session.close_results()}
        on.replay={start_over(referee.next_lineup())}
      />
    }
    if @shows_help { <Help on.close={close_help()}/> }
    if @shows_form {
      <SetUpForm
        last={referee.last_set_up}
        on.start={close_form(value)}
        on.cancel={close_form(none)}
      />
    }
    <dialog.ConfirmDialog/>
  </main>
}

view Masthead() {
  <header on.keydown={presses.keep_space(event)}>
    <h1>"The " <em>"Falling Prices"</em> " Alley"</h1>
    <p>
      "Every hit halves a prize, so the best basket keeps moving. Win the most stickers with nine balls."
    </p>

    // A click leaves the focus where it was, so that the next Space still rolls.
    <div class="tools" on.mousedown={event.prevent_default()}>
      <button class="small" on.click={start_over(referee.next_lineup())}>
        <Icon name={icons.rotate_ccw}/>
        <span>"New game"</span>
      </button>
      <button class="small" on.click={open_help()}>
        <Icon name={icons.circle_question_mark}/>
        <span>"How to play"</span>
      </button>
      <sound.Switch/>
    </div>
  </header>
}
