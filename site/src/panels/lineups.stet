import ../input/presses
import ../rules/children { Lineup, solo_lineups }

pub view Lineups(chosen: Lineup, on.choose: Lineup, on.friends) {
  // A click leaves the focus where it was, so that the next Space still rolls.
  <div
    class="segmented"
    role="group"
    aria-label="Rivals"
    on.mousedown={event.prevent_default()}
    on.keydown={presses.keep_space(event)}
  >
    for lineup in solo_lineups key lineup.label() {
      <button aria-pressed={lineup == chosen} on.click={if lineup != chosen { on.choose(lineup) }}>
        {lineup.label()}
      </button>
    }
    <button aria-pressed={chosen.has_friends()} aria-haspopup="dialog" on.click={on.friends()}>
      "Friends"
    </button>
  </div>
}
