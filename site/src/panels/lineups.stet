import ../rules/children { Lineup }

pub view Lineups(chosen: Lineup, on.choose: Lineup) {
  <div class="segmented" role="group" aria-label="Rivals">
    for lineup in Lineup.all {
      <button aria-pressed={lineup == chosen} on.click={if lineup != chosen { on.choose(lineup) }}>
        {lineup.label}
      </button>
    }
  </div>
}
