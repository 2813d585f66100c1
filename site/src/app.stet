import ./keys
import ./panels/commentary { Commentary }
import ./panels/controls { Controls }
import ./panels/odds { Odds }
import ./scene/alley { Alley }
import ./session

view Page() {
  <main class="fair dark" on.keydown={keys.press(event)}>
    <header>
      <h1>"The " <em>"Falling Prices"</em> " Alley"</h1>
    </header>
    <div class="stage"><Alley/></div>
    <div class="column">
      <section class="panel" aria-label="Your roll">
        <Controls/>
        <Odds aim={session.aim} prices={session.prices}/>
      </section>
      <section class="panel">
        <h2>"Latest balls"</h2>
        <Commentary landings={session.landings} lineup={session.lineup}/>
      </section>
    </div>
  </main>
}
