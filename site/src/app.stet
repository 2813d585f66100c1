import ./keys
import ./panels/controls { Controls }
import ./panels/odds { Odds }
import ./scene/alley { Alley }
import ./session

view Page() {
  <main class="fair dark" on.keydown={keys.press(event)}>
    <header>
      <h1>"The " <em>"Falling Prices"</em> " Alley"</h1>
    </header>
    <div class="stage"><Alley/></div>
    <section class="panel" aria-label="Your roll">
      <Controls/>
      <Odds aim={session.aim} prices={session.prices}/>
    </section>
  </main>
}
