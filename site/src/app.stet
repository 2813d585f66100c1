import ./panels/controls { Controls }
import ./scene/alley { Alley }

view Page() {
  <main class="fair dark">
    <header>
      <h1>"The " <em>"Falling Prices"</em> " Alley"</h1>
    </header>
    <div class="stage"><Alley/></div>
    <section class="panel" aria-label="Your roll"><Controls/></section>
  </main>
}
