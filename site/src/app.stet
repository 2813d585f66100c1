import ./scene/alley { Alley }

view Page() {
  <main class="fair dark">
    <header>
      <h1>"The " <em>"Falling Prices"</em> " Alley"</h1>
    </header>
    <div class="stage"><Alley/></div>
  </main>
}
