import widgets/dialog
import widgets/shortcuts
import ../input/presses
import ../rules/prices { total }

pub view Help(on.close) {
  <dialog.Dialog class="help" aria-label="How to play" on.close={on.close()}>
    <h2 tabindex="-1" autofocus>"How to play"</h2>
    <dl class="rules">
      <Rule title="Aim, then roll">
        "Point at the board and click, or set the line and speed and press Roll. On a touch screen, "
        "drag to aim and then press Roll. You have one ball in each of nine rounds."
      </Rule>
      <Rule title="Your hand wobbles">
        "The ball comes down on one of the fifty dots, all equally likely. A dot has the color of "
        "the basket that it ends in, after any bounces off the rims, and a dark one misses."
      </Rule>
      <Rule title="Prices fall">
        "A hit moves half of that price, rounded down, to the three other baskets that have gone "
        "longest without one. Green arrows mark those next in line. The total is always {total}. "
        "A price of 1 stays at 1, so every basket pays something."
      </Rule>
      <Rule title="Pick your moment">
        "A ball earns the price that was showing when it left your hand. So get your ball away "
        "before a rival's lands on your bargain, or wait for their hits to push another price up."
      </Rule>
      <Rule title="Rivals do the math">
        "Their rings show where they're aiming and how much they wobble. Each picks the aim that "
        "wins the most on average, and can't see how the ball will slip any more than you can."
      </Rule>
      <Rule title="Play with friends">
        "Choose Friends, and two to four people can share this screen, each with a name and a hand. "
        "Your turn comes when the ball before yours has landed. Rivals don't wait for anyone. "
        "To change someone's hand during the game, press it beside their name in the scores."
      </Rule>
    </dl>
    <details>
      <summary>"Keys"</summary>
      <shortcuts.Sheet commands={presses.keys}/>
    </details>
    <footer><button class="primary" on.click={on.close()}>"Got it"</button></footer>
  </dialog.Dialog>
}

view Rule(title: Str, children: view()) {
  <div>
    <dt>{title}</dt>
    <dd>children()</dd>
  </div>
}
