// What a person's aim is likely to win.
import ../rules/hand { Aim, Hand, on_average }
import ../rules/prices { Prices }
import ../scene/sticker { Sticker }

pub view Odds(hand: Hand, aim: Aim, prices: Prices) {
  live chances = hand.chances(aim)
  live miss_percent = hand.percent_chance(aim, none)

  <div class="odds">
    <p class="worth">
      <strong>{on_average(hand.worth(aim, prices)).to_fixed(1)}</strong>
      " stickers on average, with this aim"
    </p>
    <div class="bar" aria-hidden="true">
      for (basket, percent) in @chances key basket {
        <span class="of-{basket.name}" style.width="{percent}%"></span>
      }
    </div>
    <ul aria-label="Chances">
      for (basket, percent) in @chances key basket {
        <li>
          <Sticker ending={basket}/>
          "{percent}% for {prices.of(basket)}"
          <span class="sr-only">" in the {basket.label}"</span>
        </li>
      }
      if @miss_percent > 0 {
        <li class="miss"><Sticker ending={none}/>"{@miss_percent}% miss"</li>
      }
    </ul>
  </div>
}
