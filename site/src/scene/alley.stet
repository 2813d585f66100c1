// The picture, from back to front. The sign and a person's dots lie over it.
import ../input/aims
import ../input/presses { PressableAlley }
import ../on_show { balls_in_sight }
import ../referee
import ../session
import ./balls { Balls }
import ./baskets { Baskets, PriceTags }
import ./booth { Awning, Backdrop, Ramp }
import ./kids { Kids }
import ./payouts { Payouts }
import ./rings { RivalSights }
import ./sights { Arrow, marks_of }
import ./tag_places { place_tags }

pub view Alley() {
  live balls = balls_in_sight(referee.game)
  live marks = if session.shows_dots { marks_of(session.hand_on_show, aims.current) } else { [] }
  live tags = place_tags(@marks)

  <PressableAlley id="alley" class="alley">
    <Backdrop/>
    <Balls balls={@balls} clock={referee.game.clock} are_falling={true}/>
    <Baskets/>
    <Ramp/>
    <Awning/>
    if not referee.game.is_over() {
      <RivalSights tags={@tags} dots={@marks}/>
      if session.has_ball {
        <Arrow seat={session.person_on_show} aim={aims.current}/>
      }
    }
    <Payouts landings={session.landings} clock={referee.game.clock} tags={@tags}/>
    <PriceTags prices={session.prices} places={@tags}/>
    <Balls balls={@balls} clock={referee.game.clock} are_falling={false}/>
    <Kids game={referee.game}/>
  </PressableAlley>
}
