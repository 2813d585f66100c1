// The whole picture, from back to front.
import ../session
import ./balls { Balls }
import ./baskets { Baskets, PriceTags }
import ./booth { Awning, Backdrop, Ramp }
import ./kids { Kids }
import ./layout { height, width }
import ./sights { PlayerSight, RivalSights }

pub view Alley() {
  live balls = session.game.balls_on_their_way() + session.game.lately_landed(session.afterglow)

  <svg id="alley" viewBox="0 0 {width} {height}" role="img" aria-label="The alley">
    <Backdrop/>
    <Balls balls={@balls} clock={session.game.clock} are_falling={true}/>
    <Baskets/>
    <Ramp/>
    <Awning/>
    if not session.game.is_over() {
      <RivalSights/>
      <PlayerSight aim={session.aim} is_ready={session.can_roll}/>
    }
    <PriceTags prices={session.prices}/>
    <Balls balls={@balls} clock={session.game.clock} are_falling={false}/>
    <Kids game={session.game}/>
  </svg>
}
