// The whole picture, from back to front.
import ../rules/prices { Prices }
import ./baskets { Baskets, PriceTags }
import ./booth { Awning, Backdrop, Ramp }
import ./layout { height, width }

pub view Alley() {
  <svg id="alley" viewBox="0 0 {width} {height}" role="img" aria-label="The alley">
    <Backdrop/>
    <Baskets/>
    <Ramp/>
    <Awning/>
    <PriceTags prices={Prices()}/>
  </svg>
}
