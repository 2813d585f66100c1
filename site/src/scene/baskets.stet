// The baskets and their price tags.
import ../rules/basket { Basket }
import ../rules/point { Point }
import ../rules/prices { Prices }
import ./layout { lean, mouth_of, moved_to }
import ./sticker { Emblem }
import ./tag_places { usual_place }

pub view Baskets() {
  <defs>
    <pattern id="wicker" width="14" height="10" patternUnits="userSpaceOnUse">
      <rect width="14" height="10" fill="#8a5a2b"/>
      <path class="cane" d="M 1.5 2.5 h 4 M 8.5 7.5 h 4"/>
    </pattern>
  </defs>
  for basket in Basket.all { <Wicker basket={basket}/> }
}

view Wicker(basket: Basket) {
  live across = basket.radius
  live down = basket.radius * lean

  <g class="basket of-{basket.name}" transform={moved_to(mouth_of(basket))}>
    <ellipse class="shadow" cx="4" cy="30" rx={@across * 0.95} ry={@down}/>
    <ellipse fill="url(#wicker)" cy="22" rx={@across * 0.96} ry={@down}/>
    <ellipse class="lining" rx={@across} ry={@down}/>
    <ellipse class="bottom" cy={@down * 0.16} rx={@across * 0.8} ry={@down * 0.76}/>
    <g class="emblem"><Emblem basket={basket} size={@across * 0.8}/></g>
    <ellipse class="rim" rx={@across} ry={@down}/>
  </g>
}

// A cord in the basket's color runs from its rim to its tag, which hides it unless it has stepped
// aside.
view Cord(basket: Basket, tag: Point) {
  offset = tag - mouth_of(basket)
  knot =
    mouth_of(basket) + offset * (basket.radius / Point { x: offset.x, y: offset.y / lean }.length())

  <path class="cord of-{basket.name}" d="M {knot.x} {knot.y} L {tag.x} {tag.y}"/>
}

// A tag changes the moment that its price does, so it always shows what a ball would earn.
pub view PriceTags(prices: Prices, places: [Point]) {
  for basket in Basket.all { <Cord basket={basket} tag={places[Int(basket)]}/> }
  for basket in Basket.all {
    (price, place) = (prices.of(basket), places[Int(basket)])
    <g
      class="tag of-{basket.name}"
      class.aside={place != usual_place(basket)}
      data-basket={basket.name}
      transform={moved_to(place)}
    >
      <g class="card" key={price}>
        <rect x="-25" y="-16" width="50" height="32" rx="7"/>
        <text y="9">"{price}"</text>
      </g>
      if prices.is_rising(basket) {
        <g class="rising" transform="translate(28 -11)">
          <circle r="10"/>
          <path d="M 0 5 V -5 M -4.5 -1 L 0 -5.5 L 4.5 -1"/>
        </g>
      }
    </g>
  }
}
