// The picture on each basket's sticker. Its color is in style.css.
import icons { Icon }
import ../rules/basket { Basket }

table drawing(basket: Basket) -> icons.Drawing {
  :crown  => icons.crown
  :moon   => icons.moon
  :rocket => icons.rocket
  :star   => icons.star
  :anchor => icons.anchor
  :bell   => icons.bell
  :clover => icons.clover
  :heart  => icons.heart
  :fish   => icons.fish
  :sun    => icons.sun
  :apple  => icons.apple
}

// Draws the picture around the origin of the SVG that it's in.
pub view Emblem(basket: Basket, size: F64) {
  <g transform="scale({size / 24.0}) translate(-12 -12)">
    <Icon name={drawing(basket)} width="24" height="24"/>
  </g>
}

// A round sticker to go in a line of text, or a blank one for a miss.
pub view Sticker(ending: Basket?) {
  if ending is some(basket) {
    <span class="sticker of-{basket.name}"><Icon name={drawing(basket)}/></span>
  } else {
    <span class="sticker blank"></span>
  }
}
