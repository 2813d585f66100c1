import ./point { Point }

// The eleven baskets, each named for the sticker that it pays.
//
// Places on the board are in its own units: x runs right from the center line, and y runs up from
// the front edge. The baskets get smaller toward the back.
pub table Basket | label: Str | x: F64 | y: F64 | radius: F64 {
  crown          | "Crown"    | 0.0    | 432.0  | 28.0
  moon           | "Moon"     | -132.0 | 362.0  | 33.0
  rocket         | "Rocket"   | 132.0  | 362.0  | 33.0
  star           | "Star"     | 0.0    | 324.0  | 38.0
  anchor         | "Anchor"   | -228.0 | 246.0  | 40.0
  bell           | "Bell"     | 228.0  | 246.0  | 40.0
  clover         | "Clover"   | -84.0  | 222.0  | 46.0
  heart          | "Heart"    | 84.0   | 222.0  | 46.0
  fish           | "Fish"     | -168.0 | 102.0  | 52.0
  sun            | "Sun"      | 168.0  | 102.0  | 52.0
  apple          | "Apple"    | 0.0    | 84.0   | 58.0
}

pub fn Basket.center(self) -> Point { Point { x: @x, y: @y } }
