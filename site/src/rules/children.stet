// Who is playing, and where they stand.
import json { Json }
import ./wobble { Wobble }

// The places at the foot of the ramp, from left to right.
pub const seat_count = 4
pub type Seat = Int where 0 <= it < seat_count
pub const player: Seat = 1
pub const rival_seats: [Seat; 3] = [0, 2, 3]

pub table Child | label: Str | wobble: Wobble {
  you           | "You"      | :fair
  pip           | "Pip"      | :anywhere
  lulu          | "Lulu"     | :wild
  otto          | "Otto"     | :shaky
  mina          | "Mina"     | :fair
  theo          | "Theo"     | :shaky
  juno          | "Juno"     | :wild
  zara          | "Zara"     | :sharp
  kofi          | "Kofi"     | :steady
  ines          | "Ines"     | :fair
}

pub table Lineup | label: Str    | children: [Child; 4] {
  little_ones    | "Little ones" | [:pip, :you, :lulu, :otto]
  classmates     | "Classmates"  | [:mina, :you, :theo, :juno]
  big_kids       | "Big kids"    | [:kofi, :you, :zara, :ines]
}

pub Lineup is Json
