// Who is playing, where they stand, and in what order they roll.
import json { Json }
import ./hand { Hand }
import ./names { key_of }
import ./set_up { SetUp }

// Where the children stand at the foot of the ramp, from left to right.
pub const seat_count = 4
pub type Seat = Int where 0 <= it < seat_count
pub const seats: [Seat; 4] = [0, 1, 2, 3]

pub fn by_seat<T: Owned>(make: fn(Seat) -> T) -> [T; 4] { [make(0), make(1), make(2), make(3)] }

pub table Rival | label: Str | hand: Hand {
  pip           | "Pip"      | :very_wild
  lulu          | "Lulu"     | :wild
  otto          | "Otto"     | :shaky
  mina          | "Mina"     | :fair
  theo          | "Theo"     | :shaky
  juno          | "Juno"     | :wild
  zara          | "Zara"     | :sharp
  kofi          | "Kofi"     | :steady
  ines          | "Ines"     | :fair
}

pub Rival is Json

pub type Child = person(name: Text, hand: Hand) | rival(Rival)
pub Child is Json

pub fn Child.name(self) -> Text {
  match self {
    :person(name, _) => name
    :rival(rival) => rival.label
  }
}

pub fn Child.key(self) -> Text { key_of(@name()) }

pub fn Child.hand(self) -> Hand {
  match self {
    :person(_, hand) => hand
    :rival(rival) => rival.hand
  }
}

pub type Lineup = little_ones | classmates | big_kids | friends(SetUp)
pub Lineup is Json

pub const solo_lineups: List<Lineup> = [:little_ones, :classmates, :big_kids]

pub fn Lineup.label(self) -> Str {
  match self {
    :little_ones => "Little ones"
    :classmates => "Classmates"
    :big_kids => "Big kids"
    :friends(_) => "Friends"
  }
}

// What a person's record is kept under. A solo player has one for each set of rivals.
pub fn Lineup.record_key(self, seat: Seat) -> Text {
  match self {
    :little_ones => "little_ones"
    :classmates => "classmates"
    :big_kids => "big_kids"
    :friends(set_up) => set_up[seat].key()
  }
}

pub fn Lineup.child(self, seat: Seat) -> Child {
  match self {
    :little_ones => you_among([:pip, :lulu, :otto], seat)
    :classmates => you_among([:mina, :theo, :juno], seat)
    :big_kids => you_among([:kofi, :zara, :ines], seat)
    :friends(set_up) => set_up[seat]
  }
}

// A solo player stands second from the left.
fn you_among(rivals: [Rival; 3], seat: Seat) -> Child {
  if seat == 1 { :person("You", :fair) } else { :rival(rivals[max(0, seat - 1)]) }
}

pub fn Lineup.has_friends(self) -> Bool { self is :friends(_) }
pub fn Lineup.is_person(self, seat: Seat) -> Bool { @child(seat) is :person(_, _) }
pub fn Lineup.is_friend(self, seat: Seat) -> Bool { @has_friends() and @is_person(seat) }
pub fn Lineup.people(self) -> List<Seat> { seats.filter(seat => @is_person(seat)) }
pub fn Lineup.rivals(self) -> List<Seat> { seats.filter(seat => not @is_person(seat)) }

// The same children, but that the friend in this seat has another hand.
pub fn Lineup.with_hand(self, seat: Seat, hand: Hand) -> Lineup {
  require @is_friend(seat)
  claim never panics
  claim result.has_friends() and result.child(seat) == :person(@child(seat).name(), hand)
  claim every other: Seat { other == seat or result.child(other) == @child(other) }

  // Everyone has the same turns as before, and the same record.
  claim every other: Seat {
    result.is_person(other) == @is_person(other) and result.record_key(other) == @record_key(other)
  }

  claim every other: Seat {
    every round in 1..=9 { result.position(other, round) == @position(other, round) }
  }

  children = by_seat(other => {
    if other == seat { Child.person(@child(seat).name(), hand) } else { @child(other) }
  })

  // The names are as they were, so these four can still play.
  prove set_up.problem_with(children) is none
  :friends(children)
}

// How many people roll before this person in a round, or how many rivals before this rival. Each go
// from left to right in the first round, and begin one further to the right in every round after.
pub fn Lineup.position(self, seat: Seat, round: Int) -> Int {
  alike = seats.count(other => @is_person(other) == @is_person(seat))
  to_the_left = seats.count(other => other < seat and @is_person(other) == @is_person(seat))
  (to_the_left - (round - 1)).floor_mod(alike)
}

// Whether these are two people, of whom the first has the earlier turn in a round.
pub fn Lineup.goes_before(self, first: Seat, second: Seat, round: Int) -> Bool {
  @is_person(first) and @is_person(second) and @position(first, round) < @position(second, round)
}

// No two people have the same turn.
pub proof fn one_goes_first(lineup: Lineup, round: Int) {
  require 1 <= round <= 9
  claim every first: Seat {
    every second: Seat {
      if lineup.is_person(first) and lineup.is_person(second) and first != second {
        lineup.goes_before(first, second, round) or lineup.goes_before(second, first, round)
      }
    }
  }
}

// In round 1 people go from left to right. After that, whoever went first goes last, and the rest
// keep their order.
pub proof fn turns_go_around(lineup: Lineup, first: Seat, second: Seat, round: Int) {
  require 1 <= round <= 9
    and lineup.is_person(first)
    and lineup.is_person(second)
    and first != second
  claim lineup.goes_before(first, second, 1) == (first < second)
  claim if every other: Seat { not lineup.goes_before(other, first, round) } {
    lineup.goes_before(second, first, round + 1)
  } else if any other: Seat { lineup.goes_before(other, second, round) } {
    lineup.goes_before(first, second, round + 1) == lineup.goes_before(first, second, round)
  }
}
