// Friends who play on one screen, with any rivals that they've chosen.
import unicode
import ./children { Child, Seat, seats }

pub const longest_name = 10

// The four seats, from left to right.
pub type SetUp = [Child; 4] where problem_with(it) is none

pub type Problem = too_few_people | no_name(Seat) | long_name(Seat) | shared_name(Seat, Seat)

// The first reason why these four can't play, if there is one.
pub fn problem_with(children: [Child; 4]) -> Problem? {
  claim (result is none)
    == (children.count(child => child is :person(_, _)) >= 2 and every seat: Seat {
      not children[seat].key().is_empty()
        and length_of(children[seat]) <= 10
        and every other in 0..seat { children[other].key() != children[seat].key() }
    })

  if children.count(child => child is :person(_, _)) < 2 { return :too_few_people }
  if seats.first_where(seat => children[seat].key().is_empty()) is some(seat) {
    return :no_name(seat)
  }

  if seats.first_where(seat => length_of(children[seat]) > longest_name) is some(seat) {
    return :long_name(seat)
  }

  for later in seats {
    first =
      seats.first_where(seat => seat < later and children[seat].key() == children[later].key())
    if first is some(earlier) { return :shared_name(earlier, later) }
  }

  none
}

// A letter with its accents is one character, and so is an emoji.
fn length_of(child: Child) -> Int { unicode.grapheme_count(unicode.trim(child.name())) }
