// Games in which people take turns.
import ./basket { Basket }
import ./children { Child, Lineup, Rival, Seat, by_seat, seats }
import ./diary { Diary }
import ./game { Game }
import ./hand { Aim, Hand, Slip }
import ./samples { at_apple, at_nothing, four_friends, friends, pass, two_friends }

test "four sharp friends who all roll at the Apple take turns, each round beginning one further right" {
  var game = Game(four_friends())
  while not game.is_over() {
    game.roll_for_person(at_apple, 49)
    pass(edit game, 100)
  }

  order = game.landed.map(ball => ball.seat)
  expect order[..8] == [0, 1, 2, 3, 1, 2, 3, 0] and order[32..] == [0, 1, 2, 3]
  expect game.landed[..4].map(ball => ball.stickers()) == [10, 5, 3, 2]
  expect seats.map(seat => game.score(seat)) == [18, 13, 11, 10]
  expect Basket.all.map(basket => game.prices.of(basket))
    == [35, 27, 25, 20, 18, 18, 15, 15, 13, 13, 1]
}

test "two rivals roll at their times once Ana has rolled, and the round waits for Ben" {
  var game = Game(two_friends())
  pass(edit game, 60_000)
  expect game == Game(two_friends()) and game.turn() == 1
  game.roll_for_person(at_nothing, 0)
  pass(edit game, 60_000)
  expect game.landed.map(ball => (ball.seat, ball.released_at)) == [(1, 0), (0, 2400), (2, 4800)]
  expect game.round == 1 and game.turn() == 3

  game.roll_for_person(at_nothing, 0)
  pass(edit game, 1760)
  expect game.round == 2 and game.turn() == 3
  expect game.time_to_roll(2) == 2400 and game.time_to_roll(0) == 4800
}

// Each way of seating two to four people, with any hands.
data Seating { choice: u8, hands: [Hand; 4], first_rival: u8 }

fn Seating.lineup(self) -> Lineup {
  places = ["PP..", "P.P.", "P..P", ".PP.", ".P.P", "..PP", "PPP.", "PP.P", "P.PP", ".PPP", "PPPP"]
  friends(by_seat(seat => {
    if places[@choice % 11][seat] == 'P' {
      Child.person("Kid {seat}", @hands[seat])
    } else {
      Child.rival(Rival.all[(Int(@first_rival) + seat) % 9])
    }
  }))
}

data Press { delay: u8, aim: Aim, slip: Slip }

data Change { seat: Seat, hand: Hand }

// The test keeps its own queue of people, its own list of their hands, and its own timetable for
// the rivals.
test "whoever plays, and whenever they press or change hands, each ball has the right child and hand" (
  seating: Seating,
  presses: [Press; 9],
  changes: List<Change>,
) {
  set_time_limit(120s)
  lineup = seating.lineup()
  var people = lineup.people(), rivals = lineup.rivals(), diary = Diary(lineup), frames = 0
  var hands = by_seat(seat => lineup.child(seat).hand()), rolled_with = copy hands
  for press in presses {
    (began, round) = (diary.game.clock, diary.game.round)
    var rolled = 0
    while diary.game.landed.size < 4 * round {
      frames += 1
      if frames % 7 == 0 and not changes.is_empty() {
        change = changes[frames / 7 % changes.size]
        diary.change_hand(change.seat, change.hand)
        if people.has(change.seat) { hands[change.seat] = change.hand }
      }

      home = diary.game.landed[4 * round - 4..].count(ball => people.has(ball.seat))
      turn: Seat? = if home == rolled { people.get(rolled) } else { none }
      expect diary.game.turn() == turn
      if frames % (Int(press.delay) % 40 + 1) == 0 {
        before = diary.game
        diary.roll(press.aim, press.slip)
        if turn is some(seat) {
          rolled += 1
          rolled_with[seat] = hands[seat]
          expect diary.game.ball_states[seat] is :rolled(ball) and ball.hand == hands[seat]
        } else {
          expect diary.game == before
        }
      }

      _ = diary.advance(100, frames % 50)
    }

    balls = diary.game.landed[4 * round - 4..]
    expect balls.all(ball => ball.hand == rolled_with[ball.seat])
    expect balls
        .filter(ball => rivals.has(ball.seat))
        .map(ball => (ball.seat, ball.released_at - began))
      == List.filled_by(rivals.size, i => (rivals[i], 2400 * (i + 1)))
    people.push(people.remove(0))
    rivals.reverse()
  }

  expect diary.game.is_over() and Diary.read(diary.write()) == diary
}

test "no hand changes for a rival, for a solo player, or once the game is over" {
  (lineup, seat, is_over) =
    each((two_friends(), 0, false), (Lineup.classmates, 1, false), (two_friends(), 1, true))
  var diary = Diary(lineup)
  diary.roll(at_nothing, 0)
  while is_over and not diary.game.is_over() {
    diary.roll(at_nothing, 0)
    _ = diary.advance(100, 0)
  }

  before = diary
  diary.change_hand(seat, :steady)
  expect diary == before

  // Nor can a saved game say that one did.
  text = diary.write()
  forged = text.first_bytes(text.size - 2) + `,{"change":[` + "{seat}" + `,"steady"]}]}`
  expect Diary.read(text) == diary and Diary.read(forged) is none
}
