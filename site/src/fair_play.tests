// Plays games on the page, and follows each one with a Game of the test's own. The page's random
// draws can't be seen, so each ball's slip is read from where the ball is drawn coming down.
import test_tabs { BrowserTab, css, wait }
import ./helpers { numbers, open_alley, records, roll_at, shirts, tags }
import ./rules/ball { Ball }
import ./rules/basket { Basket }
import ./rules/children { Lineup, Seat, solo_lineups }
import ./rules/game { Game }
import ./rules/hand { Slip }
import ./rules/point { Point }
import ./rules/prices { Prices }
import ./rules/samples { rival_seats, solo_seat }
import ./rules/strategy { best_aim }
import ./scene/layout { on_screen }

with test_tabs

// These are in milliseconds. A ball is drawn just where it comes down, 16 frames after its release.
const frame = 100
const time_to_touchdown = 1600

// The page runs ahead of the test's game, by as much as it takes to see a ball come down.
data Follower { tab: BrowserTab, game: Game, page_clock: Int = 0 }

// The solo player rolls as soon as each round begins, with the best aim that there is.
fn follow_game(tab: BrowserTab, lineup: Lineup) -> Game {
  var follower = Follower { tab, game: Game(lineup) }
  while not follower.game.is_over() {
    if follower.game.ball_states[solo_seat] is :held { follower.roll_for_person() }
    _ = follower.game.advance(frame)
    follower.roll_for_rival()
  }

  follower.run_page_to(follower.game.clock + 2000)
  follower.game
}

fn Follower.roll_for_person(edit self) {
  @run_page_to(@game.clock)
  expect tags(@tab) == Basket.all.map(basket => @game.prices.of(basket))
  aim = best_aim(:fair, @game.prices)
  roll_at(@tab, aim.line, aim.speed)
  var trial = copy @game
  trial.roll_for_person(aim, 0)
  slip = @watch(trial, solo_seat)
  @game.roll_for_person(aim, slip)
}

fn Follower.roll_for_rival(edit self) {
  var trial = copy @game
  trial.roll_for_rival(0)
  seat = rival_seats.first_where(rival => trial.ball_states[rival] != @game.ball_states[rival])
    else return
  slip = @watch(trial, seat)
  @game.roll_for_rival(slip)
}

// Which slip the page gave to the ball that this child has just rolled in a trial.
fn Follower.watch(edit self, trial: Game, seat: Seat) -> Slip {
  :rolled(ball) = trial.ball_states[seat] else panic("the child has rolled")
  @run_page_to(ball.released_at + time_to_touchdown)
  place = place_of_ball(@tab, seat)
  dots = ball.hand.throws(ball.aim).map(throw => on_screen(throw.touchdown()))
  dots.find_where(dot => (dot - place).length() < 0.1) else panic("the ball is on none of its dots")
}

fn Follower.run_page_to(edit self, clock: Int) {
  expect clock >= @page_clock
  wait(Duration.from_ms(clock - @page_clock))
  @page_clock = clock
}

// A ball is at its own size only while it's on the board.
fn place_of_ball(tab: BrowserTab, seat: Seat) -> Point {
  ball = css(".ball.seat-{seat}[transform$='scale(1)']")
  transform = tab.attribute(ball, "transform") else panic("the ball is on the board")
  figures = transform.cut(')').0.replace("translate(", "").words().list()
  [x, y] = figures.filter_map(figure => figure.to_float()) else panic("{transform} isn't a place")
  Point { x, y }
}

// Allows three and a half standard errors. One even draw from 0 to 49 has a deviation of 14.4.
fn has_even_slips(balls: [Ball]) -> Bool {
  count = F64(balls.size)
  (F64(balls.sum(ball => Int(ball.slip))) / count).is_near(24.5, 3.5 * 14.4 / count.sqrt())
}

test "the page plays the game that the rules do, and pays for where each ball is seen to go" {
  set_time_limit(120s)
  tab = open_alley()
  for lineup in solo_lineups {
    tab.click(lineup.label())
    game = follow_game(tab, lineup)
    tab.click("Back to the alley")
    for seat in 0..4 {
      earned = game.landed.filter(ball => ball.seat == seat).map(ball => ball.stickers())
      expect numbers(tab, ".scoreboard .seat-{seat} .rolled") == earned
      expect shirts(tab)[seat] == earned.sum()
    }
  }
}

test "the chart, the green arrows and the expected scores are those of the game that was played" {
  set_time_limit(120s)
  tab = open_alley()
  game = follow_game(tab, :classmates)
  for seat in 0..4 {
    won_with_every_slip = game.landed
      .filter(ball => ball.seat == seat)
      .sum(ball => List.filled_by(50, slip => Ball { ..ball, slip }.stickers()).sum())
    expect numbers(tab, ".results tr:has(.seat-{seat}) td:nth-child(3)")
      == [(won_with_every_slip + 25) / 50]
  }

  // The Apple's band is the lowest, so its top edge is its price above the chart's foot.
  tab.click("Back to the alley")
  var prices = Prices(), top_edge = "0,190"
  for i, ball in game.landed {
    prices = prices.after(ball.ending())
    top_edge.add(" {10 * (i + 1)},{200 - prices.of(:apple)}")
  }

  outline = tab.attribute(css(".chart .of-apple"), "points") else panic("the Apple has a band")
  expect outline.starts_with("{top_edge} 360,200 ")

  // Baskets that were never hit tie, and keep their opening order.
  by_last_hit =
    Basket.all.sorted_by(basket => game.landed.find_last_where(it => it.ending() == basket) else -1)
  expect tab.count(css(".rising")) == 3
  for basket in by_last_hit[..3] {
    expect tab.count(css(".tag[data-basket={basket.name}] .rising")) == 1
  }
}

test "every child wobbles, and gets large slips as often as small ones" {
  set_time_limit(240s)
  tab = open_alley()
  var balls = List<Ball>()
  for _ in 0..8 {
    balls.extend(follow_game(tab, :classmates).landed)
    tab.click("Play again")
  }

  for seat in 0..4 {
    own = balls.filter(ball => ball.seat == seat)

    // These 72 even draws give 38 different slips, with a standard deviation of 2.2.
    expect own.size == 72 and Set.of(own.map(ball => ball.slip)).size >= 30
    expect has_even_slips(own)
  }

  expect has_even_slips(balls.filter(ball => ball.seat != solo_seat))
}

test "a solo player who aims perfectly is told so, and their win is announced and recorded" {
  set_time_limit(240s)
  tab = open_alley()
  tab.click("Little ones")
  var best = 0

  // Such a solo player wins about two games in three.
  for played in 1..=10 {
    game = follow_game(tab, :little_ones)
    best = max(best, game.score(solo_seat))
    expect tab.texts(css(".summary strong")) == ["{game.score(solo_seat)} stickers", "100%"]
    if rival_seats.any(seat => game.score(seat) > game.score(solo_seat)) {
      tab.click("Play again")
      continue
    }

    expect tab.texts(css(".results h2"))[0].starts_with("You ")
    tab.click("Back to the alley")
    expect records(tab)
      == ["You've won 1 of {played.with_noun("game", "games")}. Your best is {best}."]
    return
  }

  panic("the solo player lost ten games in a row")
}
