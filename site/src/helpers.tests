// Steps and readings that the page's tests share.
import json
import test_tabs { BrowserTab, css, open_blank_tab, open_tab, role, wait }
import ./rules/children { Lineup }
import ./rules/hand { Aim }

pub const opening_prices = [30, 24, 24, 20, 18, 18, 15, 15, 13, 13, 10]

pub const alley = css("#alley")

// A point of the alley, and the aim there if it's on the board. The corner is past the widest line.
pub table Spot | x: F64 | y: F64 | aim: Aim? {
  apple        | 350.0  | 450.0  | Aim { line: 0, speed: 34 }
  heart        | 434.0  | 326.0  | Aim { line: 14, speed: 57 }
  clover       | 266.0  | 326.0  | Aim { line: -14, speed: 57 }
  corner       | 32.0   | 70.0   | Aim { line: -50, speed: 100 }
  ramp         | 350.0  | 640.0  | none
}

// A low frame rate keeps a whole game cheap, and so does silence, since sound needs a real browser.
fn keep_cheap(tab: BrowserTab) {
  tab.set_frame_rate(10)
  tab.store(:local, "sound", "false")
}

// Tabs of the same browser share a saved game.
pub fn open_alley(browser: Str = "tab") -> BrowserTab {
  tab = open_tab("/", browser: browser)
  keep_cheap(tab)
  tab
}

// As on a later visit, after these children were last chosen.
pub fn open_with(lineup: Lineup) -> BrowserTab {
  tab = open_alley()
  come_back_with(tab, lineup)
  tab
}

// It has a mouse and a keyboard too.
pub fn open_touch_screen(lineup: Lineup) -> BrowserTab {
  tab = open_blank_tab()
  tab.add_touch_screen()
  tab.visit("/")
  keep_cheap(tab)
  come_back_with(tab, lineup)
  tab
}

pub fn come_back_with(tab: BrowserTab, lineup: Lineup) {
  tab.store(:local, "rivals", json.encode(lineup))
  tab.reload()
}

pub const mina = "Mina (fair)"
pub const theo = "Theo (shaky)"

// Opens the form and fills it in. A rival is given by their label, as in "Pip (very wild)".
pub fn fill_places(tab: BrowserTab, places: [Str; 4]) {
  tab.click("Friends")
  for seat, place in places {
    is_rival = place.ends_with(")")
    tab.type("Place {seat + 1}", if is_rival { place } else { "A person" })
    if not is_rival { tab.type("Name in place {seat + 1}", place) }
  }
}

pub fn start_with(tab: BrowserTab, places: [Str; 4]) {
  fill_places(tab, places)
  tab.click("Start")
}

pub fn agree_to_leave(tab: BrowserTab) { tab.click("Start a new game") }

pub fn leave_game(tab: BrowserTab) {
  tab.click("New game")
  agree_to_leave(tab)
}

pub fn point_at(tab: BrowserTab, spot: Spot) { tab.point_at(alley, spot.x, spot.y) }

pub fn click_without_moving(tab: BrowserTab) {
  tab.pointer_down()
  tab.pointer_up()
}

pub fn touch(tab: BrowserTab, spot: Spot, finger: Int = 1) {
  tab.finger_down(alley, spot.x, spot.y, finger: finger)
}

pub fn drag_to(tab: BrowserTab, spot: Spot, finger: Int = 1) {
  tab.finger_move(alley, spot.x, spot.y, finger: finger)
}

pub fn slide_to(tab: BrowserTab, line: Int, speed: Int) {
  tab.type("Line", "{line}")
  tab.type("Speed", "{speed}")
}

pub fn roll_at(tab: BrowserTab, line: Int, speed: Int) {
  slide_to(tab, line, speed)
  tab.click("Roll")
}

// Among four friends, everyone else misses until it's this person's turn.
pub fn miss_until_turn_of(tab: BrowserTab, name: Str) {
  while turn(tab) != "{name}'s turn" {
    roll_at(tab, -50, 100)
    wait(2s)
  }
}

pub fn change_hand(tab: BrowserTab, name: Str, hand: Str) {
  tab.click("{name}'s hand")
  tab.click(role(:option, hand))
}

// The hands in the scores, by seat from left to right.
pub fn hands(tab: BrowserTab) -> List<Text> {
  List.filled_by(4, seat => tab.texts(css(".seat-{seat} .hand")).join("").replace(" aim", ""))
}

pub fn numbers(tab: BrowserTab, selector: Str) -> List<Int> {
  tab.texts(css(selector)).map(text => text.to_int() else panic("{text} isn't a number"))
}

pub fn number_in(tab: BrowserTab, selector: Str, attribute: Str) -> F64 {
  tab.attribute(css(selector), attribute)?.to_float() else panic("{selector} has no {attribute}")
}

// The prices from the Crown to the Apple, and the scores from left to right.
pub fn tags(tab: BrowserTab) -> List<Int> { numbers(tab, ".tag text") }
pub fn shirts(tab: BrowserTab) -> List<Int> { numbers(tab, ".kid .score") }

pub fn aim(tab: BrowserTab) -> List<Text> { tab.texts(css(".setting")) }

pub fn names(tab: BrowserTab) -> List<Text> { tab.texts(css(".kid .name")) }

// What's said above the sliders, in a game with friends.
pub fn turn(tab: BrowserTab) -> Text { tab.texts(css(".turn")).join("") }

// What the sign under the board says.
pub fn sign(tab: BrowserTab) -> Text { tab.texts(css(".prompt")).join("") }

// The chances of the aim on show, likeliest first, and what it wins on average.
pub fn odds(tab: BrowserTab) -> List<Text> { tab.texts(css(".odds li")) }
pub fn average(tab: BrowserTab) -> Text { tab.texts(css(".worth strong")).join("") }

// The line under the scores for each person, from left to right.
pub fn records(tab: BrowserTab) -> List<Text> { tab.texts(css(".record")) }

pub fn balls_landed(tab: BrowserTab) -> Int { tab.count(css(".scoreboard .rolled")) }

pub fn is_holding_ball(tab: BrowserTab) -> Bool { tab.count(css(".kid.seat-1 .ready")) == 1 }

// Rolls every ball that's left with the same aim, and waits for the results.
pub fn play_out(tab: BrowserTab, line: Int, speed: Int) {
  while not tab.is_visible("Play again") {
    if is_holding_ball(tab) or turn(tab).ends_with("'s turn") { roll_at(tab, line, speed) }
    wait(2s)
  }
}
