// Steps and readings that the page's tests share.
import json
import test_tabs { BrowserTab, css, open_blank_tab, open_tab, role, wait }
import ./rules/children { Lineup }

// A low frame rate keeps a whole game cheap, and so does silence, since sound needs a real browser.
// Tabs of the same browser share a saved game.
pub fn open_alley(browser: Str = "tab") -> BrowserTab {
  tab = open_tab("/", browser: browser)
  tab.set_frame_rate(10)
  tab.store(:local, "sound", "false")
  tab
}

// As on a later visit, after these children were last chosen.
pub fn open_with(lineup: Lineup) -> BrowserTab {
  tab = open_alley()
  come_back_with(tab, lineup)
  tab
}

// It has a mouse and a keyboard too.
pub fn open_touch_screen(lineup: Lineup) -> BrowserTab {
  tab = open_blank_tab()
  tab.add_touch_screen()
  tab.visit("/")
  tab.set_frame_rate(10)
  tab.store(:local, "sound", "false")
  come_back_with(tab, lineup)
  tab
}

pub fn come_back_with(tab: BrowserTab, lineup: Lineup) {
  tab.store(:local, "rivals", json.encode(lineup))
  tab.reload()
}

// Opens the form and fills it in. A rival is given by their label, as in "Pip (very wild)".
pub fn fill_places(tab: BrowserTab, places: [Str; 4]) {
  tab.click("Friends")
  for seat, place in places {
    is_rival = place.ends_with(")")
    tab.type("Place {seat + 1}", if is_rival { place } else { "A person" })
    if not is_rival { tab.type("Name in place {seat + 1}", place) }
  }
}

pub fn roll_at(tab: BrowserTab, line: Int, speed: Int) {
  tab.type("Line", "{line}")
  tab.type("Speed", "{speed}")
  tab.click("Roll")
}

pub fn change_hand(tab: BrowserTab, name: Str, hand: Str) {
  tab.click("{name}'s hand")
  tab.click(role(:option, hand))
}

// The hands in the scores, by place from left to right.
pub fn hands(tab: BrowserTab) -> List<Text> {
  List.filled_by(4, seat => tab.texts(css(".seat-{seat} .hand")).join("").replace(" aim", ""))
}

pub fn numbers(tab: BrowserTab, selector: Str) -> List<Int> {
  tab.texts(css(selector)).map(text => text.to_int() else panic("{text} isn't a number"))
}

// The prices from the Crown to the Apple, and the scores from left to right.
pub fn tags(tab: BrowserTab) -> List<Int> { numbers(tab, ".tag text") }
pub fn shirts(tab: BrowserTab) -> List<Int> { numbers(tab, ".kid .score") }

pub fn aim(tab: BrowserTab) -> List<Text> { tab.texts(css(".setting")) }

pub fn names(tab: BrowserTab) -> List<Text> { tab.texts(css(".kid .name")) }

// What's said above the sliders, in a game with friends.
pub fn turn(tab: BrowserTab) -> Text { tab.texts(css(".turn")).join("") }

pub fn is_holding_ball(tab: BrowserTab) -> Bool { tab.count(css(".kid.seat-1 .ready")) == 1 }

// Rolls every ball that's left with the same aim, and waits for the results.
pub fn play_out(tab: BrowserTab, line: Int, speed: Int) {
  while not tab.is_visible("Play again") {
    if is_holding_ball(tab) or turn(tab).ends_with("'s turn") { roll_at(tab, line, speed) }
    wait(2s)
  }
}
