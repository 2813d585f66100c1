// Friends who change a hand in the scores.
import test_tabs { BrowserTab, css, role, wait }
import ./helpers {
  aim, alley, average, change_hand, click_without_moving, hands, leave_game, miss_until_turn_of,
  names, odds, open_alley, open_touch_screen, open_with, records, roll_at, shirts, start_with, tags,
  turn,
}
import ./rules/samples { four_friends, mixed_hands, two_friends }

with test_tabs

test "Ben's hand changes on his turn and Di's on Cy's, and the next game and the form have them" {
  set_time_limit(120s)
  tab = open_with(mixed_hands())
  roll_at(tab, 0, 34)
  wait(3s)
  expect shirts(tab) == [10, 0, 0, 0] and turn(tab) == "Ben's turn"
  expect odds(tab)[0] == "38% for 15 in the Heart" and average(tab) == "6.8"
  change_hand(tab, "Ben", "sharp")
  expect hands(tab) == ["sharp", "sharp", "fair", "fair"] and tab.count(css("dialog[open]")) == 0
  expect tab.stored(:local, "people") is none
  expect turn(tab) == "Ben's turn" and aim(tab) == ["14 right", "57"]
  expect odds(tab)[0] == "100% for 15 in the Heart" and tab.count(css(".dot.of-heart")) == 50
  tab.press("space")
  wait(3s)
  expect shirts(tab) == [10, 15, 0, 0] and tags(tab) == [35, 28, 27, 20, 18, 18, 15, 8, 13, 13, 5]

  change_hand(tab, "Di", "wild")
  expect turn(tab) == "Cy's turn" and odds(tab)[0] == "84% for 8 in the Heart"
  roll_at(tab, -50, 100)
  wait(3s)
  expect turn(tab) == "Di's turn" and odds(tab)[0] == "52% for 8 in the Heart"
  leave_game(tab)
  expect records(tab) == ["Ana", "Ben", "Cy", "Di"].map(name => "{name} has won 0 of 1 game.")
  expect hands(tab) == ["sharp", "sharp", "fair", "wild"]
  tab.click("Friends")
  expect List.filled_by(4, seat => tab.value("Hand in place {seat + 1}"))
    == ["sharp", "sharp", "fair", "wild"]
}

test "the keyboard alone changes a hand before the first roll, and neither aims nor starts the game" {
  set_time_limit(120s)
  tab = open_alley()
  start_with(tab, ["Zara (sharp)", "Ana", "Pip (very wild)", "Ben"])
  for _ in 0..5 { tab.press("tab") }
  expect tab.is_focused("Ana's hand")
  opener = each("space", "enter", "down")
  for key in ["left", opener, "right", "up", each("space", "enter")] { tab.press(key) }
  expect hands(tab) == ["sharp", "steady", "very wild", "fair"] and tab.is_focused("Ana's hand")
  expect aim(tab) == ["14 right", "57"]
  expect odds(tab)[0] == "92% for 15 in the Heart" and average(tab) == "13.8"
  wait(10s)
  expect turn(tab) == "Ana's turn" and tab.count(css(".rolled, .sent")) == 0
  expect tab.stored(:local, "game") is none
  tab.click("New game")
  expect records(tab) == ["Ana has no games yet.", "Ben has no games yet."]
}

test "only friends' hands can be changed, each to any of the six" {
  tab = open_with(two_friends())
  expect tab.count(css(".scoreboard button")) == 2
  for hand in ["sharp", "steady", "fair", "shaky", "wild", "very wild"] {
    change_hand(tab, "Ana", hand)
    expect hands(tab) == ["sharp", hand, "very wild", "wild"]
  }

  tab.click("Classmates")
  expect tab.count(css(".scoreboard button")) == 0
}

test "after a hand is chosen by mouse Space rolls, wherever the focus was" {
  set_time_limit(120s)
  tab = open_with(four_friends())
  tab.focus(each("Roll", "Big kids", "Di's hand"))
  if each(false, true) { tab.click("Ben's hand") } else { tab.press_in("Ben's hand", "enter") }
  tab.click(role(:option, "wild"))
  expect hands(tab)[1] == "wild" and turn(tab) == "Ana's turn"
  tab.press("space")
  expect turn(tab) == "Ana has rolled"
}

test "a click on the alley that closes the list of hands neither aims nor rolls, and Space then rolls" {
  tab = open_with(four_friends())
  tab.click("Ben's hand")
  wait(1s)
  clover = tab.bounding_box(css(".basket.of-clover .rim"))
  tab.point_at(css(".floating-backdrop"), clover.x, clover.y)
  click_without_moving(tab)
  expect tab.count(role(:option)) == 0 and turn(tab) == "Ana's turn"
  expect aim(tab) == ["14 right", "57"]
  tab.press("space")
  expect turn(tab) == "Ana has rolled"
}

test "a finger changes a hand, and the phone stays on the scores" {
  tab = open_touch_screen(four_friends())
  tab.resize(390, 844)
  tab.focus("Line")
  tab.scroll_by(css("html"), 0.0, 900.0)
  wait(1s)
  before = tab.bounding_box("Di's hand")
  tab.tap("Di's hand")
  tab.tap(role(:option, "fair"))
  expect hands(tab)[3] == "fair" and tab.bounding_box("Di's hand").y.is_near(before.y, 1.0)
  expect turn(tab) == "Ana's turn" and aim(tab) == ["14 right", "57"]
}

test "the game goes on behind an open list, which stays with its person as the scores change places" {
  set_time_limit(120s)
  tab = open_with(four_friends())
  roll_at(tab, -50, 100)
  wait(3s)
  roll_at(tab, 0, 34)
  (name, seat) = each(("Ana", 0), ("Ben", 1))
  tab.click("{name}'s hand")
  wait(3s)
  expect tab.texts(css(".who")) == ["Ben", "Ana", "Cy", "Di"] and turn(tab) == "Cy's turn"
  button = tab.bounding_box("{name}'s hand")
  expect tab.bounding_box(css("[role=listbox]")).y.is_near(button.y + button.height, 8.0)
  if each(false, true) {
    tab.click(role(:option, "steady"))
  } else {
    for key in ["down", "enter"] { tab.press(key) }
  }

  expect hands(tab)
    == List<Text>.filled_by(4, other => if other == seat { "steady" } else { "sharp" })
  expect turn(tab) == "Cy's turn" and aim(tab) == ["14 right", "57"]
}

test "a new hand outlasts a reload, before the first roll or after it, and while the game waits" {
  tab = open_with(four_friends())
  change_hand(tab, "Cy", "wild")
  tab.reload()
  expect hands(tab) == ["sharp", "sharp", "wild", "sharp"] and tab.is_visible("Roll")
  roll_at(tab, 0, 34)
  wait(3s)
  change_hand(tab, "Ana", "very wild")
  tab.reload()
  change_hand(tab, "Ben", "fair")
  expect tab.is_visible("Carry on")
  tab.reload()
  expect hands(tab) == ["very wild", "fair", "wild", "sharp"] and shirts(tab) == [10, 0, 0, 0]
  expect names(tab) == ["Ana", "Ben", "Cy", "Di"] and turn(tab) == "Ben's turn"
}

// Where the dots are, what the odds say, and how much room the picture leaves for the dots.
fn sight(tab: BrowserTab) -> List<Text?> {
  [
    tab.attribute(css(".surrounds"), "d"),
    odds(tab).map(line => line.cut('%').0).join(" "),
    "{tab.bounding_box(alley).width}",
  ]
}

test "a ball that's been rolled keeps its dots and odds until the next turn" {
  set_time_limit(120s)
  tab = open_with(two_friends())
  roll_at(tab, -50, 100)
  wait(2s)
  before = sight(tab)
  tab.click("Roll")
  change_hand(tab, "Ben", "sharp")
  expect hands(tab)[3] == "sharp" and turn(tab) == "Ben has rolled" and sight(tab) == before

  // His ball has landed, and the round waits for Pip's.
  wait(3s)
  expect tab.count(css(".seat-3 .rolled")) == 1
  expect turn(tab) == "Ben has rolled" and sight(tab) == before
  wait(3s)
  expect turn(tab) == "Ben's turn" and odds(tab)[0].starts_with("100% for")
}

test "hands that change with a ball on its way outlast a reload, which keeps the ball but no aim" {
  set_time_limit(120s)
  tab = open_with(four_friends())
  roll_at(tab, 0, 34)
  wait(500ms)
  change_hand(tab, "Ben", "wild")
  change_hand(tab, "Ana", "very wild")
  expect turn(tab) == "Ana has rolled"
  tab.reload()
  expect hands(tab) == ["very wild", "wild", "sharp", "sharp"]
  tab.click("Carry on")
  wait(3s)
  expect shirts(tab) == [10, 0, 0, 0] and turn(tab) == "Ben's turn"
  expect odds(tab)[0] == "52% for 15 in the Heart"

  miss_until_turn_of(tab, "Ana")
  expect aim(tab) == ["14 right", "57"] and odds(tab)[0] == "38% for 15 in the Heart"
}
