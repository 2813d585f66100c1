import test_tabs { BrowserTab, css, role, wait }
import ../helpers {
  agree_to_leave, aim, fill_places, leave_game, mina, names, open_alley, records, roll_at, shirts,
  start_with, theo, turn,
}

with test_tabs

fn saved(tab: BrowserTab) -> List<Text?> {
  ["game", "records", "people", "rivals", "friends"].map(key => tab.stored(:local, key))
}

test "each place holds a person with any hand, fair at first, or a rival with their own" {
  tab = open_alley()
  fill_places(tab, ["Zara (sharp)", " Ana ", "Ben", "Cy"])
  expect tab.count(css(".place.seat-0 option")) == 10
    and tab.count(css("[aria-label='Hand in place 2'] option")) == 6
  tab.type("Hand in place 3", "very wild")
  tab.type("Hand in place 4", "steady")
  tab.click("Start")
  expect names(tab) == ["Zara", "Ana", "Ben", "Cy"] and turn(tab) == "Ana's turn"
  expect tab.texts(css(".hand")) == ["sharp aim", "fair aim", "very wild aim", "steady aim"]
  expect tab.attribute("Friends", "aria-pressed") == "true" and tab.is_focused("Roll")
}

test "the form says what's wrong, and doesn't start" {
  tab = open_alley()
  refusals: List<([Str; 4], Str)> = [
    (["Ana", "Pip (very wild)", mina, theo], "At least two places need a person."),
    (["Ana", "   ", mina, theo], "The person in place 2 needs a name."),
    (["Christopher", "Ben", mina, theo], "The name in place 1 has more than 10 characters."),
    (["Ana", " ana ", mina, theo], "Places 1 and 2 can't both be called Ana."),
    (["Ana", "mina", mina, theo], "Places 2 and 3 can't both be called mina."),
    ([theo, "Ana", "Ben", theo], "Places 1 and 4 can't both be called Theo."),
  ]
  for (places, reason) in refusals {
    fill_places(tab, places)
    expect tab.count(role(:alert)) == 0
    tab.click("Start")
    expect tab.texts(role(:alert)) == [reason]
    tab.click("Cancel")
    expect names(tab) == ["Mina", "You", "Theo", "Juno"] and saved(tab).all(text => text is none)
  }
}

test "typing in the form never aims or rolls, and nor does the Enter that starts the game" {
  tab = open_alley()
  fill_places(tab, ["Mary Jo", "<b>Al</b>", mina, theo])
  for key in ["space", "left", "up"] { tab.press_in("Name in place 1", key) }
  expect aim(tab) == ["14 right", "57"] and tab.stored(:local, "game") is none
  tab.key_down("enter")
  for _ in 0..3 { tab.key_repeat("enter") }
  tab.key_up("enter")
  expect names(tab) == ["Mary Jo", "<b>Al</b>", "Mina", "Theo"] and turn(tab) == "Mary Jo's turn"
}

test "a game stands still behind the form, and is left only on Start, after the usual question" {
  tab = open_alley()
  roll_at(tab, 0, 34)
  before = saved(tab)
  fill_places(tab, ["Ana", "Ben", mina, theo])
  wait(10s)
  if each(false, true) {
    tab.click("Start")
    wait(10s)
    tab.click("Keep playing")
  } else {
    tab.click("Cancel")
  }

  expect shirts(tab) == [0, 0, 0, 0] and saved(tab) == before and tab.is_focused("Roll")
  wait(2s)
  expect shirts(tab) == [0, 10, 0, 0]

  start_with(tab, ["Ana", "Ben", mina, theo])
  agree_to_leave(tab)
  one_loss = `{"classmates":{"played":1,"won":0,"best":0}}`
  expect tab.stored(:local, "records") == one_loss and tab.is_focused("Roll")
  roll_at(tab, 0, 34)
  leave_game(tab)
  tab.reload()
  wait(10s)
  expect names(tab) == ["Ana", "Ben", "Mina", "Theo"] and turn(tab) == "Ana's turn"
  expect records(tab) == ["Ana has won 0 of 1 game.", "Ben has won 0 of 1 game."]
  expect tab.stored(:local, "records") == one_loss and tab.count(css(".rolled")) == 0
}

test "the last set-up that was started fills the form, even after other rivals and a reload" {
  tab = open_alley()
  fill_places(tab, ["Ana", theo, "Ben", "Cy"])
  tab.type("Hand in place 3", "sharp")
  tab.click("Start")
  fill_places(tab, ["Di", "Eve", mina, theo])
  tab.click("Cancel")
  tab.click("Big kids")
  tab.reload()
  expect names(tab) == ["Kofi", "You", "Zara", "Ines"]
  tab.click("Friends")
  expect tab.value("Name in place 1") == "Ana" and tab.value("Hand in place 3") == "sharp"
  tab.click("Start")
  expect names(tab) == ["Ana", "Theo", "Ben", "Cy"]
}

test "New game uses the last set-up that was started, in whichever tab" {
  (first, second) = (open_alley(), open_alley())
  start_with(first, ["Ana", "Ben", mina, theo])
  start_with(second, ["Cy", "Di", mina, theo])
  first.click("New game")
  expect names(first) == ["Cy", "Di", "Mina", "Theo"]
}

test "New game keeps a set-up that the browser refused to save" {
  tab = open_alley()
  start_with(tab, ["Ana", "Ben", mina, theo])
  tab.set_storage_full(true)
  start_with(tab, ["Cy", "Di", mina, theo])
  tab.click("New game")
  expect names(tab) == ["Cy", "Di", "Mina", "Theo"]
}

test "a remembered set-up that breaks a rule is forgotten" {
  tab = open_alley()
  start_with(tab, ["Ana", "Ben", mina, theo])
  for key in ["rivals", "friends"] {
    tab.store(:local, key, tab.stored(:local, key)?.replace("Ben", "ANA"))
  }

  tab.reload()
  expect names(tab) == ["Mina", "You", "Theo", "Juno"]
  tab.click("Friends")
  expect tab.value("Name in place 1") == ""
}

test "the form refuses names that differ only in their i or in what can't be seen" {
  set_time_limit(120s)
  tab = open_alley()
  for (first, second) in [
    ("İpek", "ipek"),
    ("Ali", "ALİ"),
    ("Işık", "IŞIK"),
    ("Ana", "Ana\u{200b}"),
  ] {
    start_with(tab, [first, second, mina, theo])
    expect tab.texts(role(:alert)) == ["Places 1 and 2 can't both be called {first}."]
    tab.click("Cancel")
  }

  start_with(tab, ["Ana", "\u{200b}", mina, theo])
  expect tab.texts(role(:alert)) == ["The person in place 2 needs a name."]
  tab.click("Cancel")

  family = "👨\u{200d}👩\u{200d}👧"
  start_with(tab, ["Zoe", "Zoë", family, theo])
  expect names(tab) == ["Zoe", "Zoë", family, "Theo"]
}
