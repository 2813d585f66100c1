// What fits on small screens, and stays in view, whatever the names.
import test_tabs { BoundingBox, BrowserTab, css, wait }
import ./helpers {
  agree_to_leave, alley, fill_places, mina, names, open_alley, open_touch_screen, open_with,
  play_out, start_with, theo,
}
import ./rules/children { Child, Lineup, by_seat }
import ./rules/samples { all_sharp, friends }

with test_tabs

test "the page fits a phone, with the picture and the Roll button on its first screen" {
  tab = open_alley()
  for (width, height) in [(360, 740), (820, 1100), (1024, 700)] {
    tab.resize(width, height)
    expect not tab.overflows_horizontally(css("html"))
    for part in [tab.bounding_box("Roll"), tab.bounding_box(alley)] {
      expect part.y + part.height <= F64(height)
    }
  }
}

test "a phone that's held sideways shows the picture, the four scores and Roll without scrolling" {
  set_time_limit(120s)
  long_names = all_sharp(["WWWWWWWWWW", "MWWWWWWWWW", "WMWWWWWWWW", "WWMWWWWWWW"])
  tab = open_with(each(Lineup.classmates, long_names))
  tab.resize(844, 390)
  parts = tab.bounding_boxes(css("#alley, #roll, .kid .score, .scoreboard li"))
  expect parts.size == 10 and not tab.overflows_horizontally(css("html"))
  for part in parts { expect part.y >= 0.0 and part.y + part.height <= 390.0 }
  expect not tab.bounding_box(css(".prompt")).overlaps(tab.bounding_box(css(".tag.of-apple")))
}

fn scroll_to_scores(tab: BrowserTab) {
  tab.scroll_by(css("html"), 0.0, 900.0)
  wait(1s)
  expect tab.bounding_box(alley).y < -400.0
}

fn expect_alley_in_view(tab: BrowserTab) {
  for part in tab.bounding_boxes(css("#alley, #roll")) {
    expect part.y >= 0.0 and part.y + part.height <= 844.0
  }
}

test "a new game brings the alley into view on an upright phone, and Keep playing doesn't" {
  set_time_limit(120s)
  tab = open_alley()
  tab.resize(390, 844)
  scroll_to_scores(tab)
  fill_places(tab, ["WWWWWWWWWW", "Ben", mina, theo])
  tab.type("Hand in place 1", "very wild")
  tab.click("Start")
  expect_alley_in_view(tab)
  scroll_to_scores(tab)
  tab.click("Big kids")
  expect_alley_in_view(tab)

  tab.press("space")
  scroll_to_scores(tab)
  tab.click("Classmates")
  tab.click("Keep playing")
  expect tab.bounding_box(alley).y < 0.0
  tab.click("Classmates")
  agree_to_leave(tab)
  expect_alley_in_view(tab)
}

test "the results fit a small phone" {
  set_time_limit(120s)
  tab = open_alley()
  tab.resize(360, 740)
  play_out(tab, 0, 74)
  dialog = tab.bounding_box(css(".results"))
  for cell in tab.bounding_boxes(css(".results td, .album div")) {
    expect cell.x + cell.width <= dialog.x + dialog.width - 10.0
  }
}

fn is_within(inner: BoundingBox, outer: BoundingBox) -> Bool {
  outer.x - 0.5 <= inner.x and inner.x + inner.width <= outer.x + outer.width + 0.5
}

// Each of these parts keeps between the sides of the whole, and its text doesn't spill out of it.
fn expect_to_fit(tab: BrowserTab, parts: Str, whole: Str) {
  boxes = tab.bounding_boxes(css(parts))
  expect not boxes.is_empty() and not tab.overflows_horizontally(css(whole))
  for box in boxes {
    expect (parts, is_within(box, tab.bounding_box(css(whole)))) == (parts, true)
  }
}

test "names show as typed, and fit a phone from the form to the results" {
  set_time_limit(240s)
  typed: [Str; 4] = ["WWWWWWWWWW", "Mary Jo", "<b>Al</b>", "🐯".repeat(10)]
  tab = open_alley()
  tab.resize(390, 844)
  tab.set_reduced_motion(true)
  fill_places(tab, typed)
  expect_to_fit(tab, ".set-up :is(input, select, button)", ".set-up")
  expect not tab.overflows_horizontally("Name in place 1")
  tab.click("Start")
  for shown in [names(tab), tab.texts(css(".who"))] { expect shown.join("|") == typed.join("|") }
  expect tab.count(css("b")) == 0
  expect_to_fit(tab, ".prompt", "#alley")

  // Everyone misses, so all four are in the headline.
  play_out(tab, -50, 100)
  expect tab.texts(css(".results h2")) == ["{typed.join(" and ")} tie for first"]
  expect_to_fit(tab, ".results :is(.named, td, th)", ".results")
  tab.click("Back to the alley")
  expect_to_fit(tab, ".playing .named", ".playing")
  expect_to_fit(tab, ".scoring :is(.named, .hand, .total)", ".scoring")
  expect not tab.overflows_horizontally(css("html"))
}

test "a name keeps to its own shirt or banner, whatever its letters" {
  set_time_limit(120s)
  tab = open_alley()
  tab.resize(390, 844)
  for name in [
    "WWWWWWWWWW", "mmmm", "MOMO", "Mary Jo", "<b>Al</b>", "iiiiiiiiii", "Zoë", "ЖЖЖЖ", "﷽﷽",
  ] {
    start_with(tab, [name, "Ben", "Cy", "Di"])
    backing = if tab.count(css(".banner")) == 1 { ".banner" } else { ".kid.seat-0 .shirt" }
    box = tab.bounding_box(css(backing))
    expect (name, is_within(tab.bounding_box(css(".kid.seat-0 .name")), box)) == (name, true)
    expect box.width < tab.bounding_box(alley).width * 150.0 / 700.0
  }
}

test "a wide name leaves its hand whole, and a sideways phone still shows the four scores and Roll" {
  set_time_limit(120s)
  wide = ["WWWWWWWWWW", "MWWWWWWWWW", "WMWWWWWWWW", "🐯".repeat(10)]
  lineup = each(
    friends([:person(wide[0], :very_wild), :person("Ben", :fair), :rival(:mina), :rival(:theo)]),
    friends(by_seat(seat => Child.person(wide[seat], :very_wild))),
  )
  tab = if each(false, true) { open_touch_screen(lineup) } else { open_with(lineup) }
  for (width, height) in [(390, 844), (1130, 800), (844, 390)] {
    tab.resize(width, height)
    expect tab.has_text(css(".seat-0 .hand"), "very wild")
    expect_to_fit(tab, ".scoreboard :is(.who, .hand, .total)", ".scoreboard")
    for seat in 0..4 {
      [name, hand, total] = tab.bounding_boxes(css(".seat-{seat} :is(.who, .hand, .total)"))
        else panic("a row has all three")
      expect name.x + name.width < hand.x and hand.x + hand.width < total.x
      expect not tab.overflows_horizontally(css(".seat-{seat} .hand"))
    }
  }

  for part in tab.bounding_boxes(css("#roll, .scoreboard li")) {
    expect part.y >= 0.0 and part.y + part.height <= 390.0
  }
}

test "the list of hands never lies over the board, whatever the name beside it" {
  set_time_limit(120s)
  tab = open_with(friends([
    :person("WWWWWWWWWW", :fair), :person("I", :fair), :rival(:mina), :rival(:theo),
  ]))
  for (width, height) in [(1130, 800), (1024, 700), (844, 390), (740, 360)] {
    tab.resize(width, height)
    for name in ["WWWWWWWWWW", "I"] {
      tab.click("{name}'s hand")
      expect not tab.bounding_box(css("[role=listbox]")).overlaps(tab.bounding_box(alley))
      tab.press("escape")
    }
  }
}
