import test_tabs { css, wait }
import ../helpers { open_alley, roll_at }
import ../rules/hand { Aim }
import ../rules/history { replay }
import ../rules/samples { at_apple, at_star, ball_at }

test "a ball that was beaten to its basket says what it was paid, and why" {
  landings = replay([ball_at(at_star), ball_at(at_star)])
  expect headline("Mina", landings[1]) == "Mina won 20 in the Star"
  expect detail(landings[1]) == "Rolled at 20, before it went to 10. It drops to 5."
}

test "a bounce is mentioned, and so is a price that's at its lowest" {
  expect detail(replay([ball_at(Aim { line: 8, speed: 34 })])[0]) == "In off a rim. It drops to 5."
  landings = replay(List.filled(5, ball_at(at_apple)))
  expect detail(landings[4]).ends_with("It can't drop any lower.")
}

test "a ball that bounces out isn't said to have gone in" {
  // This comes down just outside the Fish's left rim, where there's no other basket.
  [landing] = replay([ball_at(Aim { line: -39, speed: 37 })]) else panic("one ball landed")
  expect headline("You", landing) == "You missed" and detail(landing) == "Off the rim, and out."
}

test "the newest of the last four balls comes first" with test_tabs {
  tab = open_alley()
  expect tab.has_text(css(".commentary"), "No ball has landed yet")
  roll_at(tab, -50, 100)
  wait(2500ms)
  expect tab.texts(css(".line strong")) == ["You missed"]
  expect tab.texts(css(".line small")) == ["No price moves."]
  wait(7s)
  roll_at(tab, -50, 100)
  wait(2s)
  names = tab.texts(css(".line strong")).map(line => "{line.cut(' ').0}")
  expect names == ["You", "Juno", "Theo", "Mina"]
}

test "the empty log says what's so, even with the first ball in the air" with test_tabs {
  tab = open_alley()
  roll_at(tab, 0, 34)
  wait(1s)
  expect tab.texts(css(".commentary")) == [
    "No ball has landed yet. A hit moves half of a price to three other baskets. Green arrows mark those next in line.",
  ]
}
