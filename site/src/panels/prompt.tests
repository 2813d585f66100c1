import test_tabs { wait }
import ../helpers { open_alley, roll_at, sign }

with test_tabs

test "the sign says whose ball it is" {
  tab = open_alley()
  expect sign(tab) == "You go first. Aim at a basket, and roll!"
  roll_at(tab, 0, 34)
  expect sign(tab) == "Round 1 of 9 · Your prices are locked in"
  wait(3s)
  expect sign(tab) == "Round 1 of 9 · Watch where the stickers go"
  wait(1m)
  expect sign(tab) == "Round 2 of 9 · Roll when you like"
}
