import test_tabs { css, wait }
import ./helpers { open_alley, roll_at, shirts }

with test_tabs

test "a ball takes as long on a fast screen as on a slow one" {
  for frames_a_second in [10, 60, 144] {
    tab = open_alley(browser: "{frames_a_second} frames")
    tab.set_frame_rate(frames_a_second)
    roll_at(tab, -50, 100)
    wait(1700ms)
    expect tab.count(css(".line")) == 0
    wait(120ms)
    expect tab.count(css(".line")) == 1
    tab.close()
  }
}

test "a game stands still in a hidden tab" {
  tab = open_alley()
  roll_at(tab, 0, 34)
  wait(500ms)
  tab.hide()
  wait(1m)
  tab.show()
  wait(500ms)
  expect shirts(tab) == [0, 0, 0, 0]
  wait(1500ms)
  expect shirts(tab) == [0, 10, 0, 0]
}
