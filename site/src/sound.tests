import test_tabs { css, open_tab, wait }

with test_tabs

test "a round plays through with the sound on" {
  tab = open_tab("/")
  tab.set_frame_rate(10)
  tab.click("Roll")
  wait(10s)
  expect tab.count(css(".line")) == 4 and tab.browser_messages().is_empty()
}

test "sound that's turned off stays off after a reload" {
  tab = open_tab("/")
  expect tab.attribute("Sound", "aria-pressed") == "true"
  tab.click("Sound")
  tab.reload()
  expect tab.attribute("Sound", "aria-pressed") == "false"
}
