#!/usr/bin/env -S python3 -B
"""Suspends the page's audio as a browser may, and measures what then reaches the speakers."""
from support.chromium import open_alley

LISTEN = """
window.AudioContext = class extends AudioContext {
  constructor() {
    super()
    window.audio = this
    this.meter = new AnalyserNode(this)
    this.meter.connect(super.destination)
    this.listenAfresh()
    setInterval(() => {
      const samples = new Float32Array(this.meter.fftSize)
      this.meter.getFloatTimeDomainData(samples)
      if (this.currentTime > this.listensFrom && samples.some(sample => sample != 0)) this.wasHeard = true
    }, 5)
  }

  get destination() { return this.meter }

  // The meter still holds the last twentieth of a second.
  listenAfresh() {
    this.listensFrom = this.currentTime + 0.1
    this.wasHeard = false
  }
}
"""


def press(key, code):
    for kind, text in [("keyDown", key.replace("Enter", "\r")), ("keyUp", "")]:
        tab.send("Input.dispatchKeyEvent", type=kind, key=key, text=text, windowsVirtualKeyCode=code)


def press_space():
    press(" ", 32)


def suspend():
    tab.run("audio.suspend().then(() => audio.listenAfresh())")


def begin_game():
    tab.run("localStorage.clear()")
    tab.load()
    press_space()
    tab.wait_for("window.audio?.wasHeard")


def test_a_roll_in_the_second_round_wakes_the_sound():
    begin_game()
    tab.wait_for("document.querySelector('.prompt').textContent.startsWith('Round 2')")
    suspend()
    press_space()
    tab.wait_for("audio.state == 'running' && audio.wasHeard")


with open_alley(LISTEN) as tab:
    test_a_roll_in_the_second_round_wakes_the_sound()
