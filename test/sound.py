#!/usr/bin/env -S python3 -B
"""Suspends the page's audio as a browser may, and measures what then reaches the speakers."""
import time

from support.checks import run_checks
from support.chromium import open_alley

LISTEN = """
window.AudioContext = class extends AudioContext {
  constructor() {
    super()
    window.audio = this
    this.meter = new AnalyserNode(this)
    this.meter.connect(super.destination)
    this.listenAfresh()
    setInterval(() => {
      const samples = new Float32Array(this.meter.fftSize)
      this.meter.getFloatTimeDomainData(samples)
      if (this.currentTime > this.listensFrom && samples.some(sample => sample != 0)) this.wasHeard = true
    }, 5)
  }

  get destination() { return this.meter }

  // The meter still holds the last twentieth of a second.
  listenAfresh() {
    this.listensFrom = this.currentTime + 0.1
    this.wasHeard = false
  }
}
"""


def press_space():
    tab.press_key(" ", 32)


def click(selector):
    tab.mouse.stroke(tab.place_on(selector))


def tap(selector):
    tab.finger.stroke(tab.place_on(selector))


def switch_sound():
    click("[aria-label=Sound]")


def suspend():
    tab.run("audio.suspend().then(() => audio.listenAfresh())")


def begin_game():
    tab.load_afresh()
    press_space()
    tab.wait_for("window.audio?.wasHeard")


# The page takes a change to what's saved for another tab's, and goes by that. It keeps its audio.
def change_saved_game(script, sign):
    tab.run(script)
    tab.wait_for(f"document.querySelector('.prompt').textContent.includes('{sign}')")
    tab.run("document.querySelector('#roll').focus()")


def hold_a_ball():
    change_saved_game("localStorage.removeItem('game')", "You go first")


def wait_for_carry_on():
    change_saved_game("localStorage.game += ' '", "Paused")


def assert_silence():
    time.sleep(1)
    assert not tab.run("audio.wasHeard"), "something was heard"


def a_roll_in_the_second_round_wakes_the_sound():
    begin_game()
    tab.wait_for("document.querySelector('.prompt').textContent.startsWith('Round 2')")
    suspend()
    press_space()
    tab.wait_for("audio.state == 'running' && audio.wasHeard")


def a_press_wakes_the_sound(get_ready, make_press):
    begin_game()
    get_ready()
    suspend()
    make_press()
    tab.wait_for("audio.state == 'running' && audio.wasHeard")


# The silence begins in the middle of one sound, and the ball lands during it.
def nothing_plays_late(wake):
    begin_game()
    suspend()
    tab.wait_for("document.querySelector('.line')")
    wait_for_carry_on()
    wake()
    tab.wait_for("audio.state == 'running'")
    assert_silence()


def nothing_plays_with_sound_off(is_suspended):
    begin_game()
    switch_sound()
    hold_a_ball()
    tab.run("audio.listenAfresh()")
    if is_suspended:
        suspend()
    press_space()
    tab.wait_for("document.querySelector('.line')")
    assert_silence()


CHECKS = [
    ("A roll in the second round wakes the sound", a_roll_in_the_second_round_wakes_the_sound),
    ("Enter on Roll wakes the sound", a_press_wakes_the_sound, hold_a_ball, lambda: tab.press_key("Enter", 13)),
    ("A click on Roll wakes the sound", a_press_wakes_the_sound, hold_a_ball, lambda: click("#roll")),
    ("A tap on Roll wakes the sound", a_press_wakes_the_sound, hold_a_ball, lambda: tap("#roll")),
    ("A click on the board wakes the sound", a_press_wakes_the_sound, hold_a_ball, lambda: click("#alley")),
    ("Space for Carry on wakes the sound", a_press_wakes_the_sound, wait_for_carry_on, press_space),
    ("A click on Carry on wakes the sound", a_press_wakes_the_sound, wait_for_carry_on, lambda: click("#roll")),
    ("Turning sound on wakes it", a_press_wakes_the_sound, switch_sound, switch_sound),
    ("Nothing plays late when the browser wakes the sound", nothing_plays_late, lambda: tab.run("audio.resume()")),
    ("Nothing plays late when the page wakes the sound", nothing_plays_late, lambda: (switch_sound(), switch_sound())),
    ("Nothing plays with sound off", nothing_plays_with_sound_off, False),
    ("Nothing plays with sound off and suspended", nothing_plays_with_sound_off, True),
]

with open_alley(LISTEN) as tab:
    run_checks(CHECKS)
