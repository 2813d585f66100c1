#!/usr/bin/env -S python3 -B
"""Suspends the page's audio as a browser may, and measures what then reaches the speakers."""
import sys
import time

from support.chromium import open_alley

LISTEN = """
window.AudioContext = class extends AudioContext {
  constructor() {
    super()
    window.audio = this
    this.meter = new AnalyserNode(this)
    this.meter.connect(super.destination)
    this.listenAfresh()
    setInterval(() => {
      const samples = new Float32Array(this.meter.fftSize)
      this.meter.getFloatTimeDomainData(samples)
      if (this.currentTime > this.listensFrom && samples.some(sample => sample != 0)) this.wasHeard = true
    }, 5)
  }

  get destination() { return this.meter }

  // The meter still holds the last twentieth of a second.
  listenAfresh() {
    this.listensFrom = this.currentTime + 0.1
    this.wasHeard = false
  }
}
"""


def press(key, code):
    for kind, text in [("keyDown", key.replace("Enter", "\r")), ("keyUp", "")]:
        tab.send("Input.dispatchKeyEvent", type=kind, key=key, text=text, windowsVirtualKeyCode=code)


def press_space():
    press(" ", 32)


def middle_of(selector):
    return tab.run(f"""(({{ x, y, width, height }}) => ({{ x: x + width / 2, y: y + height / 2 }}))(
        document.querySelector("{selector}").getBoundingClientRect())""")


def click(selector):
    place = middle_of(selector)
    tab.send("Input.dispatchMouseEvent", type="mouseMoved", **place)
    for kind in ["mousePressed", "mouseReleased"]:
        tab.send("Input.dispatchMouseEvent", type=kind, button="left", clickCount=1, **place)


def tap(selector):
    tab.send("Input.dispatchTouchEvent", type="touchStart", touchPoints=[middle_of(selector)])
    tab.send("Input.dispatchTouchEvent", type="touchEnd", touchPoints=[])


def switch_sound():
    click("[aria-label=Sound]")


def suspend():
    tab.run("audio.suspend().then(() => audio.listenAfresh())")


def begin_game():
    tab.run("localStorage.clear()")
    tab.load()
    press_space()
    tab.wait_for("window.audio?.wasHeard")


# The page takes a change to what's saved for another tab's, and goes by that. It keeps its audio.
def change_saved_game(script, sign):
    tab.run(script)
    tab.wait_for(f"document.querySelector('.prompt').textContent.includes('{sign}')")
    tab.run("document.querySelector('#roll').focus()")


def hold_a_ball():
    change_saved_game("localStorage.removeItem('game')", "You go first")


def wait_for_carry_on():
    change_saved_game("localStorage.game += ' '", "Paused")


def assert_silence():
    time.sleep(1)
    assert not tab.run("audio.wasHeard"), "something was heard"


def test_a_roll_in_the_second_round_wakes_the_sound():
    begin_game()
    tab.wait_for("document.querySelector('.prompt').textContent.startsWith('Round 2')")
    suspend()
    press_space()
    tab.wait_for("audio.state == 'running' && audio.wasHeard")


def test_a_press_wakes_the_sound(get_ready, make_press):
    begin_game()
    get_ready()
    suspend()
    make_press()
    tab.wait_for("audio.state == 'running' && audio.wasHeard")


# The silence begins in the middle of one sound, and the ball lands during it.
def test_nothing_plays_late(wake):
    begin_game()
    suspend()
    tab.wait_for("document.querySelector('.line')")
    wait_for_carry_on()
    wake()
    tab.wait_for("audio.state == 'running'")
    assert_silence()


def test_nothing_plays_with_sound_off(is_suspended):
    begin_game()
    switch_sound()
    hold_a_ball()
    tab.run("audio.listenAfresh()")
    if is_suspended:
        suspend()
    press_space()
    tab.wait_for("document.querySelector('.line')")
    assert_silence()


CASES = {
    "a roll in the second round": [test_a_roll_in_the_second_round_wakes_the_sound],
    "Enter on Roll": [test_a_press_wakes_the_sound, hold_a_ball, lambda: press("Enter", 13)],
    "a click on Roll": [test_a_press_wakes_the_sound, hold_a_ball, lambda: click("#roll")],
    "a tap on Roll": [test_a_press_wakes_the_sound, hold_a_ball, lambda: tap("#roll")],
    "a click on the board": [test_a_press_wakes_the_sound, hold_a_ball, lambda: click("#alley")],
    "Space for Carry on": [test_a_press_wakes_the_sound, wait_for_carry_on, press_space],
    "a click on Carry on": [test_a_press_wakes_the_sound, wait_for_carry_on, lambda: click("#roll")],
    "turning sound on": [test_a_press_wakes_the_sound, switch_sound, switch_sound],
    "late, when the browser wakes it": [test_nothing_plays_late, lambda: tab.run("audio.resume()")],
    "late, when the page wakes it": [test_nothing_plays_late, lambda: (switch_sound(), switch_sound())],
    "sound off": [test_nothing_plays_with_sound_off, False],
    "sound off and suspended": [test_nothing_plays_with_sound_off, True],
}

faults = []
with open_alley(LISTEN) as tab:
    for name, (test, *arguments) in CASES.items():
        try:
            test(*arguments)
        except AssertionError as fault:
            faults.append(f"{name}: {fault}")

sys.exit("\n".join(faults) or None)
