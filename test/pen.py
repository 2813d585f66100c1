#!/usr/bin/env -S python3 -B
"""Plays with a pen, and with a right click at a chosen point, which a page test hasn't got."""
import random

from support.checks import run_checks
from support.chromium import open_alley

# The game's clock moves only in `play`.
HOLD_THE_CLOCK = """
{
  const next = requestAnimationFrame
  let now = 0
  window.requestAnimationFrame = draw => next(() => draw(now))
  window.settle = () => new Promise(done => next(() => next(done)))
  window.play = async milliseconds => {
    for (const end = now + milliseconds; now < end; now += 100) await settle()
  }
}
"""

APPLE, HEART = (350, 450), (434, 326)
SPEED = "[aria-label=Speed]"
SLIDERS = ["[aria-label=Line]", SPEED]

dice = random.Random(1)


def begin_game():
    people = [{"person": [name, "sharp"]} for name in ["Ana", "Ben", "Cy", "Di"]]
    tab.load_afresh(sound=False, rivals={"friends": people})
    assert look() == "Ana's turn, 14 right, 57", look()


def in_picture(x, y):
    box = tab.box_of("#alley")
    return {"x": box["x"] + x * box["width"] / 700, "y": box["y"] + y * box["width"] / 700}


def texts(selector):
    return tab.run(f"settle().then(() => [...document.querySelectorAll('{selector}')].map(it => it.textContent))")


def look():
    return ", ".join(texts(".turn, .setting"))


def a_pen_aims_where_it_touches_and_rolls_by_roll():
    tab.pen.stroke(in_picture(*APPLE))
    assert look() == "Ana's turn, center, 34", look()
    for place in [HEART, (600, 540), (350, 700)]:
        tab.pen.hover(in_picture(*place))
        assert look() == "Ana's turn, center, 34", look()
    tab.pen.stroke(tab.place_on("#roll"))
    tab.run("play(3000)")
    assert texts(".kid .score") == ["10", "0", "0", "0"], texts(".kid .score")


def anywhere_in_picture():
    return in_picture(dice.randrange(10, 690), dice.randrange(10, 700))


def anywhere():
    return dice.choice([anywhere_in_picture(), tab.place_on(dice.choice(SLIDERS), dice.uniform(0.1, 0.9))])


def any_stroke_of_a_pen_on_the_alley_does_what_a_finger_does():
    strokes = [[anywhere_in_picture() for _ in range(dice.randint(1, 3))] for _ in range(25)]

    # A second tap in a place is on the dots, where a mouse would roll.
    strokes = [part for stroke in strokes for part in [stroke, stroke[-1:]]]
    looks = []
    for stroke in strokes:
        tab.finger.stroke(*stroke)
        looks.append(look())
    assert len(set(looks)) > 10 and all(seen.startswith("Ana's turn") for seen in looks), looks

    begin_game()
    for stroke, by_finger in zip(strokes, looks):
        tab.pen.stroke(*stroke)
        assert look() == by_finger, f"{look()} by pen, and {by_finger} by finger"


def a_pen_in_the_air_changes_nothing_whatever_it_last_touched():
    for _ in range(25):
        stroke = [anywhere() for _ in range(dice.randint(1, 3))]
        tab.pen.stroke(*stroke)
        before = look()
        for place in [anywhere(), stroke[0], anywhere()]:
            tab.pen.hover(place)
            assert look() == before, f"{before} became {look()}"


def a_pen_that_slid_off_a_slider_does_not_pull_its_knob_from_the_air():
    for slider in SLIDERS:
        tab.pen.stroke(tab.place_on(slider, 0.2), tab.place_on(slider, 0.21), tab.place_on("h1"))
        before = look()
        for share in [0.21, 0.22, 0.23, 0.24]:
            tab.pen.hover(tab.place_on(slider, share))
            assert look() == before, f"{before} became {look()}"


def a_pen_drags_a_knob_a_pixel_at_a_time_to_the_end_of_its_slider():
    # The speed of 57 is this share of the way from 20 to 100.
    knob, end = tab.place_on(SPEED, 37 / 80), tab.place_on(SPEED, 0)
    tab.pen.stroke(*({**knob, "x": x} for x in range(round(knob["x"]), round(end["x"]) - 1, -1)))
    assert look() == "Ana's turn, 14 right, 20", look()


def a_pen_from_before_a_turn_neither_aims_nor_rolls_in_it():
    for selector in ["#alley", *SLIDERS, "#roll"]:
        begin_game()
        tab.pen.stroke(tab.place_on("#roll"))
        tab.pen.hover(tab.place_on(selector, 0.2))
        tab.pen.press(tab.place_on(selector, 0.2))
        tab.run("play(3000)")
        tab.pen.drag(tab.place_on(selector, 0.3))
        tab.pen.lift(tab.place_on(selector, 0.3))
        assert look() == "Ben's turn, 14 right, 57", f"{look()} by {selector}"
        tab.pen.stroke(tab.place_on(selector, 0.3))
        assert look() != "Ben's turn, 14 right, 57", f"a new press on {selector} did nothing"


def a_pen_on_roll_rolls_at_the_dots_that_a_resting_mouse_has_borrowed():
    tab.mouse.hover(in_picture(*APPLE))
    assert look() == "Ana's turn, center, 34", look()

    # Chromium takes the mouse to have left for wherever the pen is, a frame or so later.
    tab.pen.press(tab.place_on("#roll"))
    tab.run("play(500)")
    tab.pen.lift(tab.place_on("#roll"))
    assert look() == "Ana has rolled, center, 34", look()


def a_right_click_on_the_apple_rolls_nothing_and_keeps_no_aim():
    tab.load_afresh(sound=False)
    tab.mouse.hover(in_picture(*APPLE))
    for event in ["mousePressed", "mouseReleased"]:
        tab.mouse.send(event, in_picture(*APPLE), button="right", clickCount=1)
    assert look() == "center, 34", look()
    tab.mouse.hover(tab.place_on("h1"))
    assert look() == "14 right, 57", look()
    assert texts(".prompt")[0].startswith("You go first"), texts(".prompt")


def in_a_new_game(check):
    begin_game()
    check()


CHECKS = [
    any_stroke_of_a_pen_on_the_alley_does_what_a_finger_does,
    a_pen_in_the_air_changes_nothing_whatever_it_last_touched,
    a_pen_that_slid_off_a_slider_does_not_pull_its_knob_from_the_air,
    a_pen_aims_where_it_touches_and_rolls_by_roll,
    a_pen_drags_a_knob_a_pixel_at_a_time_to_the_end_of_its_slider,
    a_pen_from_before_a_turn_neither_aims_nor_rolls_in_it,
    a_pen_on_roll_rolls_at_the_dots_that_a_resting_mouse_has_borrowed,
    a_right_click_on_the_apple_rolls_nothing_and_keeps_no_aim,
]

with open_alley(HOLD_THE_CLOCK) as tab:
    tab.send("Emulation.setTouchEmulationEnabled", enabled=True, maxTouchPoints=5)
    tab.resize(820, 1180)
    run_checks((check.__name__, in_a_new_game, check) for check in CHECKS)
