#!/usr/bin/env -S python3 -B
"""Plays with a pen, which a page test hasn't got."""
import json
import random

from support.chromium import open_alley

# The game's clock moves only in `play`.
HOLD_THE_CLOCK = """
{
  const next = requestAnimationFrame
  let now = 0
  window.requestAnimationFrame = draw => next(() => draw(now))
  window.settle = () => new Promise(done => next(() => next(done)))
  window.play = async milliseconds => {
    for (const end = now + milliseconds; now < end; now += 100) await settle()
  }
}
"""

APPLE, HEART = (350, 450), (434, 326)
SLIDERS = ["[aria-label=Line]", "[aria-label=Speed]"]

dice = random.Random(1)


def begin_game():
    people = [{"person": [name, "sharp"]} for name in ["Ana", "Ben", "Cy", "Di"]]
    tab.run("localStorage.clear(); localStorage.sound = false")
    tab.run(f"localStorage.rivals = JSON.stringify({json.dumps({'friends': people})})")
    tab.load()
    assert look() == "Ana's turn, 14 right, 57", look()


def box_of(selector):
    return tab.run(f"document.querySelector('{selector}').getBoundingClientRect().toJSON()")


def in_picture(x, y):
    box = box_of("#alley")
    return {"x": box["x"] + x * box["width"] / 700, "y": box["y"] + y * box["width"] / 700}


def along(selector, share):
    box = box_of(selector)
    return {"x": box["x"] + box["width"] * share, "y": box["y"] + box["height"] / 2}


def pen(kind, place, **more):
    tab.send("Input.dispatchMouseEvent", type=kind, pointerType="pen", **place, **more)


def hover(place):
    pen("mouseMoved", place)


def touch(place):
    pen("mousePressed", place, button="left", clickCount=1, force=0.5)


def lift(place):
    pen("mouseReleased", place, button="left", clickCount=1)


def tap(place):
    hover(place)
    touch(place)
    lift(place)


def pen_stroke(places):
    hover(places[0])
    touch(places[0])
    for place in places[1:]:
        pen("mouseMoved", place, button="left", buttons=1, force=0.5)
    lift(places[-1])


def finger_stroke(places):
    for i, place in enumerate(places):
        tab.send("Input.dispatchTouchEvent", type="touchMove" if i else "touchStart", touchPoints=[place])
    tab.send("Input.dispatchTouchEvent", type="touchEnd", touchPoints=[])


def texts(selector):
    return tab.run(f"settle().then(() => [...document.querySelectorAll('{selector}')].map(it => it.textContent))")


def look():
    return ", ".join(texts(".turn, .setting"))


def a_pen_aims_where_it_touches_and_rolls_by_roll():
    tap(in_picture(*APPLE))
    assert look() == "Ana's turn, center, 34", look()
    for place in [HEART, (600, 540), (350, 700)]:
        hover(in_picture(*place))
        assert look() == "Ana's turn, center, 34", look()
    tap(along("#roll", 0.5))
    tab.run("play(3000)")
    assert texts(".kid .score") == ["10", "0", "0", "0"], texts(".kid .score")


def anywhere_in_picture():
    return in_picture(dice.randrange(10, 690), dice.randrange(10, 700))


def anywhere():
    return dice.choice([anywhere_in_picture(), along(dice.choice(SLIDERS), dice.uniform(0.1, 0.9))])


def any_stroke_of_a_pen_on_the_alley_does_what_a_finger_does():
    strokes = [[anywhere_in_picture() for _ in range(dice.randint(1, 3))] for _ in range(25)]

    # A second tap in a place is on the dots, where a mouse would roll.
    strokes = [part for stroke in strokes for part in [stroke, stroke[-1:]]]
    looks = []
    for stroke in strokes:
        finger_stroke(stroke)
        looks.append(look())
    assert len(set(looks)) > 10 and all(seen.startswith("Ana's turn") for seen in looks), looks

    begin_game()
    for stroke, by_finger in zip(strokes, looks):
        pen_stroke(stroke)
        assert look() == by_finger, f"{look()} by pen, and {by_finger} by finger"


def a_pen_in_the_air_changes_nothing_whatever_it_last_touched():
    for _ in range(25):
        stroke = [anywhere() for _ in range(dice.randint(1, 3))]
        pen_stroke(stroke)
        before = look()
        for place in [anywhere(), stroke[0], anywhere()]:
            hover(place)
            assert look() == before, f"{before} became {look()}"


def nor_does_one_that_slid_off_a_slider_and_passes_over_its_knob():
    for slider in SLIDERS:
        pen_stroke([along(slider, 0.2), along(slider, 0.21), along("h1", 0.5)])
        before = look()
        for share in [0.21, 0.22, 0.23, 0.24]:
            hover(along(slider, share))
            assert look() == before, f"{before} became {look()}"


def a_pen_from_before_a_turn_neither_aims_nor_rolls_in_it():
    for selector in ["#alley", *SLIDERS, "#roll"]:
        begin_game()
        tap(along("#roll", 0.5))
        hover(along(selector, 0.2))
        touch(along(selector, 0.2))
        tab.run("play(3000)")
        pen("mouseMoved", along(selector, 0.3), button="left", buttons=1, force=0.5)
        lift(along(selector, 0.3))
        assert look() == "Ben's turn, 14 right, 57", f"{look()} by {selector}"
        tap(along(selector, 0.3))
        assert look() != "Ben's turn, 14 right, 57", f"a new press on {selector} did nothing"


def a_pen_on_roll_rolls_at_the_dots_that_a_resting_mouse_has_borrowed():
    tab.send("Input.dispatchMouseEvent", type="mouseMoved", **in_picture(*APPLE))
    assert look() == "Ana's turn, center, 34", look()

    # Chromium takes the mouse to have left for wherever the pen is, a frame or so later.
    touch(along("#roll", 0.5))
    tab.run("play(500)")
    lift(along("#roll", 0.5))
    assert look() == "Ana has rolled, center, 34", look()


with open_alley(HOLD_THE_CLOCK) as tab:
    tab.send("Emulation.setTouchEmulationEnabled", enabled=True, maxTouchPoints=5)
    tab.resize(820, 1180)
    for check in [
        any_stroke_of_a_pen_on_the_alley_does_what_a_finger_does,
        a_pen_in_the_air_changes_nothing_whatever_it_last_touched,
        nor_does_one_that_slid_off_a_slider_and_passes_over_its_knob,
        a_pen_aims_where_it_touches_and_rolls_by_roll,
        a_pen_from_before_a_turn_neither_aims_nor_rolls_in_it,
        a_pen_on_roll_rolls_at_the_dots_that_a_resting_mouse_has_borrowed,
    ]:
        begin_game()
        check()
