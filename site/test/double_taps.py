#!/usr/bin/env -S python3 -B
"""Checks that a double tap or click makes one move, whatever the first half scrolls under it."""
import time

from browser import ONWARD, Tab, run_checks

WINDOWS = [(320, 568), (320, 440), (667, 375), (1280, 600)]

# On Dominoes, these leave two moves and a long forecast, whose button comes well down the window.
BEFORE = [
    *[{"chat": 7}, {"confide": [1, 2]}, {"confide": [7, 1]}, *ONWARD],
    *[{"ask": [7, "open_window"]}, {"chat": 0}, {"confide": [0, 1]}, *ONWARD],
    {"confide": [4, 1]},
]

# Scrolls one of Anjali's offers as near as it will go to a height, and gives its middle.
AIM = """((number, height) => {
    const offers = document.querySelectorAll('.offer:not([aria-disabled=true])')
    const middle = () => {
        const box = offers[number % offers.length].getBoundingClientRect()
        return [box.x + box.width / 2, box.y + box.height / 2]
    }
    scrollBy(0, middle()[1] - height)
    return middle()
})"""


def tap(tab, x, y, _count):
    tab.send("Input.dispatchTouchEvent", type="touchStart", touchPoints=[{"x": x, "y": y}])
    tab.send("Input.dispatchTouchEvent", type="touchEnd", touchPoints=[])


def press_twice(tab, press, offer, height):
    """Gives the words that were under the second press."""
    while True:
        tab.show(BEFORE, route={"timetabled": 2})
        tab.run("document.querySelector('.seat[aria-label=Anjali]').click()")
        x, y = tab.run(f"{AIM}({offer}, {height})")
        start = time.monotonic()
        press(tab, x, y, 1)
        time.sleep(0.05)
        words = tab.run(f"document.elementFromPoint({x}, {y}).textContent")
        press(tab, x, y, 2)
        time.sleep(0.05)
        if time.monotonic() - start < 0.5:  # A busy machine may have made two single presses of it.
            return words


def a_double_press_makes_one_move(tab):
    under_the_finger = set()
    for width, height in WINDOWS:
        is_phone = width < 1000
        press = tap if is_phone else Tab.click
        metrics = {"width": width, "height": height, "deviceScaleFactor": 1, "mobile": is_phone}
        tab.send("Emulation.setDeviceMetricsOverride", **metrics)
        tab.send("Emulation.setTouchEmulationEnabled", enabled=is_phone)
        for step in range(1, 10):
            under_the_finger.add(press_twice(tab, press, step, height * step / 10))
            assert len(tab.saved_moves()) == len(BEFORE) + 1, (width, height, tab.saved_moves())
    assert "Face the conductor" in under_the_finger, under_the_finger


run_checks(a_double_press_makes_one_move)
