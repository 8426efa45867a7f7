#!/usr/bin/env -S python3 -B
"""Times the hint on the built page, since a page test's clock stands still while it searches."""
from browser import run_checks

ONWARD = ["face_conductor", "drive_on"]

# The slowest of several hundred random rides. It's lost at its second move, yet has made every
# move up to the last stop, so the hint searches 15 of the 16 points that a ride can have.
ROUTE = {"mystery": 205}
MOVES = [
    *[{"confide": [5, 6]}, {"chat": 0}, {"confide": [0, 6]}, *ONWARD],
    *[{"confide": [1, 6]}, {"ask": [1, "open_window"]}, {"chat": 5}, *ONWARD],
    *[{"chat": 0}, {"ask": [0, {"forgive": 6}]}, {"confide": [7, 4]}, *ONWARD],
    *[{"chat": 0}, {"confide": [5, 7]}, {"cover": 4}],
]

PRESS_HINT = """(() => {
    const start = performance.now()
    Array.from(document.querySelectorAll('button')).find(it => it.textContent == 'Hint').click()
    return performance.now() - start
})()"""


def the_slowest_hint_comes_within_three_seconds(tab):
    times = []
    for _ in range(3):  # The best of three leaves out a moment when the machine was busy.
        tab.show(MOVES, route=ROUTE)
        times.append(round(tab.run(PRESS_HINT)))
        assert "Press Undo 17 times" in tab.run("document.querySelector('.hint').textContent")
    print(f"The slowest hint took {times} ms")
    assert min(times) < 3000


run_checks(the_slowest_hint_comes_within_three_seconds)
