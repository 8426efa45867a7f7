#!/usr/bin/env -S python3 -B
"""Times the hint on the built page, since a page test's clock stands still while it searches."""
from browser import ONWARD, run_checks

# The slowest of several hundred random rides, on each kind of dealt bus. Each is lost at its second
# move, yet has made every move up to the last stop, so the hint searches 15 of the 16 points that a
# ride can have.
RIDES = [
    (
        {"mystery": 205},
        [
            *[{"confide": [5, 6]}, {"chat": 0}, {"confide": [0, 6]}, *ONWARD],
            *[{"confide": [1, 6]}, {"ask": [1, "open_window"]}, {"chat": 5}, *ONWARD],
            *[{"chat": 0}, {"ask": [0, {"forgive": 6}]}, {"confide": [7, 4]}, *ONWARD],
            *[{"chat": 0}, {"confide": [5, 7]}, {"cover": 4}],
        ],
    ),
    (
        {"whispering": 969},
        [
            *[{"chat": 0}, {"confide": [7, 6]}, {"confide": [1, 7]}, *ONWARD],
            *[{"confide": [5, 4]}, {"chat": 2}, {"chat": 5}, *ONWARD],
            *[{"confide": [1, 5]}, {"cover": 7}, {"ask": [7, "back_me"]}, *ONWARD],
            *[{"confide": [2, 5]}, {"confide": [3, 7]}, {"ask": [2, "open_window"]}],
        ],
    ),
]

PRESS_HINT = """(() => {
    const start = performance.now()
    Array.from(document.querySelectorAll('button')).find(it => it.textContent == 'Hint').click()
    return performance.now() - start
})()"""


def the_slowest_hint_comes_within_three_seconds(tab):
    for route, moves in RIDES:
        times = []
        for _ in range(3):  # The best of three leaves out a moment when the machine was busy.
            tab.show(moves, route=route)
            times.append(round(tab.run(PRESS_HINT)))
            hint = tab.run("document.querySelector('.hint').textContent")
            assert "Press Undo 17 times" in hint
        print(f"The slowest hint on {route} took {times} ms")
        assert min(times) < 3000


run_checks(the_slowest_hint_comes_within_three_seconds)
