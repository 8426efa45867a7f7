#!/usr/bin/env -S python3 -B
"""Checks that the forecast's outcomes can be told apart by color, which a page test can't see."""
from itertools import combinations
from math import dist

from browser import ONWARD, run_checks

OUTCOMES = {
    "As things stand, nobody will say a word.": [],
    "The durian stays hidden.": ONWARD,
    "You'll be put off for a picnic.": ONWARD * 2,
}

READ_FORECAST = r"""(() => {
    const box = document.querySelector('.forecast')
    const channels = getComputedStyle(box).backgroundColor.match(/\d+/g).map(Number)
    return [box.querySelector('p').textContent, channels]
})()"""


def each_outcome_has_a_color_of_its_own(tab):
    colors = []
    for ending, moves in OUTCOMES.items():
        tab.show(moves)
        words, color = tab.run(READ_FORECAST)
        assert words.endswith(ending), words
        colors.append(color)
    assert all(dist(a, b) > 100 for a, b in combinations(colors, 2)), colors


run_checks(each_outcome_has_a_color_of_its_own)
