#!/usr/bin/env -S python3 -B
"""Checks that a comic stays once Tab has shown it, which a page test can't, having no animations.

The animations are stopped just after the first panel has come, so the machine's speed doesn't matter.
"""
import random

from browser import ONWARD, run_checks

# Whether each panel shows, and then whatever follows them.
LOOK = """(() => {
    for (const it of document.getAnimations()) { it.pause(); it.currentTime = 400 }
    const parts = document.querySelectorAll('.comic .frame, .afterward')
    return Array.from(parts, it => getComputedStyle(it).opacity == 1)
})()"""


def open_comic(tab, moves):
    tab.show(moves)
    tab.send("Animation.setPlaybackRate", playbackRate=0)
    press(tab, "Face the conductor")
    assert is_just_beginning(tab)


def is_just_beginning(tab):
    first, *others = tab.run(LOOK)
    return first and others and not any(others)


def press(tab, label):
    buttons = "Array.from(document.querySelectorAll('button'))"
    tab.run(f"{buttons}.find(it => it.textContent == '{label}').focus()")
    key(tab, "Enter", 13, text="\r")


def key(tab, name, code, **more):
    for kind in ["keyDown", "keyUp"]:
        tab.send("Input.dispatchKeyEvent", type=kind, key=name, windowsVirtualKeyCode=code, **more)


def forward(tab):
    key(tab, "Tab", 9)


def back(tab):
    key(tab, "Tab", 9, modifiers=8)


def click_on(selector):
    return lambda tab: tab.click(*tab.run(f"""(() => {{
        const element = document.querySelector('{selector}')
        element.scrollIntoView({{block: 'center'}})
        const box = element.getBoundingClientRect()
        return [box.x + box.width / 2, box.y + box.height / 2]
    }})()"""))


def a_shown_comic_stays_and_the_next_comes_panel_by_panel(tab):
    for step in [back, click_on(".comic h2")]:
        open_comic(tab, ONWARD)
        forward(tab)
        assert all(tab.run(LOOK))
        step(tab)
        assert all(tab.run(LOOK)), tab.run(LOOK)
        press(tab, "Drive on")
        press(tab, "Face the conductor")
        assert is_just_beginning(tab)


def read_the_rules(tab):
    press(tab, "Rules")
    key(tab, "Escape", 27)


def nothing_that_has_been_seen_is_hidden_again(tab):
    clicks = map(click_on, ["h1", ".comic h2", ".frame"])
    steps = [forward, forward, forward, back, back, read_the_rules, *clicks]
    rng = random.Random(1)
    for stops in range(3):  # A quiet stop, a noisy one and a picnic.
        for _ in range(4):
            open_comic(tab, ONWARD * stops)
            before = tab.run(LOOK)
            for step in rng.choices(steps, k=12) + [click_on(".comic h2"), forward, back]:
                step(tab)
                now = tab.run(LOOK)
                assert all(is_seen >= was_seen for is_seen, was_seen in zip(now, before)), (before, now)
                before = now
            assert all(before)


run_checks(
    nothing_that_has_been_seen_is_hidden_again,
    a_shown_comic_stays_and_the_next_comes_panel_by_panel,
)
