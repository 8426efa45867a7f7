#!/usr/bin/env -S python3 -B
"""Checks that a button can't be pressed while an animation is still hiding it.

Page tests finish every animation at once, so this drives Chromium itself. It stops the animations
at the moments that it asks about, so the machine's speed doesn't matter.
"""
from browser import ONWARD, run_checks

PICNIC = [{"confide": [2, 6]}, {"confide": [3, 6]}, *ONWARD, "face_conductor"]
SCREENS = {
    "the bus": [],
    "a quiet stop": ["face_conductor"],
    "a noisy stop": [*ONWARD, "face_conductor"],
    "a picnic": PICNIC,
}

# Tries every button at every moment of the first eight seconds, and lists what's wrong.
FIND_FAULTS = """(() => {
    const faults = new Set(), animations = document.getAnimations(), end = 8000
    const isSeen = it => !it || (getComputedStyle(it).opacity > 0 && isSeen(it.parentElement))
    for (const button of document.querySelectorAll('button')) {
        for (let time = 100; time <= end; time += 100) {
            for (const it of animations) { it.pause(); it.currentTime = time }
            button.scrollIntoView({block: 'center', behavior: 'instant'})
            const box = button.getBoundingClientRect()
            const hit = document.elementFromPoint(box.x + box.width / 2, box.y + box.height / 2)
            const fault = words => faults.add(`${button.textContent} ${words}`)
            if (button.contains(hit) && !isSeen(button)) fault('can be clicked unseen')
            if (time == end && !button.contains(hit)) fault('can never be clicked')
            button.focus()
            if (document.activeElement != button) fault('is out of reach of Tab')
            else if (!isSeen(button)) fault('has the focus unseen')
            button.blur()
        }
    }
    return [...faults]
})()"""


def a_click_on_blank_paper_keeps_the_ride(tab):
    tab.show(PICNIC)
    x, y = tab.run("""(() => {
        const animations = document.getAnimations()
        const button = document.querySelector('.onward button:last-child')
        for (const it of animations) { it.pause(); it.currentTime = 8000 }
        button.scrollIntoView()
        const box = button.getBoundingClientRect()
        for (const it of animations) it.currentTime = 900
        return [box.x + box.width / 2, box.y + box.height / 2]
    })()""")
    assert tab.run("getComputedStyle(document.querySelector('.afterward')).opacity") == "0"
    tab.click(x, y)
    moves = tab.saved_moves()
    assert moves == PICNIC, f"a click on blank paper left the moves {moves}"


def every_button_is_seen_before_it_can_be_pressed(tab):
    faults = []
    for screen, moves in SCREENS.items():
        tab.show(moves)
        faults += [f"{screen}: {fault}" for fault in tab.run(FIND_FAULTS)]
    assert not faults, "\n".join(faults)


run_checks(every_button_is_seen_before_it_can_be_pressed, a_click_on_blank_paper_keeps_the_ride)
