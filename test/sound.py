#!/usr/bin/env python3
"""Checks that no knock is saved up while the browser won't allow sound, and that a honk beeps once.

A finger that's still down doesn't count as a tap, and tones that are started before one all play
at once after it. A page test can't see that, so this drives Chromium itself.
"""
import itertools, time
import chromium

# Runs before the page does, and notes each tone and each frame that shows a hit or a beep.
SPY = """
  const tones = [], start = OscillatorNode.prototype.start
  OscillatorNode.prototype.start = function (time) {
    tones.push(this)
    start.call(this, time)
  }

  let hasShownHit = false, hasShownBeep = false
  new MutationObserver(() => {
    hasShownHit ||= !!document.querySelector(".burst")
    hasShownBeep ||= !!document.querySelector(".beep")
  }).observe(document, { childList: true, subtree: true })
"""


def check_knocks(tab):
    tab.touch("touchStart", ".car")
    tab.touch("touchMove", "[data-cone=bumble]")
    tab.wait_for("hasShownHit")
    waiting = tab.value("tones.filter(tone => tone.context.state != 'running').length")
    assert waiting == 0, f"tones waiting for the first tap: {waiting}"
    tab.lift()

    tab.tap(".toolbar .primary")
    tab.wait_for("tones.some(tone => tone.context.currentTime > 0)")


# Nothing is hit here, so every tone is one of a beep's two.
def check_horn(tab):
    def expect_honk(tones_so_far):
        tab.wait_for("hasShownBeep && !document.querySelector('.beep')")
        tab.value("hasShownBeep = false")
        assert tab.value("tones.length") == tones_so_far, tab.value("tones.length")

    tab.press("h")
    expect_honk(2)
    tab.wait_for("tones[0].context.currentTime > 0")
    tab.tap("[aria-keyshortcuts=H]")
    expect_honk(4)

    tab.tap("[aria-label=Sound]")
    tab.wait_for("!!document.querySelector('[aria-label=Sound][aria-pressed=false]')")
    tab.press("h")
    expect_honk(4)


# In a set-up nothing is hit either. A press that slides off the button, or scrolls, is no tap.
def check_presses(tab):
    def fingers(kind, points):
        tab.call("Input.dispatchTouchEvent", type=kind, touchPoints=points)

    def expect_beeps(count, how):
        time.sleep(0.3)  # A click comes a little after its tap.
        tones = tab.value("tones.splice(0).length")
        assert tones == 2 * count, f"{tones / 2} beeps from {how}"

    tab.resize(390, 844)
    tab.tap(".modes button:last-child")
    tab.wait_for("!!document.querySelector('#go')")
    honk = {"id": 0, **tab.middle("[aria-keyshortcuts=H]")}
    holds = [[], [".car"], ["[data-cone=pip]"], [".car", "[data-cone=dot]", ".aim-knob"]]
    for held, is_honk_first in itertools.product(holds, [False, True]):
        others = [{"id": 1 + i, **tab.middle(selector)} for i, selector in enumerate(held)]
        for point in [honk] + others if is_honk_first else others + [honk]:
            fingers("touchStart", [point])

        fingers("touchEnd", [honk])
        for _ in range(2):
            fingers("touchStart", others + [honk])
            fingers("touchEnd", [honk])

        expect_beeps(3, f"three taps, holding {held}")
        fingers("touchStart", others + [honk])
        away = {**honk, "y": honk["y"] + 60}
        fingers("touchMove", others + [away])
        fingers("touchEnd", others + [away])
        expect_beeps(0, f"a swipe, holding {held}")

    for kind in ["mousePressed", "mouseReleased"]:
        tab.call("Input.dispatchMouseEvent", type=kind, button="left", clickCount=1,
                 x=honk["x"], y=honk["y"])

    expect_beeps(1, "a click")
    tab.press(" ")
    expect_beeps(1, "Space")


# check_horn comes last, since it turns the sound off.
chromium.run([check_knocks, check_presses, check_horn], first=SPY)
