#!/usr/bin/env python3
"""Checks that no knock is saved up while the browser won't allow sound, and that a honk beeps.

A finger that's still down doesn't count as a tap, and tones that are started before one all play
at once after it. A page test can't see that, so this drives Chromium itself.
"""
import chromium

# Runs before the page does, and notes each tone and each frame that shows a hit or a beep.
SPY = """
  const tones = [], start = OscillatorNode.prototype.start
  OscillatorNode.prototype.start = function (time) {
    tones.push(this)
    start.call(this, time)
  }

  let hasShownHit = false, hasShownBeep = false
  new MutationObserver(() => {
    hasShownHit ||= !!document.querySelector(".burst")
    hasShownBeep ||= !!document.querySelector(".beep")
  }).observe(document, { childList: true, subtree: true })
"""


def check_knocks(tab):
    tab.touch("touchStart", ".car")
    tab.touch("touchMove", "[data-cone=bumble]")
    tab.wait_for("hasShownHit")
    waiting = tab.value("tones.filter(tone => tone.context.state != 'running').length")
    assert waiting == 0, f"tones waiting for the first tap: {waiting}"
    tab.lift()

    tab.tap(".toolbar .primary")
    tab.wait_for("tones.some(tone => tone.context.currentTime > 0)")


# Nothing is hit here, so every tone is one of a beep's two.
def check_horn(tab):
    def expect_honk(tones_so_far):
        tab.wait_for("hasShownBeep && !document.querySelector('.beep')")
        tab.value("hasShownBeep = false")
        assert tab.value("tones.length") == tones_so_far, tab.value("tones.length")

    tab.press("h")
    expect_honk(2)
    tab.wait_for("tones[0].context.currentTime > 0")
    tab.tap("[aria-keyshortcuts=H]")
    expect_honk(4)

    tab.tap("[aria-label=Sound]")
    tab.wait_for("!!document.querySelector('[aria-label=Sound][aria-pressed=false]')")
    tab.press("h")
    expect_honk(4)


chromium.run([check_knocks, check_horn], first=SPY)
