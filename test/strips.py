#!/usr/bin/env python3
"""Checks that a strip which one finger can scroll by is always showing, in windows of many sizes.

It asks the browser what forbids scrolling, so it needs no list of such things. A page test can't
do that, and would be too slow to swipe at every size and every scroll.
"""
import chromium

FINDER = """
  // A touch that's this near a thing that takes presses is given to that thing.
  const reach = 16

  function scrollsAt(x, y) {
    for (let part = document.elementFromPoint(x, y); part; part = part.parentElement) {
      if (!/auto|manipulation|pan-y/.test(getComputedStyle(part).touchAction)) return false
    }

    return true
  }

  // Whether a box in one of the window's corners is all good to scroll by.
  function cornerScrolls(isRight, isLow, width, height) {
    const shares = [0, 0.25, 0.5, 0.75, 1]
    return shares.every(across => shares.every(down => {
      const x = across * (width + reach - 1), y = down * (height + reach - 1)
      return scrollsAt(isRight ? innerWidth - 1 - x : x, isLow ? innerHeight - 1 - y : y)
    }))
  }

  function showsStrip() {
    return [true, false].some(isLow => [false, true].some(isRight =>
      cornerScrolls(isRight, isLow, 44, 150) || cornerScrolls(isRight, isLow, 150, 44)))
  }

  function stuckScrolls() {
    const stuck = []
    for (let top = 0; top < document.documentElement.scrollHeight - innerHeight + 12; top += 12) {
      scrollTo({ top, behavior: "instant" })
      if (!showsStrip()) stuck.push(top)
    }

    return stuck
  }
"""

# These take in both sides of each size at which the layout changes.
WIDTHS = [568, 639, 640, 740, 844, 927, 928, 1180, 1900]
HEIGHTS = [320, 390, 440, 500, 560, 608, 609, 680, 1000]
UPRIGHT_PHONES = [(320, 480), (320, 568), (320, 609), (360, 740), (390, 844), (430, 932)]
SIZES = [(width, height) for width in WIDTHS for height in HEIGHTS] + UPRIGHT_PHONES


def check_strips(tab):
    stuck = []
    for mode in [0, 1]:
        tab.value(f"document.querySelectorAll('.modes button')[{mode}].click()")
        tab.wait_for(f"document.querySelectorAll('#go').length == {mode}")
        for width, height in SIZES:
            tab.resize(width, height)
            if (tops := tab.value("stuckScrolls()")) != []:
                stuck.append(f"{width} by {height}, scrolled to {tops}")

    assert not stuck, "no strip at " + "\n".join(stuck)


chromium.run([check_strips], first=FINDER)
