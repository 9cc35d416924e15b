#!/usr/bin/env python3
"""Checks that a swipe which scrolls the page changes nothing, whatever control it starts on.

It finds the controls for itself, and swipes each field at many slants, which a page test would be
too slow for.
"""
import time
import chromium

WATCHER = """
  const controls = () => [...document.querySelectorAll("input, button, [tabindex]")]

  let saves = 0
  const setItem = Storage.prototype.setItem
  Storage.prototype.setItem = function (...parts) {
    saves++
    setItem.apply(this, parts)
  }

  const state = () => ({
    saves,
    readings: [...document.querySelectorAll("output")].map(it => it.textContent),
    controls: controls().map(it => [it.value, it.checked, it.disabled, it.ariaValueText]),
  })

  function bringIntoReach(control) {
    scrollBy({ top: control.getBoundingClientRect().y - 500, behavior: "instant" })
    return control.getBoundingClientRect().toJSON()
  }
"""

# Each path is in pixels across, and along the way that the page has room to scroll.
STRAIGHT = [(0, 10), (0, 40), (0, 80)]
SLANTED = [
    [(4, 10), (16, 40), (32, 80)],
    [(-9, 10), (-36, 40), (-72, 80)],
    [(10, 10), (40, 40), (80, 80)],
    [(11, 10), (44, 40), (88, 80)],
    [(6, 0), (12, 1), (12, 20), (12, 80)],
    [(0, 20), (30, 30), (90, 60)],
    [(30, 0), (30, 40), (30, 80)],
]


def swipe(tab, index, share, path):
    """Returns whether the page scrolled."""
    box = tab.value(f"bringIntoReach(controls()[{index}])")
    top, before = tab.value("scrollY"), tab.value("state()")
    x, y = round(box["x"] + box["width"] * share), round(box["y"] + box["height"] / 2)
    way = 1 if top > 100 else -1
    tab.call("Input.dispatchTouchEvent", type="touchStart", touchPoints=[{"x": x, "y": y}])
    for across, along in path:
        point = {"x": x + across, "y": y + along * way}
        tab.call("Input.dispatchTouchEvent", type="touchMove", touchPoints=[point])

    time.sleep(0.15)  # A finger that has stopped doesn't fling the page.
    tab.lift()
    time.sleep(0.05)
    has_scrolled = tab.value("scrollY") != top
    name = tab.value(f"controls()[{index}].outerHTML.split('>')[0]")
    assert not has_scrolled or tab.value("state()") == before, f"{path} changed {name}"
    return has_scrolled


def check_swipes(tab):
    tab.resize(390, 844)
    tab.value("document.querySelectorAll('.modes button')[1].click()")
    tab.wait_for("!!document.querySelector('#go')")
    for index, tag in enumerate(tab.value("controls().map(it => it.localName)")):
        has_scrolled = swipe(tab, index, 0.2, STRAIGHT)

        # The rest are parts of the lot or the bench, which a finger drags.
        assert has_scrolled or tag not in ["input", "button"], f"{tag} {index} doesn't scroll"
        if tag == "input":
            for i, path in enumerate(SLANTED):
                swipe(tab, index, 0.7 if i % 2 else 0.3, path)


chromium.run([check_swipes], first=WATCHER)
