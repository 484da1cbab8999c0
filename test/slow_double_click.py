#!/usr/bin/env python3
"""A double click that closes a dialog does nothing behind it, however slow the system lets it be."""
import sys
import time

sys.dont_write_bytecode = True
from chromium import open_page


def click(tab, x, y, count=1):
    for kind in ["mousePressed", "mouseReleased"]:
        tab.call("Input.dispatchMouseEvent", type=kind, x=x, y=y, button="left", clickCount=count)


with open_page() as tab:
    tab.evaluate("[...document.querySelectorAll('button')].find(one => one.innerText == 'Notebook').click()")
    tab.wait_for("!!document.querySelector('dialog[open]')")
    for count in [1, 2]:
        click(tab, 1100, 300, count)
        time.sleep(0.8)

    assert tab.evaluate("document.querySelector('dialog, .families') == null")

    # The press was taken back, so the figure doesn't follow the pointer, and the next click plants.
    tab.call("Input.dispatchMouseEvent", type="mouseMoved", x=1000, y=400)
    assert tab.evaluate("document.querySelector('[aria-label=\"Show the whole figure\"]').disabled")
    click(tab, 1000, 400)
    tab.wait_for("!!document.querySelector('.families')")
