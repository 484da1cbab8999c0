#!/usr/bin/env python3
"""The built page opens or refuses each link of site/src/forged.tests in a few seconds."""
import json
import subprocess
import sys

sys.dont_write_bytecode = True
from chromium import open_page

# Each recipe, and the pieces that are then on the table and in the box, or none if it's refused.
CASES = [
    ("stalled()", None),
    ("thicket(9)", ["186,500", "113,500"]),
    ("shattered()", ["291,755", "8,245"]),
    ("look_alike()", ["284,160", "15,840"]),
    ("rays()", ["297,600", "2,400"]),
]


def link_of(recipe):
    command = ["stet", "eval", "site/src/link.stet", "--json", "import ./forged", f"write(forged.{recipe})"]
    lines = json.loads(subprocess.run(command, check=True, capture_output=True).stdout)["lines"]
    return json.loads(lines[1]["cases"][0]["results"][0])


def follow(tab, link):
    """The page takes a link off the address once it has dealt with it."""
    before = tab.busy_seconds()
    tab.evaluate(f"location.hash = {link!r}")
    tab.wait_for("location.hash == ''")
    return tab.busy_seconds() - before


race, times = link_of("race()"), {}
for recipe, expected in CASES:
    link = link_of(recipe)
    with open_page() as tab:
        follow(tab, race)
        seconds = follow(tab, link)
        shown = [tab.text("#laid"), tab.text("#box")]
        print(f"{recipe}: {seconds:.1f} s, {shown}", flush=True)
        assert shown == (expected or ["626", "99,374"])
        assert ("That link was refused" in tab.text(".stage")) == (expected is None)
        times[recipe] = seconds

assert times["stalled()"] <= 10

# A slow machine needs longer just to lay a full box, which thicket(9) is a measure of.
assert max(times.values()) <= max(10, 6 * times["thicket(9)"])
