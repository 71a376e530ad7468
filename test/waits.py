#!/usr/bin/env python3
"""Compares how long the built program takes on shows that differ by a small edit.

It counts processor time, so that other work on the machine makes little difference.
"""
import json
import os
import re
import resource
import subprocess


def microphone(name, area, low, high, commentator=False, step=25):
    return {
        "name": name, "kind": "microphone", "area": f"A{area}", "commentator": commentator,
        "tuning": {"from_mhz": low, "to_mhz": high, "step_khz": step},
    }


def venue(count, commentators, top, more=(), television=None):
    """The microphones tune the whole band, in five areas. The first is in range of all the rest."""
    return {
        "bands": [{"from_mhz": 470, "to_mhz": top}],
        "occupied": [{"name": "TV", "from_mhz": 470, "to_mhz": television}] if television else [],
        "spacing_khz": {
            "transmitter": 350, "occupied": 250, "third_order": 100, "three_way": 50,
            "fifth_order": 50, "band_edge": 100,
        },
        "areas": [f"A{area}" for area in range(5)],
        "in_range": [["A0", f"A{area}"] for area in range(1, 5)],
        "devices": [microphone(f"D{n}", n % 5, 470, top, n < commentators) for n in range(count)]
        + list(more),
    }


def run(show, *options):
    """Returns the seconds taken, and how many devices were placed."""
    before = resource.getrusage(resource.RUSAGE_CHILDREN).ru_utime
    done = subprocess.run(
        [os.environ["PROGRAM"], "-", *options],
        input=json.dumps(show), capture_output=True, text=True,
    )
    seconds = resource.getrusage(resource.RUSAGE_CHILDREN).ru_utime - before
    assert done.returncode in (0, 1) and done.stderr == "", done.stderr
    return seconds, int(re.search(r"(\d+) of \d+ devices placed", done.stdout)[1])


def check(what, most_seconds, least_placed, show, *options):
    seconds, placed = run(show, *options)
    print(f"{what}: {placed} placed in {seconds:.1f} s, of {most_seconds:.1f} s allowed")
    assert seconds <= most_seconds and placed >= least_placed


# A replan takes at most ten times as long as the fresh plan, whichever stage has the work to do.
newcomer = [microphone("New", 0, 500, 501, commentator=True)]
for commentators, edit, least_placed, options in [
    (30, {"television": 476}, 89, []),
    (30, {"television": 482}, 88, []),
    (30, {"television": 494}, 87, []),
    (30, {"television": 494}, 87, ["--moves", "5"]),
    (8, {"more": newcomer}, 91, []),
    (90, {"television": 494}, 90, []),
]:
    fresh, _ = run(venue(90, commentators, 608), "--save", "plan.json")
    what = f"{commentators} commentators, {edit} {options}"
    later = venue(90, commentators, 608, **edit)
    check(what, 10 * fresh, least_placed, later, "--from", "plan.json", *options)

# Devices that can never all fit at most treble the time of a show that has room for the rest.
fresh, _ = run(venue(100, 0, 1400))
for what, least_placed, dials in [
    ("two on one frequency", 101, [(600, 600)] * 2),
    ("two on one narrow dial", 101, [(600, 600.2)] * 2),
    ("three on two frequencies", 102, [(600, 601, False, 1000)] * 3),
    ("a commentator and another", 101, [(600, 600.1, True), (600, 600)]),
    ("three that mix", 102, [(600, 600), (601, 601), (602, 602)]),
]:
    rivals = [microphone(f"Rival {n}", 1, *dial) for n, dial in enumerate(dials)]
    check(what, 3 * fresh, least_placed, venue(100, 0, 1400, rivals), "--save", "plan.json")

# Nor do they hold up a replan that has moves to spend on them.
check("moves", 10 * fresh, 102, venue(100, 0, 1400, rivals), "--from", "plan.json", "--moves", "5")
