"""Counts the cases that a run reaches, since it shows nothing about any that it misses."""
import itertools
from collections import Counter

seen = Counter()

REQUIRED = [
    *(
        (kind, *outcome)
        for kind in ["spur", "helical"]
        for outcome in [
            ("setups", None), ("no_cutter", None), ("no_machine", None),
            ("missing_wheel", True), ("missing_wheel", False),
            ("no_wheels", True), ("no_wheels", False),
        ]
    ),
    "a list cut at the default", "a list with several machines", "a newer cutter that's free",
    "a list at 14.5 degrees", "three mounts at once", "machine_in_use", "cutter_in_use",
    "wrong_cutter", "gear_too_large", "wrong_ratio", "no_clearance", "wheels_not_free",
    *itertools.product(["a diameter that's too small", "the least diameter"], [False, True]),
    "a wheel in use before a free machine",
    ("a free machine before an older one", False), ("a free machine before an older one", True),
    "a helical mount", "no_differential", "wrong_helix", "index wheels that take the nearest",
    "a tie for the nearest", "a missing differential wheel",
    "a mounted order that's corrected", "a helix that's added or removed",
    "only the hand is in the way", "several mounts in the way",
    "an older mount that isn't in the way", ("DELETE", "cutter_in_use"),
    *itertools.product(["PUT", "DELETE"], ["order_in_use", "machine_in_use", "wheel_in_use"]),
    *(
        ("a correction that's stopped", code)
        for code in ["wrong_cutter", "gear_too_large", "wrong_ratio", "wrong_helix"]
    ),
]


def check_all_were_reached():
    print(seen)
    for case in REQUIRED:
        assert seen[case], f"the run never reached {case}"
