#!/usr/bin/env python3
"""Makes random changes to a shop with several machines, cutters and mounts, and after each one
compares the built server with a model. This is the run, and modeling/ has its parts. Its argument
is the number of rounds, each of which has every kind of shop."""
import sys

from client import running_server
from modeling.changes import (
    RECORDS, add, correct_machine, correct_order, remove, reverse_hand, set_copies, try_mounts,
    try_order_near_least_diameter,
)
from modeling.checks import check_orders, check_setups, check_shelf
from modeling.draws import random_cutter, random_machine, random_order, rng
from modeling.model import SIZES, in_use, orders
from modeling.reach import check_all_were_reached

ROUNDS = int(sys.argv[1]) if len(sys.argv) > 1 else 2


def run_shop(share_of_sizes, share_of_helices):
    for teeth in rng.sample(SIZES, len(SIZES)):
        set_copies(teeth, rng.randint(1, 3) if rng.random() < share_of_sizes else 0)
    makers = {
        "/cutters": random_cutter,
        "/machines": random_machine,
        "/orders": lambda: random_order(share_of_helices),
    }
    for path in ["/cutters"] * 6 + ["/machines"] * 4 + ["/orders"] * 4:
        add(path, makers[path]())

    for _ in range(25):
        step = rng.choice(["/mounts", "wheel", "correct", *makers] + ["mount"] * 4)
        if step == "mount":
            try_mounts()
        elif step == "wheel":
            set_copies(rng.choice([*SIZES, *in_use().elements()]), rng.randint(0, 3))
        elif step == "correct":
            correct_machine()
        elif RECORDS[step]:
            remove(step, rng.choice(list(RECORDS[step])))
            if step in makers:
                add(step, makers[step]())

        correct_order(share_of_helices)
        if helical := [id for id in orders if "helix" in orders[id]]:
            reverse_hand(rng.choice(helical))
        check_shelf()
        check_orders()
        for order_id in orders:
            check_setups(order_id)

    # Whatever is mounted now has to hold all that it uses.
    for teeth, copies in in_use().items():
        for fewer in range(copies):
            set_copies(teeth, fewer)
    for path in [*makers, "/mounts", *makers]:
        for id in list(RECORDS[path]):
            remove(path, id)


with running_server():
    # A half-stocked shop is the likeliest both to have mounts and to lack one wheel.
    for share_of_sizes in [0.3, 0.5, 0.7, 1] * ROUNDS + [0.5] * 3 * ROUNDS:
        run_shop(share_of_sizes, 0)
    for share_of_sizes in [0.5, 0.7, 0.85, 1] * ROUNDS:
        run_shop(share_of_sizes, 0.7)
    for is_helical in [False, True] * 100:
        try_order_near_least_diameter(is_helical)

check_all_were_reached()
