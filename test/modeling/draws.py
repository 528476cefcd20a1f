"""Draws records at random, from so few values that they often match."""
import itertools
import random

from .model import SIZES, cutters, exact_trains, helix_trains, machines, orders

MODULES, ANGLES, DIAMETERS = [1.75, 2], [14.5, 20], [100, 100.0001, 250]
CONSTANTS = [(6, 1), (12, 1), (15, 2), (20, 6)]

# Many trains cut 30 degrees exactly, and so tie.
HELICES, TOLERANCES = [7.5, 15, 23.4567, 30], [None, 0.01, 0.05]
OTHER_HAND = {"left": "right", "right": "left"}

rng = random.Random(1)
names = (f"No. {number}" for number in itertools.count(10**6, -1))  # Not in the order of the ids.


def random_tooth():
    return {"module_mm": rng.choice(MODULES), "angle_degrees": rng.choice(ANGLES)}


def random_constant_and_clearance():
    numerator, denominator = rng.choice(CONSTANTS)
    return {
        "constant": {"numerator": numerator, "denominator": denominator},
        "clearance": {
            "min_wheel": rng.randint(6, 9), "max_wheel": rng.randint(19, 24),
            "min_first_pair": rng.randint(12, 26), "max_first_pair": rng.randint(30, 48),
            "min_second_pair": rng.randint(12, 26), "max_second_pair": rng.randint(30, 48),
            "shaft_margin": rng.randint(0, 9),
        },
    }


def random_machine():
    return {
        "name": next(names),
        "max_diameter_mm": rng.choice(DIAMETERS),
        "max_module_mm": rng.choice(MODULES + [5]),
        **random_constant_and_clearance(),
        **({"differential": random_constant_and_clearance()} if rng.random() < 0.7 else {}),
    }


def random_helix(degrees):
    helix = {"degrees": degrees, "hand": rng.choice(list(OTHER_HAND))}
    tolerance = rng.choice(TOLERANCES)
    return {**helix, "tolerance_degrees": tolerance} if tolerance else helix


def random_order(share_of_helices):
    order = {"teeth": rng.randint(2, 19), "diameter_mm": rng.choice(DIAMETERS), **random_tooth()}
    if rng.random() < share_of_helices:
        order["helix"] = random_helix(rng.choice(HELICES))
    return order


def random_cutter():
    return {"name": next(names), **random_tooth()}


def random_wheels(right):
    train = rng.choice(right) if right and rng.random() < 0.9 else rng.choices(SIZES, k=4)
    return dict(zip("abcd", train))


def random_mount():
    order_id, machine_id, cutter_id = (rng.choice(list(ids)) for ids in [orders, machines, cutters])
    machine, order = machines[machine_id], orders[order_id]
    mount = {"order_id": order_id, "machine_id": machine_id, "cutter_id": cutter_id}
    mount["wheels"] = random_wheels(exact_trains(machine, order))
    if "helix" in order:
        mount["differential_wheels"] = random_wheels(list(helix_trains(machine, order)))
    return mount
