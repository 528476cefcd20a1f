"""The shop as it should be, and the rules of README.md and NOTES.md. It tries every train, and
never asks the server."""
import functools
import itertools
import math
import operator
from collections import Counter, defaultdict, namedtuple
from decimal import Decimal
from fractions import Fraction

SIZES = range(6, 25)

TRAINS_BY_RATIO = defaultdict(list)
for a, b, c, d in itertools.product(SIZES, repeat=4):
    TRAINS_BY_RATIO[Fraction(a, b) * Fraction(c, d)].append((a, b, c, d))

# What was sent, by id, oldest first. Nothing in them but the ids comes from the server.
owned, cutters, machines, orders, mounts = Counter(), {}, {}, {}, {}

# A choice of index wheels, and of differential wheels or () for a spur. Of those that share a
# machine and index wheels, the least is the one that's shown.
Setup = namedtuple("Setup", "machine_id index deviation differential")

# A setup that lacks one wheel. The least is the one that's named.
Miss = namedtuple("Miss", "is_to_buy is_busy setup")


def train_of(record, field="wheels"):
    return operator.itemgetter(*"abcd")(record[field]) if field in record else ()


def trains_of(record):
    return train_of(record), train_of(record, "differential_wheels")


@functools.cache
def choice_of(train):
    return (*sorted(train[0::2]), *sorted(train[1::2]))


def in_use():
    return Counter(wheel for mount in mounts.values() for wheel in sum(trains_of(mount), ()))


def holders(field, id):
    """Returns the ids of the mounts that have this order, machine or cutter."""
    return [mount_id for mount_id, mount in mounts.items() if mount[field] == id]


def lacks(train, wheels):
    return [each for at, each in enumerate(train) if train[:at].count(each) >= wheels.get(each, 0)]


def matches(cutter, order):
    return all(cutter[field] == order[field] for field in ["module_mm", "angle_degrees"])


@functools.cache
def exact(number):
    return Decimal(str(number))


def pitch_diameter(order):
    return order["teeth"] * exact(order["module_mm"])


def least_diameter(order):
    degrees = order["helix"]["degrees"] if "helix" in order else 0
    return round(pitch_diameter(order) / Decimal(math.cos(math.radians(degrees))), 4)


def is_large_enough(machine, order):
    return pitch_diameter(order) <= exact(machine["max_diameter_mm"]) and all(
        order[field] <= machine[f"max_{field}"] for field in ["diameter_mm", "module_mm"]
    )


def lacks_differential(machine, order):
    return "helix" in order and "differential" not in machine


def takes(machine, order):
    return is_large_enough(machine, order) and not lacks_differential(machine, order)


@functools.cache
def trains_for_teeth(teeth, numerator, denominator):
    return TRAINS_BY_RATIO[Fraction(numerator, denominator) / teeth]


def exact_trains(machine, order):
    return trains_for_teeth(order["teeth"], **machine["constant"])


@functools.cache
def trains_for_helix(degrees, tolerance, module, numerator, denominator):
    found = {}
    for trains in filter(None, TRAINS_BY_RATIO.values()):
        a, b, c, d = trains[0]
        sine = a / b * c / d * module / (numerator / denominator)
        if sine <= 1:
            angle = round(Decimal(math.degrees(math.asin(sine))), 6)
            if abs(angle - exact(degrees)) <= exact(tolerance):
                found.update(dict.fromkeys(trains, angle))
    return found


def helix_trains(machine, order):
    """Returns the differential wheels that are within the tolerance, with the angle of each."""
    if "helix" not in order or "differential" not in machine:
        return {}
    helix, constant = order["helix"], machine["differential"]["constant"]
    tolerance = helix.get("tolerance_degrees", 0.002)
    return trains_for_helix(helix["degrees"], tolerance, order["module_mm"], **constant)


def fits(train, machine_or_differential):
    (a, b, c, d), room = train, machine_or_differential["clearance"]
    return (
        room["min_wheel"] <= min(train) <= max(train) <= room["max_wheel"]
        and room["min_first_pair"] <= a + b <= room["max_first_pair"]
        and room["min_second_pair"] <= c + d <= room["max_second_pair"]
        and a + b >= c + room["shaft_margin"]
        and c + d >= b + room["shaft_margin"]
    )


def all_setups(machine_id, order):
    machine, differentials = machines[machine_id], {(0, ())}
    if "helix" in order:
        differentials = {
            (abs(angle - exact(order["helix"]["degrees"])), choice_of(train))
            for train, angle in helix_trains(machine, order).items()
            if fits(train, machine["differential"])
        }
    indexes = {choice_of(train) for train in exact_trains(machine, order) if fits(train, machine)}
    return [Setup(machine_id, index, *each) for index in indexes for each in differentials]


def mismatches(mount, order):
    index, differential = trains_of(mount)
    machine, cutter = machines[mount["machine_id"]], cutters[mount["cutter_id"]]
    return {
        "wrong_cutter": not matches(cutter, order),
        "gear_too_large": not is_large_enough(machine, order),
        "no_differential": lacks_differential(machine, order),
        "wrong_ratio": index not in exact_trains(machine, order),
        "wrong_helix": (differential or "helix" in order)
        and differential not in helix_trains(machine, order),
        "no_clearance": not fits(index, machine)
        or (differential and not fits(differential, machine.get("differential", machine))),
    }


def spoiled_by(mount, corrected):
    """Returns why a mount would be wrong for its order after this correction."""
    mounted_for = orders[mount["order_id"]]
    was, now = (order.get("helix", {}).get("hand") for order in [mounted_for, corrected])
    faults = {**mismatches(mount, corrected), "other_hand": was != now}
    return {code for code, applies in faults.items() if applies}


def first_fault(mount, free):
    faults = {
        "machine_in_use": holders("machine_id", mount["machine_id"]),
        "cutter_in_use": holders("cutter_id", mount["cutter_id"]),
        **mismatches(mount, orders[mount["order_id"]]),
        "wheels_not_free": lacks(sum(trains_of(mount), ()), free),
    }
    return next((code for code, applies in faults.items() if applies), None)
