#!/usr/bin/env python3
"""Makes random changes to a shop with several machines, cutters and mounts, and after each one
compares the built server with a model. The model follows README.md and NOTES.md, and tries every
train. Its argument is the number of rounds, each of which has every kind of shop."""
import functools
import itertools
import math
import operator
import random
import re
import sys
from collections import Counter, defaultdict, namedtuple
from decimal import Decimal
from fractions import Fraction

from client import call, refusal, running_server, send

ROUNDS = int(sys.argv[1]) if len(sys.argv) > 1 else 2
SIZES = range(6, 25)
MODULES, ANGLES, DIAMETERS = [1.75, 2], [14.5, 20], [100, 100.0001, 250]
CONSTANTS = [(6, 1), (12, 1), (15, 2), (20, 6)]

# Many trains cut 30 degrees exactly, and so tie.
HELICES, TOLERANCES = [7.5, 15, 23.4567, 30], [None, 0.01, 0.05]
OTHER_HAND = {"left": "right", "right": "left"}

TRAINS_BY_RATIO = defaultdict(list)
for a, b, c, d in itertools.product(SIZES, repeat=4):
    TRAINS_BY_RATIO[Fraction(a, b) * Fraction(c, d)].append((a, b, c, d))

rng = random.Random(1)
names = (f"No. {number}" for number in itertools.count(10**6, -1))  # Not in the order of the ids.
seen = Counter()  # What the run has reached.

# What was sent, by id, oldest first. Nothing in them but the ids comes from the server.
owned, cutters, machines, orders, mounts = Counter(), {}, {}, {}, {}
RECORDS = {"/cutters": cutters, "/machines": machines, "/orders": orders, "/mounts": mounts}


# ## The model

# A choice of index wheels, and of differential wheels or () for a spur. Of those that share a
# machine and index wheels, the least is the one that's shown.
Setup = namedtuple("Setup", "machine_id index deviation differential")

# A setup that lacks one wheel. The least is the one that's named.
Miss = namedtuple("Miss", "is_to_buy is_busy setup")


def train_of(record, field="wheels"):
    return operator.itemgetter(*"abcd")(record[field]) if field in record else ()


def trains_of(record):
    return train_of(record), train_of(record, "differential_wheels")


@functools.cache
def choice_of(train):
    return (*sorted(train[0::2]), *sorted(train[1::2]))


def in_use():
    return Counter(wheel for mount in mounts.values() for wheel in sum(trains_of(mount), ()))


def holders(field, id):
    return [mount_id for mount_id, mount in mounts.items() if mount[field] == id]


def is_held(field, id):
    return any(mount[field] == id for mount in mounts.values())


def lacks(train, wheels):
    return [each for at, each in enumerate(train) if train[:at].count(each) >= wheels.get(each, 0)]


def matches(cutter, order):
    return all(cutter[field] == order[field] for field in ["module_mm", "angle_degrees"])


@functools.cache
def exact(number):
    return Decimal(str(number))


def pitch_diameter(order):
    return order["teeth"] * exact(order["module_mm"])


def least_diameter(order):
    degrees = order["helix"]["degrees"] if "helix" in order else 0
    return round(pitch_diameter(order) / Decimal(math.cos(math.radians(degrees))), 4)


def is_large_enough(machine, order):
    return pitch_diameter(order) <= exact(machine["max_diameter_mm"]) and all(
        order[field] <= machine[f"max_{field}"] for field in ["diameter_mm", "module_mm"]
    )


def lacks_differential(machine, order):
    return "helix" in order and "differential" not in machine


def takes(machine, order):
    return is_large_enough(machine, order) and not lacks_differential(machine, order)


@functools.cache
def trains_for_teeth(teeth, numerator, denominator):
    return TRAINS_BY_RATIO[Fraction(numerator, denominator) / teeth]


def exact_trains(machine, order):
    return trains_for_teeth(order["teeth"], **machine["constant"])


@functools.cache
def trains_for_helix(degrees, tolerance, module, numerator, denominator):
    found = {}
    for trains in filter(None, TRAINS_BY_RATIO.values()):
        a, b, c, d = trains[0]
        sine = a / b * c / d * module / (numerator / denominator)
        if sine <= 1:
            angle = round(Decimal(math.degrees(math.asin(sine))), 6)
            if abs(angle - exact(degrees)) <= exact(tolerance):
                found.update(dict.fromkeys(trains, angle))
    return found


def helix_trains(machine, order):
    """Returns the differential wheels that are within the tolerance, with the angle of each."""
    if "helix" not in order or "differential" not in machine:
        return {}
    helix, constant = order["helix"], machine["differential"]["constant"]
    tolerance = helix.get("tolerance_degrees", 0.002)
    return trains_for_helix(helix["degrees"], tolerance, order["module_mm"], **constant)


def fits(train, machine_or_differential):
    (a, b, c, d), room = train, machine_or_differential["clearance"]
    return (
        room["min_wheel"] <= min(train) <= max(train) <= room["max_wheel"]
        and room["min_first_pair"] <= a + b <= room["max_first_pair"]
        and room["min_second_pair"] <= c + d <= room["max_second_pair"]
        and a + b >= c + room["shaft_margin"]
        and c + d >= b + room["shaft_margin"]
    )


def all_setups(machine_id, order):
    machine, differentials = machines[machine_id], {(0, ())}
    if "helix" in order:
        differentials = {
            (abs(angle - exact(order["helix"]["degrees"])), choice_of(train))
            for train, angle in helix_trains(machine, order).items()
            if fits(train, machine["differential"])
        }
    indexes = {choice_of(train) for train in exact_trains(machine, order) if fits(train, machine)}
    return [Setup(machine_id, index, *each) for index in indexes for each in differentials]


def mismatches(mount, order):
    index, differential = trains_of(mount)
    machine, cutter = machines[mount["machine_id"]], cutters[mount["cutter_id"]]
    return {
        "wrong_cutter": not matches(cutter, order),
        "gear_too_large": not is_large_enough(machine, order),
        "no_differential": lacks_differential(machine, order),
        "wrong_ratio": index not in exact_trains(machine, order),
        "wrong_helix": (differential or "helix" in order)
        and differential not in helix_trains(machine, order),
        "no_clearance": not fits(index, machine)
        or (differential and not fits(differential, machine.get("differential", machine))),
    }


def spoiled_by(mount, corrected):
    """Returns why a mount would be wrong for its order after this correction."""
    mounted_for = orders[mount["order_id"]]
    was, now = (order.get("helix", {}).get("hand") for order in [mounted_for, corrected])
    faults = {**mismatches(mount, corrected), "other_hand": was != now}
    return {code for code, applies in faults.items() if applies}


def first_fault(mount, free):
    faults = {
        "machine_in_use": is_held("machine_id", mount["machine_id"]),
        "cutter_in_use": is_held("cutter_id", mount["cutter_id"]),
        **mismatches(mount, orders[mount["order_id"]]),
        "wheels_not_free": lacks(sum(trains_of(mount), ()), free),
    }
    return next((code for code, applies in faults.items() if applies), None)


# ## What the server shows

def check_shelf():
    free = owned - in_use()
    assert call("GET", "/wheels")["items"] == [
        {"teeth": teeth, "copies": owned[teeth], "free": free[teeth]} for teeth in sorted(owned)
    ]


def as_read(id):
    order = {"id": id, **orders[id]}
    if "helix" in order:
        order["helix"] = {"tolerance_degrees": 0.002, **order["helix"]}
    return order


def check_orders():
    assert call("GET", "/orders")["items"] == [as_read(id) for id in orders]


def check_setups(order_id):
    order, limit, busy = orders[order_id], rng.choice([None, 1, 2, 200]), in_use()
    answer = call("GET", f"/orders/{order_id}/setups" + (f"?per_machine={limit}" if limit else ""))
    kind = "helical" if "helix" in order else "spur"
    seen[kind, answer["outcome"], answer.get("waiting_would_do")] += 1

    matching = [id for id in cutters if matches(cutters[id], order)]
    usable = [id for id in machines if takes(machines[id], order)]
    if not matching or not usable:
        assert answer == {"outcome": "no_machine" if matching else "no_cutter"}, answer
        return

    cutter_id = min(matching, key=lambda id: is_held("cutter_id", id))
    free = owned - busy
    lacking = {
        setup: lacks(setup.index + setup.differential, free)
        for id in usable
        for setup in all_setups(id, order)
    }

    def read(shown):
        id, (index, differential) = shown["machine_id"], trains_of(shown)
        helix, deviation = {}, 0
        assert fits(index, machines[id]), answer
        if "helix" in order:
            angle = helix_trains(machines[id], order)[differential]
            deviation = abs(angle - exact(order["helix"]["degrees"]))
            helix = {
                "differential_wheels": shown["differential_wheels"],
                "helix_degrees": float(angle),
            }
            assert fits(differential, machines[id]["differential"]), answer
        assert shown == {
            "machine_id": id,
            "machine": machines[id]["name"],
            "machine_is_free": not is_held("machine_id", id),
            "cutter_id": cutter_id,
            "cutter": cutters[cutter_id]["name"],
            "cutter_is_free": not is_held("cutter_id", cutter_id),
            "wheels": shown["wheels"],
            **helix,
        }, answer
        return Setup(id, choice_of(index), deviation, choice_of(differential))

    on_shelf = sorted(setup for setup, short in lacking.items() if not short)
    ready = [min(same) for _, same in itertools.groupby(on_shelf, lambda setup: setup[:2])]
    would_do = {
        Miss(short[0] not in busy, is_held("machine_id", setup.machine_id), setup)
        for setup, short in lacking.items()
        if len(short) == 1
    }
    can_wait = any(not lacks(setup.index + setup.differential, owned) for setup in lacking)
    if ready:
        shown = [each for id in usable for each in [r for r in ready if r[0] == id][: limit or 10]]
        assert (answer["outcome"], answer["total"]) == ("setups", len(ready)), answer
        assert [read(setup) for setup in answer["setups"]] == shown, answer
        seen["a list cut at the default"] += not limit and len(shown) < len(ready)
        seen["a list with several machines"] += shown[0][0] != shown[-1][0]
        seen["a newer cutter that's free"] += cutter_id != matching[0]
        seen["a list at 14.5 degrees"] += order["angle_degrees"] == 14.5
        seen["index wheels that take the nearest"] += any(
            other[0] == shown[0][0] and other.deviation < shown[0].deviation for other in ready
        )
        seen["a tie for the nearest"] += sum(other[:3] == shown[0][:3] for other in on_shelf) > 1
    elif would_do:
        teeth, first = answer["teeth"], min(would_do)
        assert answer["outcome"] == "missing_wheel", answer
        assert read(answer["setup"]) == first.setup and lacking[first.setup] == [teeth], answer
        assert (answer["owned"], answer["in_use"]) == (owned[teeth], busy[teeth]), answer
        assert answer["waiting_would_do"] == can_wait, answer
        seen["a missing differential wheel"] += teeth not in first.setup.index
        for other in would_do:
            if other.is_to_buy == first.is_to_buy and other.setup[0] < first.setup[0]:
                seen["a free machine before an older one", first.is_to_buy] += 1
            seen["a wheel in use before a free machine"] += first.is_busy and not other.is_busy
    else:
        assert answer == {"outcome": "no_wheels", "waiting_would_do": can_wait}, answer


# ## Changes

def change_unless(in_the_way, code, method, path, body=None):
    """The change has to be refused exactly if any of these mounts is in the way, and then to name
    the oldest."""
    reply = (refusal if in_the_way else call)(method, path, body)
    if in_the_way:
        oldest = min(in_the_way)
        assert reply.get("code") == code, (method, path, reply)
        assert re.findall(r"mount (\d+)", reply["error"]) == [str(oldest)], (oldest, reply)
        assert machines[mounts[oldest]["machine_id"]]["name"] in reply["error"], reply
        seen[method, code] += 1
        seen["several mounts in the way"] += len(in_the_way) > 1
        seen["an older mount that isn't in the way"] += oldest != min(mounts)
    return reply


def add(path, record):
    RECORDS[path][call("POST", path, record)["id"]] = record


def remove(path, id):
    kind = path[1:-1]
    in_the_way = [] if kind == "mount" else holders(f"{kind}_id", id)
    change_unless(in_the_way, f"{kind}_in_use", "DELETE", f"{path}/{id}")
    if not in_the_way:
        del RECORDS[path][id]


def random_tooth():
    return {"module_mm": rng.choice(MODULES), "angle_degrees": rng.choice(ANGLES)}


def random_constant_and_clearance():
    numerator, denominator = rng.choice(CONSTANTS)
    return {
        "constant": {"numerator": numerator, "denominator": denominator},
        "clearance": {
            "min_wheel": rng.randint(6, 9), "max_wheel": rng.randint(19, 24),
            "min_first_pair": rng.randint(12, 26), "max_first_pair": rng.randint(30, 48),
            "min_second_pair": rng.randint(12, 26), "max_second_pair": rng.randint(30, 48),
            "shaft_margin": rng.randint(0, 9),
        },
    }


def random_machine():
    return {
        "name": next(names),
        "max_diameter_mm": rng.choice(DIAMETERS),
        "max_module_mm": rng.choice(MODULES + [5]),
        **random_constant_and_clearance(),
        **({"differential": random_constant_and_clearance()} if rng.random() < 0.7 else {}),
    }


def random_helix(degrees):
    helix = {"degrees": degrees, "hand": rng.choice(list(OTHER_HAND))}
    tolerance = rng.choice(TOLERANCES)
    return {**helix, "tolerance_degrees": tolerance} if tolerance else helix


def random_order(share_of_helices):
    order = {"teeth": rng.randint(2, 19), "diameter_mm": rng.choice(DIAMETERS), **random_tooth()}
    if rng.random() < share_of_helices:
        order["helix"] = random_helix(rng.choice(HELICES))
    return order


def random_cutter():
    return {"name": next(names), **random_tooth()}


def set_copies(teeth, copies):
    using = [id for id, mount in mounts.items() if teeth in sum(trains_of(mount), ())]
    in_the_way = using if copies < in_use()[teeth] else []
    if copies:
        change_unless(in_the_way, "wheel_in_use", "PUT", f"/wheels/{teeth}", {"copies": copies})
    elif teeth in owned:
        change_unless(in_the_way, "wheel_in_use", "DELETE", f"/wheels/{teeth}")
    if not in_the_way:
        owned[teeth] = copies
        if not copies:
            del owned[teeth]


def correct_machine():
    id, machine = rng.choice(list(machines)), random_machine()
    change_unless(holders("machine_id", id), "machine_in_use", "PUT", f"/machines/{id}", machine)
    if not is_held("machine_id", id):
        machines[id] = machine


def correct_order(share_of_helices):
    """Changes one field, so that a mounted setup is sometimes still right."""
    id, other = rng.choice(list(orders)), random_order(share_of_helices)
    field = rng.choice(["teeth", "module_mm", "angle_degrees", "diameter_mm", "helix"])
    order = {name: value for name, value in orders[id].items() if name != field}
    if field in other:
        order[field] = other[field]
    send_correction(id, order)


def reverse_hand(id):
    helix = orders[id]["helix"]
    send_correction(id, {**orders[id], "helix": {**helix, "hand": OTHER_HAND[helix["hand"]]}})


def send_correction(id, order):
    held = {each: spoiled_by(mounts[each], order) for each in holders("order_id", id)}
    faults = set().union(*held.values())
    in_the_way = [each for each in held if held[each]]
    reply = change_unless(in_the_way, "order_in_use", "PUT", f"/orders/{id}", order)
    if faults:
        seen.update(("a correction that's stopped", code) for code in faults)
        seen["only the hand is in the way"] += faults == {"other_hand"}
    else:
        seen["a mounted order that's corrected"] += bool(held) and order != orders[id]
        seen["a helix that's added or removed"] += ("helix" in order) != ("helix" in orders[id])
        orders[id] = order
        assert reply == as_read(id), reply


def random_wheels(right):
    train = rng.choice(right) if right and rng.random() < 0.9 else rng.choices(SIZES, k=4)
    return dict(zip("abcd", train))


def random_mount():
    order_id, machine_id, cutter_id = (rng.choice(list(ids)) for ids in [orders, machines, cutters])
    machine, order = machines[machine_id], orders[order_id]
    mount = {"order_id": order_id, "machine_id": machine_id, "cutter_id": cutter_id}
    mount["wheels"] = random_wheels(exact_trains(machine, order))
    if "helix" in order:
        mount["differential_wheels"] = random_wheels(list(helix_trains(machine, order)))
    return mount


def try_mounts():
    """Sends a mount that's valid, if it finds one, after one of each kind that isn't."""
    free = owned - in_use()
    by_fault = {first_fault(mount, free): mount for mount in (random_mount() for _ in range(800))}
    valid = by_fault.pop(None, None)
    for code, mount in by_fault.items():
        assert refusal("POST", "/mounts", mount)["code"] == code, mount
        seen[code] += 1
    if valid:
        add("/mounts", valid)
        seen["three mounts at once"] += len(mounts) >= 3
        seen["a helical mount"] += "differential_wheels" in valid


def try_order_near_least_diameter(is_helical):
    order = {"teeth": rng.randint(2, 199), "module_mm": rng.randint(1, 10**6) / 10**4}
    if is_helical:  # A helix can double the diameter, which has to stay within its limit.
        helix = random_helix(rng.randint(10**4, 60 * 10**4) / 10**4)
        order = {**order, "teeth": order["teeth"] // 2, "helix": helix}
    least = least_diameter(order)
    diameter = least + rng.choice([-1, 0, 1]) * Decimal("0.0001")
    status, reply = send("POST", "/orders", {**order, "diameter_mm": float(diameter)})
    assert status == (400 if diameter < least else 201), (order, diameter, reply)
    if diameter < least:
        assert reply["field"] == "diameter_mm" and f" {least:.4f} " in reply["error"], reply
        seen["a diameter that's too small", is_helical] += 1
    else:
        call("DELETE", f"/orders/{reply['id']}")
        seen["the least diameter", is_helical] += diameter == least
    assert call("GET", "/orders")["items"] == []


def run_shop(share_of_sizes, share_of_helices):
    for teeth in rng.sample(SIZES, len(SIZES)):
        set_copies(teeth, rng.randint(1, 3) if rng.random() < share_of_sizes else 0)
    makers = {
        "/cutters": random_cutter,
        "/machines": random_machine,
        "/orders": lambda: random_order(share_of_helices),
    }
    for path in ["/cutters"] * 6 + ["/machines"] * 4 + ["/orders"] * 4:
        add(path, makers[path]())

    for _ in range(25):
        step = rng.choice(["/mounts", "wheel", "correct", *makers] + ["mount"] * 4)
        if step == "mount":
            try_mounts()
        elif step == "wheel":
            set_copies(rng.choice([*SIZES, *in_use().elements()]), rng.randint(0, 3))
        elif step == "correct":
            correct_machine()
        elif RECORDS[step]:
            remove(step, rng.choice(list(RECORDS[step])))
            if step in makers:
                add(step, makers[step]())

        correct_order(share_of_helices)
        if helical := [id for id in orders if "helix" in orders[id]]:
            reverse_hand(rng.choice(helical))
        check_shelf()
        check_orders()
        for order_id in orders:
            check_setups(order_id)

    # Whatever is mounted now has to hold all that it uses.
    for teeth, copies in in_use().items():
        for fewer in range(copies):
            set_copies(teeth, fewer)
    for path in [*makers, "/mounts", *makers]:
        for id in list(RECORDS[path]):
            remove(path, id)


with running_server():
    # A half-stocked shop is the likeliest both to have mounts and to lack one wheel.
    for share_of_sizes in [0.3, 0.5, 0.7, 1] * ROUNDS + [0.5] * 3 * ROUNDS:
        run_shop(share_of_sizes, 0)
    for share_of_sizes in [0.5, 0.7, 0.85, 1] * ROUNDS:
        run_shop(share_of_sizes, 0.7)
    for is_helical in [False, True] * 100:
        try_order_near_least_diameter(is_helical)

print(seen)
for case in [
    *(
        (kind, *outcome)
        for kind in ["spur", "helical"]
        for outcome in [
            ("setups", None), ("no_cutter", None), ("no_machine", None),
            ("missing_wheel", True), ("missing_wheel", False),
            ("no_wheels", True), ("no_wheels", False),
        ]
    ),
    "a list cut at the default", "a list with several machines", "a newer cutter that's free",
    "a list at 14.5 degrees", "three mounts at once", "machine_in_use", "cutter_in_use",
    "wrong_cutter", "gear_too_large", "wrong_ratio", "no_clearance", "wheels_not_free",
    *itertools.product(["a diameter that's too small", "the least diameter"], [False, True]),
    "a wheel in use before a free machine",
    ("a free machine before an older one", False), ("a free machine before an older one", True),
    "a helical mount", "no_differential", "wrong_helix", "index wheels that take the nearest",
    "a tie for the nearest", "a missing differential wheel",
    "a mounted order that's corrected", "a helix that's added or removed",
    "only the hand is in the way", "several mounts in the way",
    "an older mount that isn't in the way", ("DELETE", "cutter_in_use"),
    *itertools.product(["PUT", "DELETE"], ["order_in_use", "machine_in_use", "wheel_in_use"]),
    *(
        ("a correction that's stopped", code)
        for code in ["wrong_cutter", "gear_too_large", "wrong_ratio", "wrong_helix"]
    ),
]:
    assert seen[case], f"the run never reached {case}"
