#!/usr/bin/env python3
"""Runs the built server against a brute-force search, and then on the largest shops allowed."""
import contextlib
import itertools
import random
import time
from collections import Counter
from concurrent.futures import ThreadPoolExecutor
from fractions import Fraction

from client import call, refusal, running_server


def machine(name, constant, wheels, pairs, margin):
    return {
        "name": name,
        "constant": {"numerator": constant.numerator, "denominator": constant.denominator},
        "max_diameter_mm": 20000,
        "max_module_mm": 100,
        "clearance": {
            "min_wheel": wheels[0], "max_wheel": wheels[1],
            "min_first_pair": pairs[0], "max_first_pair": pairs[1],
            "min_second_pair": pairs[0], "max_second_pair": pairs[1],
            "shaft_margin": margin,
        },
    }


def add_order(teeth, helix=None):
    diameter = 20000 if helix else 2 * teeth
    order = {"teeth": teeth, "module_mm": 2, "diameter_mm": diameter, "helix": helix}
    return call("POST", "/orders", order)["id"]


def add_cutter(name):
    return call("POST", "/cutters", {"name": name, "module_mm": 2, "angle_degrees": 20})["id"]


def train_of(setup):
    return tuple(setup["wheels"][place] for place in "abcd")


def choice_of(train):
    return sorted(train[0::2]), sorted(train[1::2])


def agrees_with_brute_force():
    constant, sizes = Fraction(15, 2), range(10, 35)
    trains_by_teeth = {}
    for a, b, c, d in itertools.product(sizes, repeat=4):
        if 25 <= a + b <= 60 and 25 <= c + d <= 60 and a + b >= c + 8 and c + d >= b + 8:
            trains_by_teeth.setdefault(constant / Fraction(a * c, b * d), []).append((a, b, c, d))

    machine_id = call("POST", "/machines", machine("Small", constant, (10, 34), (25, 60), 8))["id"]
    cutter_id = add_cutter("Small")
    owned = Counter(random.Random(1).choices(sizes, k=14))
    for teeth, copies in owned.items():
        call("PUT", f"/wheels/{teeth}", {"copies": copies})

    outcomes, in_use, mount = Counter(), Counter(), None
    for teeth in list(range(2, 40)) * 2:
        free, order_id = owned - in_use, add_order(teeth)
        lacks = {t: list((Counter(t) - free).elements()) for t in trains_by_teeth.get(teeth, [])}
        ready = [train for train in lacks if not lacks[train]]
        would_do = [train for train in lacks if len(lacks[train]) == 1]
        owns = any(not Counter(train) - owned for train in lacks)

        answer = call("GET", f"/orders/{order_id}/setups?per_machine=200")
        outcomes[answer["outcome"]] += 1
        if ready:
            listed = [train_of(setup) for setup in answer["setups"]]
            assert set(listed) <= set(ready) and answer["total"] == len(listed), answer
            assert all(sum(choice_of(t) == choice_of(u) for u in listed) == 1 for t in ready), answer
            if mount:
                call("DELETE", f"/mounts/{mount['id']}")
            ids = {"order_id": order_id, "machine_id": machine_id, "cutter_id": cutter_id}
            mount = call("POST", "/mounts", {**ids, "wheels": answer["setups"][0]["wheels"]})
            in_use = Counter(listed[0])
        elif would_do:
            assert lacks[train_of(answer["setup"])] == [answer["teeth"]], answer
            to_wait_for = [train for train in would_do if lacks[train][0] in in_use]
            first = min(map(choice_of, to_wait_for or would_do))
            assert choice_of(train_of(answer["setup"])) == first, answer
            assert answer["waiting_would_do"] == owns, answer
        else:
            assert answer == {"outcome": "no_wheels", "waiting_would_do": owns}, answer

    assert set(outcomes) == {"setups", "missing_wheel", "no_wheels"}, outcomes
    call("DELETE", f"/mounts/{mount['id']}")
    call("DELETE", f"/machines/{machine_id}")


def timed_search(teeth, helix=None, within=None):
    path, began = f"/orders/{add_order(teeth, helix)}/setups?per_machine=200", time.monotonic()
    answer = call("GET", path)
    seconds = time.monotonic() - began
    print(f"{teeth} teeth, {helix or 'spur'}: {answer['outcome']} in {seconds:.2f} s")
    assert within is None or seconds < within
    return answer


def restock(sizes, copies):
    for wheel in call("GET", "/wheels")["items"]:
        call("DELETE", f"/wheels/{wheel['teeth']}")
    for teeth in sizes:
        call("PUT", f"/wheels/{teeth}", {"copies": copies})


def widest_machine(number):
    # With a constant of 1, no pair of drivers is ruled out early, which is the slowest case.
    return machine(f"Large {number}", Fraction(1), (1, 300), (2, 600), 0)


@contextlib.contextmanager
def one_order_on_every_machine(machine_ids):
    """Yields the order's id and its mounts, which are taken off afterwards."""
    order_id, wheels = add_order(1), dict.fromkeys("abcd", 40)
    mounts = []
    for id in machine_ids:
        ids = {"order_id": order_id, "machine_id": id, "cutter_id": add_cutter(f"Large {id}")}
        mounts.append(call("POST", "/mounts", {**ids, "wheels": wheels}))

    yield order_id, mounts
    for mount in mounts:
        call("DELETE", f"/mounts/{mount['id']}")
        call("DELETE", f"/cutters/{mount['cutter_id']}")


LARGEST_CORRECTION = {"customer": "ä" * 100, "teeth": 1, "module_mm": 2, "diameter_mm": 20000}


def corrects_an_order_on_every_machine(order_id, mounts):
    began = time.monotonic()
    reply = call("PUT", f"/orders/{order_id}", LARGEST_CORRECTION)
    print(f"a correction on {len(mounts)} machines: {time.monotonic() - began:.2f} s")
    assert reply == {"id": order_id, "angle_degrees": 20, **LARGEST_CORRECTION}, reply


def each_refusal_names_its_mount(order_id, mounts):
    last, began = mounts[-1], time.monotonic()
    for number, request in [
        (0, ("PUT", f"/orders/{order_id}", {**LARGEST_CORRECTION, "teeth": 2})),
        (0, ("DELETE", f"/orders/{order_id}")),
        (0, ("PUT", "/wheels/40", {"copies": 399})),
        (0, ("DELETE", "/wheels/40")),
        (99, ("PUT", f"/machines/{last['machine_id']}", widest_machine(100))),
        (99, ("DELETE", f"/machines/{last['machine_id']}")),
        (99, ("DELETE", f"/cutters/{last['cutter_id']}")),
    ]:
        assert f"mount {mounts[number]['id']} off Large {number} " in refusal(*request)["error"]
    print(f"seven refusals among {len(mounts)} mounts: {time.monotonic() - began:.2f} s")


def answers_for_the_largest_shop():
    ids = [call("POST", "/machines", widest_machine(i))["id"] for i in range(100)]
    assert timed_search(1)["outcome"] == "setups"

    restock([], 0)
    assert timed_search(1)["outcome"] == "no_wheels"

    restock(range(1, 301), 1000)
    assert timed_search(9973)["outcome"] == "no_wheels"
    assert timed_search(10000)["outcome"] == "setups"
    with ThreadPoolExecutor(4) as pool:
        for answer in pool.map(timed_search, [1] * 4):
            assert len(answer["setups"]) == 100 * 200

    with one_order_on_every_machine(ids) as (order_id, mounts):
        corrects_an_order_on_every_machine(order_id, mounts)
        each_refusal_names_its_mount(order_id, mounts)
    for id in ids:
        call("DELETE", f"/machines/{id}")


def add_machines_with_differentials(numbers):
    for number in numbers:
        record = widest_machine(number)
        differential = {"constant": {"numerator": 6 + number}, "clearance": record["clearance"]}
        call("POST", "/machines", {**record, "differential": differential})


def answers_for_helices_in_time():
    wide = {"degrees": 15, "hand": "left", "tolerance_degrees": 0.05}
    narrow = {"degrees": 59.4321, "hand": "left", "tolerance_degrees": 0.0001}

    # With one copy of each size, the two trains compete for wheels.
    add_machines_with_differentials(range(20))
    restock(range(20, 120), 1)
    assert timed_search(1, wide, within=10)["outcome"] == "setups"
    assert timed_search(1, narrow, within=10)["outcome"] == "setups"
    restock(range(201, 301), 1)
    assert timed_search(1, narrow, within=10)["outcome"] == "missing_wheel"

    add_machines_with_differentials(range(20, 100))
    restock(range(1, 301), 1)
    assert len(timed_search(1, wide)["setups"]) == 100 * 200
    assert timed_search(1, narrow)["outcome"] == "setups"
    restock([1, 2, 150, 299, 300], 1)
    assert timed_search(1, wide)["outcome"] == "no_wheels"


with running_server():
    agrees_with_brute_force()
    answers_for_the_largest_shop()
    answers_for_helices_in_time()
