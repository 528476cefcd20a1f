"""Compares what the server shows with the model."""
import itertools

from client import call

from .draws import rng
from .model import (
    Miss, Setup, all_setups, choice_of, cutters, exact, fits, helix_trains, holders, in_use, lacks,
    machines, matches, orders, owned, takes, trains_of,
)
from .reach import seen


def check_shelf():
    free = owned - in_use()
    assert call("GET", "/wheels")["items"] == [
        {"teeth": teeth, "copies": owned[teeth], "free": free[teeth]} for teeth in sorted(owned)
    ]


def as_read(id):
    order = {"id": id, **orders[id]}
    if "helix" in order:
        order["helix"] = {"tolerance_degrees": 0.002, **order["helix"]}
    return order


def check_orders():
    assert call("GET", "/orders")["items"] == [as_read(id) for id in orders]


def check_setups(order_id):
    order, limit, busy = orders[order_id], rng.choice([None, 1, 2, 200]), in_use()
    answer = call("GET", f"/orders/{order_id}/setups" + (f"?per_machine={limit}" if limit else ""))
    kind = "helical" if "helix" in order else "spur"
    seen[kind, answer["outcome"], answer.get("waiting_would_do")] += 1

    matching = [id for id in cutters if matches(cutters[id], order)]
    usable = [id for id in machines if takes(machines[id], order)]
    if not matching or not usable:
        assert answer == {"outcome": "no_machine" if matching else "no_cutter"}, answer
        return

    cutter_id = min(matching, key=lambda id: bool(holders("cutter_id", id)))
    free = owned - busy
    lacking = {
        setup: lacks(setup.index + setup.differential, free)
        for id in usable
        for setup in all_setups(id, order)
    }

    def read(shown):
        id, (index, differential) = shown["machine_id"], trains_of(shown)
        helix, deviation = {}, 0
        assert fits(index, machines[id]), answer
        if "helix" in order:
            angle = helix_trains(machines[id], order)[differential]
            deviation = abs(angle - exact(order["helix"]["degrees"]))
            helix = {
                "differential_wheels": shown["differential_wheels"],
                "helix_degrees": float(angle),
            }
            assert fits(differential, machines[id]["differential"]), answer
        assert shown == {
            "machine_id": id,
            "machine": machines[id]["name"],
            "machine_is_free": not holders("machine_id", id),
            "cutter_id": cutter_id,
            "cutter": cutters[cutter_id]["name"],
            "cutter_is_free": not holders("cutter_id", cutter_id),
            "wheels": shown["wheels"],
            **helix,
        }, answer
        return Setup(id, choice_of(index), deviation, choice_of(differential))

    on_shelf = sorted(setup for setup, short in lacking.items() if not short)
    ready = [min(same) for _, same in itertools.groupby(on_shelf, lambda setup: setup[:2])]
    would_do = {
        Miss(short[0] not in busy, bool(holders("machine_id", setup.machine_id)), setup)
        for setup, short in lacking.items()
        if len(short) == 1
    }
    can_wait = any(not lacks(setup.index + setup.differential, owned) for setup in lacking)
    if ready:
        shown = [each for id in usable for each in [r for r in ready if r[0] == id][: limit or 10]]
        assert (answer["outcome"], answer["total"]) == ("setups", len(ready)), answer
        assert [read(setup) for setup in answer["setups"]] == shown, answer
        seen["a list cut at the default"] += not limit and len(shown) < len(ready)
        seen["a list with several machines"] += shown[0][0] != shown[-1][0]
        seen["a newer cutter that's free"] += cutter_id != matching[0]
        seen["a list at 14.5 degrees"] += order["angle_degrees"] == 14.5
        seen["index wheels that take the nearest"] += any(
            other[0] == shown[0][0] and other.deviation < shown[0].deviation for other in ready
        )
        seen["a tie for the nearest"] += sum(other[:3] == shown[0][:3] for other in on_shelf) > 1
    elif would_do:
        teeth, first = answer["teeth"], min(would_do)
        assert answer["outcome"] == "missing_wheel", answer
        assert read(answer["setup"]) == first.setup and lacking[first.setup] == [teeth], answer
        assert (answer["owned"], answer["in_use"]) == (owned[teeth], busy[teeth]), answer
        assert answer["waiting_would_do"] == can_wait, answer
        seen["a missing differential wheel"] += teeth not in first.setup.index
        for other in would_do:
            if other.is_to_buy == first.is_to_buy and other.setup[0] < first.setup[0]:
                seen["a free machine before an older one", first.is_to_buy] += 1
            seen["a wheel in use before a free machine"] += first.is_busy and not other.is_busy
    else:
        assert answer == {"outcome": "no_wheels", "waiting_would_do": can_wait}, answer
