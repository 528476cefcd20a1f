"""Makes each change in both the server and the model, which have to agree on whether it's
refused."""
import re
from decimal import Decimal

from client import call, refusal, send

from .checks import as_read
from .draws import OTHER_HAND, random_helix, random_machine, random_mount, random_order, rng
from .model import (
    cutters, first_fault, holders, in_use, least_diameter, machines, mounts, orders, owned,
    spoiled_by, trains_of,
)
from .reach import seen

RECORDS = {"/cutters": cutters, "/machines": machines, "/orders": orders, "/mounts": mounts}


def change_unless(in_the_way, code, method, path, body=None):
    """The change has to be refused exactly if any of these mounts is in the way, and then to name
    the oldest."""
    reply = (refusal if in_the_way else call)(method, path, body)
    if in_the_way:
        oldest = min(in_the_way)
        assert reply.get("code") == code, (method, path, reply)
        assert re.findall(r"mount (\d+)", reply["error"]) == [str(oldest)], (oldest, reply)
        assert machines[mounts[oldest]["machine_id"]]["name"] in reply["error"], reply
        seen[method, code] += 1
        seen["several mounts in the way"] += len(in_the_way) > 1
        seen["an older mount that isn't in the way"] += oldest != min(mounts)
    return reply


def add(path, record):
    RECORDS[path][call("POST", path, record)["id"]] = record


def remove(path, id):
    kind = path[1:-1]
    in_the_way = [] if kind == "mount" else holders(f"{kind}_id", id)
    change_unless(in_the_way, f"{kind}_in_use", "DELETE", f"{path}/{id}")
    if not in_the_way:
        del RECORDS[path][id]


def set_copies(teeth, copies):
    using = [id for id, mount in mounts.items() if teeth in sum(trains_of(mount), ())]
    in_the_way = using if copies < in_use()[teeth] else []
    if copies:
        change_unless(in_the_way, "wheel_in_use", "PUT", f"/wheels/{teeth}", {"copies": copies})
    elif teeth in owned:
        change_unless(in_the_way, "wheel_in_use", "DELETE", f"/wheels/{teeth}")
    if not in_the_way:
        owned[teeth] = copies
        if not copies:
            del owned[teeth]


def correct_machine():
    id, machine = rng.choice(list(machines)), random_machine()
    change_unless(holders("machine_id", id), "machine_in_use", "PUT", f"/machines/{id}", machine)
    if not holders("machine_id", id):
        machines[id] = machine


def correct_order(share_of_helices):
    """Changes one field, so that a mounted setup is sometimes still right."""
    id, other = rng.choice(list(orders)), random_order(share_of_helices)
    field = rng.choice(["teeth", "module_mm", "angle_degrees", "diameter_mm", "helix"])
    order = {name: value for name, value in orders[id].items() if name != field}
    if field in other:
        order[field] = other[field]
    send_correction(id, order)


def reverse_hand(id):
    helix = orders[id]["helix"]
    send_correction(id, {**orders[id], "helix": {**helix, "hand": OTHER_HAND[helix["hand"]]}})


def send_correction(id, order):
    held = {each: spoiled_by(mounts[each], order) for each in holders("order_id", id)}
    faults = set().union(*held.values())
    in_the_way = [each for each in held if held[each]]
    reply = change_unless(in_the_way, "order_in_use", "PUT", f"/orders/{id}", order)
    if faults:
        seen.update(("a correction that's stopped", code) for code in faults)
        seen["only the hand is in the way"] += faults == {"other_hand"}
    else:
        seen["a mounted order that's corrected"] += bool(held) and order != orders[id]
        seen["a helix that's added or removed"] += ("helix" in order) != ("helix" in orders[id])
        orders[id] = order
        assert reply == as_read(id), reply


def try_mounts():
    """Sends a mount that's valid, if it finds one, after one of each kind that isn't."""
    free = owned - in_use()
    by_fault = {first_fault(mount, free): mount for mount in (random_mount() for _ in range(800))}
    valid = by_fault.pop(None, None)
    for code, mount in by_fault.items():
        assert refusal("POST", "/mounts", mount)["code"] == code, mount
        seen[code] += 1
    if valid:
        add("/mounts", valid)
        seen["three mounts at once"] += len(mounts) >= 3
        seen["a helical mount"] += "differential_wheels" in valid


def try_order_near_least_diameter(is_helical):
    order = {"teeth": rng.randint(2, 199), "module_mm": rng.randint(1, 10**6) / 10**4}
    if is_helical:  # A helix can double the diameter, which has to stay within its limit.
        helix = random_helix(rng.randint(10**4, 60 * 10**4) / 10**4)
        order = {**order, "teeth": order["teeth"] // 2, "helix": helix}
    least = least_diameter(order)
    diameter = least + rng.choice([-1, 0, 1]) * Decimal("0.0001")
    status, reply = send("POST", "/orders", {**order, "diameter_mm": float(diameter)})
    assert status == (400 if diameter < least else 201), (order, diameter, reply)
    if diameter < least:
        assert reply["field"] == "diameter_mm" and f" {least:.4f} " in reply["error"], reply
        seen["a diameter that's too small", is_helical] += 1
    else:
        call("DELETE", f"/orders/{reply['id']}")
        seen["the least diameter", is_helical] += diameter == least
    assert call("GET", "/orders")["items"] == []
