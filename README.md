# Gear Cutting Setups

An HTTP service for a gear shop, with its data in Postgres. The toolroom records its change gears, cutters and machines, and what's mounted. An estimator enters an order, and gets the setups that would cut it, or the one wheel that's missing.

## Running it
It needs Postgres 14 or later. This serves http://127.0.0.1:8080, on a development database:

    stet build
    export ADMIN_TOKEN=$(openssl rand -hex 16)
    kit/bin/with-database tmp/main &

For a real database, set `DATABASE_URL` and run the program by itself. It makes its own tables. `HOST` and `PORT` say where it listens.

Once it's up, record a shop, and ask about a gear with 37 teeth:

    api() { curl -s -w '\n' -H "Authorization: Bearer $ADMIN_TOKEN" "127.0.0.1:8080$@"; }
    for teeth in 24 40 50; do api /wheels/$teeth -X PUT --json '{"copies": 2}'; done
    api /cutters --json '{"name": "Hob m2", "module_mm": 2, "angle_degrees": 20}'
    api /machines --json '{"name": "Pfauter", "constant": {"numerator": 24},
      "max_diameter_mm": 400, "max_module_mm": 5,
      "clearance": {"min_wheel": 20, "max_wheel": 127, "shaft_margin": 15,
        "min_first_pair": 50, "max_first_pair": 180, "min_second_pair": 60, "max_second_pair": 200}}'
    api /orders --json '{"teeth": 37, "module_mm": 2, "diameter_mm": 78}'
    api /orders/1/setups    # The missing wheel has 37 teeth.

    api /wheels/37 -X PUT --json '{"copies": 1}'
    api /orders/1/setups    # Now there are two setups.
    api /mounts --json '{"order_id": 1, "machine_id": 1, "cutter_id": 1,
      "wheels": {"a": 24, "b": 37, "c": 40, "d": 40}}'

    api /accounts --json '{"name": "Eva", "role": "estimator"}'
    api /accounts/2/token -X POST

## Routes
Each takes a bearer token, apart from `GET /healthz`. The roles are `estimator`, `toolroom` and `admin`, and each may do all that those before it may.

| Who | Routes |
|-|-|
| estimator | `GET /wheels`, `/cutters`, `/machines`, `/mounts`, `/orders`, `/orders/:id` and `/orders/:id/setups`; `POST /orders`; `DELETE /orders/:id` |
| toolroom | `PUT` and `DELETE /wheels/:teeth`; `POST /cutters`, `/machines` and `/mounts`; `PUT /machines/:id`; `DELETE /cutters/:id`, `/machines/:id` and `/mounts/:id` |
| admin | `GET` and `POST /accounts`; `POST` and `DELETE /accounts/:id/token` |

A new token ends the account's last one. Account 1 is the exception: its only token is `ADMIN_TOKEN`, so both token routes give it 409. To end that token, restart the server with another. Other accounts keep theirs, so if it has leaked, look through `GET /accounts` and replace those too.

An order's `diameter_mm` has to be at least `teeth` × `module_mm`. A smaller one gets 400, with `field` `diameter_mm` and the least diameter in the message. A wrong diameter that's at or above this bound isn't noticed.

An order may also have a `customer` and an `angle_degrees`, and a constant a `denominator`. If a list has a `next`, pass that as `?after=` for the rest. A write that's sent again within a day with the same `Idempotency-Key` header is done once, except that `POST /accounts/:id/token` makes a new token each time.

`GET /orders/:id/setups` answers with an `outcome`:

| Outcome | Meaning |
|-|-|
| `setups` | `setups` has up to 10 for each machine, or up to 200 with `?per_machine=200`, and `total` counts them all. |
| `missing_wheel` | One more free wheel with this many `teeth` would complete this `setup`. `owned` and `in_use` count the shop's copies. |
| `no_wheels` | No one wheel would be enough. |
| `no_cutter` | No cutter has the tooth size and angle. |
| `no_machine` | No machine takes the gear: its diameter as entered, its teeth × module, and its tooth size. |

Where several wheels would do, the wheel and its setup are chosen by these, in turn:

1. A wheel that's in use comes before one that has to be bought.
2. A free machine comes before a busy one.
3. The oldest machine comes first.
4. On one machine, it's the first in the order in which setups are listed.

With `missing_wheel` and `no_wheels`, `waiting_would_do` is true if the shop will have the wheels once its mounts are taken off.

## When wheels fit
Wheel a drives b, c is on b's stud, and c drives d. Counting in teeth:

- a/b × c/d is exactly the machine's constant over the order's tooth count.
- Each wheel is from `min_wheel` to `max_wheel`.
- a + b is from `min_first_pair` to `max_first_pair`, and c + d is from `min_second_pair` to `max_second_pair`.
- a + b ≥ c + `shaft_margin`, and c + d ≥ b + `shaft_margin`.

## For the toolroom
- **Check one known setup on each machine that you record.** Enter an order that you've cut on it before, and see that the service lets you mount the wheels that you used. The ratio is drivers over driven, and the formulas above haven't been compared with your machines' manuals.
- **Record only hobs with one start.** One with more would cut the wrong number of teeth.
- **Bores aren't recorded,** so a wheel may be offered for a shaft that it doesn't fit.
- **Sizes are metric only.** A tooth size is a module in millimeters, and has to equal the cutter's to four decimal places.

## What's proved, and what's tested
**Proved** of the reply to `GET /orders/:id/setups`, whenever the search finishes. The claims are on `answer` in src/setups.stet and `plan` in src/planning.stet, and src/rules.stet has their terms.

- Every listed setup has the exact ratio, wheels that fit, a machine that takes the entered diameter, teeth × module and the tooth size, and a cutter of the ordered size and angle. It uses no more copies of a wheel than are owned and not mounted.
- The outcome is `setups` exactly when there's such a setup. Each machine in turn lists its first `per_machine` choices of drivers and driven wheels, or all of them if it has fewer, with the smallest drivers first. None is listed twice, and `total` counts every choice on every machine.
- It's `missing_wheel` exactly when there's no setup and one wheel would do. One more copy of the named wheel completes the setup that comes with it, and `owned` and `in_use` are that wheel's.
- Of all the wheels and setups that would do, the named ones come first by the four steps above, where the oldest machine is the one with the lowest id. Nobody is told to buy a wheel for a busy machine when one wheel would do on a free one.
- It's `no_cutter` exactly when no cutter matches, `no_machine` exactly when a cutter does but no machine takes the gear, and `no_wheels` in every case that's left.
- `waiting_would_do` is true exactly when the shop owns the wheels for a setup, counting those that are mounted. So it's true whenever the named wheel is in use, and never while nothing is mounted.
- `machine_is_free` and `cutter_is_free` are true exactly when no mount has that machine or cutter.

It's also proved that the check before a mount accepts exactly the setups that meet the first point, and that the mount route passes no other to its `insert`. And the handler of `POST /orders` never succeeds for a diameter under teeth × module. That it accepts the others, and what its refusal says, are only tested.

**Where the proofs stop.** They start from the order, cutters, machines, wheels and mounts as the program has loaded them, and end at the reply's fields. They don't show that the right records are loaded or saved, that those come in the right order, or that the JSON is written correctly. So "oldest machine first" in a list of setups, and "a free cutter first", are only tested. That no two machines share an id is left to the database.

**Checked by the database at every commit,** whichever route wrote:

- No more copies of a wheel are mounted than are owned.
- A mounted setup has the exact ratio, wheels that fit, a machine that takes the entered diameter and the tooth size, and the right cutter.
- A new or changed order's diameter is at least teeth × module. A mount that's new, or is given another order or machine, is on a machine that takes teeth × module. Orders and mounts from before these checks may break them.
- A machine or a cutter is in one mount at a time, and a mounted machine's record doesn't change.

**Only tested:** reading and saving the records, the JSON, `GET /wheels`, which cutter is offered if several match, which reason a refused mount is given, the roles, tokens, names that are taken, retries, and requests that race.

- test/model.py makes random changes to shops with several machines, cutters and mounts. After each, it compares the built server's shelf and answers with a model that tries every train.
- src/database.tests tries to break each of the database's rules above with plain SQL.
- test/shop.py compares one machine with brute force over a range of tooth counts, and runs the largest shop allowed. There, the slowest search took about 3 s when it found setups, and 8 s when it found none.
