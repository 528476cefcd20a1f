# Gear Cutting Setups

This is an HTTP service for a shop that cuts gears on older machines. An estimator enters an order for a gear, and the service lists the ways that the shop could cut it, or names the one wheel that's missing. The toolroom keeps it up to date with the shop's wheels, cutters and machines. Its data is in Postgres.

## The shop's words
- A **change gear**, or **wheel**, is a loose gear from the shelf that's put on a machine to set its motion. It's known by its number of teeth. Four of them, called a, b, c and d, make a **train**.
- The **index wheels** are the train that decides how many teeth are cut. Their ratio, a/b × c/d, has to be exactly the machine's **constant** divided by the tooth count. They also have to fit in the room that the machine has for them, which is its **clearance**.
- The **module** is the size of a tooth: the gear's pitch diameter in millimeters, divided by its tooth count. The **cutter**, or hob, has to have the order's module and tooth angle.
- A **spur** gear has straight teeth. A **helical** gear has slanted ones, and needs a second train, which goes on the machine's **differential**.
- A **setup** is a machine, a cutter and the wheels that would cut an order.
- A **mount** is a setup that the toolroom has put on its machine. Its machine, cutter and wheels are in use until it's taken off, and any other wheel is **free**.

## Finding a setup
You need Stet, Postgres 14 or later, and curl 7.82 or later. These commands build the server and start it at http://127.0.0.1:8080, on a development database that's empty the first time:

```sh
stet build
export ADMIN_TOKEN=$(openssl rand -hex 16)
kit/bin/with-database tmp/main &
curl -s -w '\n' --retry 6 --retry-connrefused 127.0.0.1:8080/healthz  # Waits until it's up.
api() { curl -s -w '\n' -H "Authorization: Bearer $ADMIN_TOKEN" "127.0.0.1:8080$@"; }
```

Record some wheels, a cutter and a machine. Each reply is the record as it was saved.

```sh
for teeth in 24 40 50; do api /wheels/$teeth -X PUT --json '{"copies": 2}'; done
api /cutters --json '{"name": "Hob m2", "module_mm": 2, "angle_degrees": 20}'
api /machines --json '{"name": "Pfauter", "constant": {"numerator": 24},
  "max_diameter_mm": 400, "max_module_mm": 5,
  "clearance": {"min_wheel": 20, "max_wheel": 127, "shaft_margin": 15,
    "min_first_pair": 50, "max_first_pair": 180, "min_second_pair": 60, "max_second_pair": 200}}'
```

Enter an order for a gear with 37 teeth, and ask how to cut it. The replies here have line breaks added.

```sh
api /orders --json '{"teeth": 37, "module_mm": 2, "diameter_mm": 78}'
api /orders/1/setups
```
```json
{"id":1,"teeth":37,"module_mm":2.0000,"angle_degrees":20.0000,"diameter_mm":78.0000}
{"outcome":"missing_wheel","teeth":37,"owned":0,"in_use":0,"waiting_would_do":false,
  "setup":{"machine_id":1,"machine":"Pfauter","machine_is_free":true,
    "cutter_id":1,"cutter":"Hob m2","cutter_is_free":true,"wheels":{"a":24,"b":37,"c":40,"d":40}}}
```

The shop only lacks a wheel with 37 teeth. Once that's recorded, there are two setups:

```sh
api /wheels/37 -X PUT --json '{"copies": 1}'
api /orders/1/setups
```
```json
{"teeth":37,"copies":1}
{"outcome":"setups","total":2,"setups":[
  {"machine_id":1,"machine":"Pfauter","machine_is_free":true,
    "cutter_id":1,"cutter":"Hob m2","cutter_is_free":true,"wheels":{"a":24,"b":37,"c":40,"d":40}},
  {"machine_id":1,"machine":"Pfauter","machine_is_free":true,
    "cutter_id":1,"cutter":"Hob m2","cutter_is_free":true,"wheels":{"a":24,"b":50,"c":50,"d":37}}]}
```

The toolroom puts the first one on the machine, and records the mount. Its wheels aren't offered again until `DELETE /mounts/1` takes it off.

```sh
api /mounts --json '{"order_id": 1, "machine_id": 1, "cutter_id": 1,
  "wheels": {"a": 24, "b": 37, "c": 40, "d": 40}}'
```
```json
{"id":1,"order_id":1,"machine_id":1,"cutter_id":1,"wheels":{"a":24,"b":37,"c":40,"d":40}}
```

## What an answer means
`GET /orders/:id/setups` answers with one of these as its `outcome`:

| Outcome | Meaning |
|-|-|
| `setups` | The shop can cut the gear. `setups` has up to 10 for each machine, or up to 200 with `?per_machine=200`, and `total` counts them all. |
| `missing_wheel` | One more free wheel with this many `teeth` would complete this `setup`. `owned` and `in_use` count the shop's copies. |
| `no_wheels` | No one wheel would be enough. |
| `no_cutter` | No cutter has the tooth size and angle. |
| `no_machine` | There's a cutter, but no machine takes the gear. A machine has to take its diameter as entered, its teeth × module and its tooth size, and have a differential if the gear is helical. |

With `missing_wheel` and `no_wheels`, `waiting_would_do` is true if the shop will have the wheels once its mounts are taken off.

Where several wheels would do, the wheel and its setup are chosen by these four steps, in turn:

1. A wheel that's in use comes before one that has to be bought.
2. A free machine comes before a busy one.
3. The oldest machine comes first.
4. On one machine, it's the first in the order in which setups are listed, which goes by their index wheels.

## For the toolroom
- **Check one known setup on each machine that you record.** Enter an order that you've cut on it before, and see that the service lets you mount the wheels that you used. The ratio is drivers over driven, and the formulas below haven't been compared with your machines' manuals.
- **Check one known helical setup on each differential,** in the same way. If its manual gives the constant for another formula, every helix would be wrong.
- **Set the hand yourself.** Idlers aren't recorded, so nothing checks how you set a machine for an order's `hand`. The hand can't change while the order is mounted, so read it once you've recorded the mount.
- **Record only hobs with one start.** One with more would cut the wrong number of teeth.
- **Bores aren't recorded,** so a wheel may be offered for a shaft that it doesn't fit.
- **Sizes are metric only.** A tooth size is a module in millimeters, and has to equal the cutter's to four decimal places.

## When wheels fit
Wheel a drives b, c is on b's stud, and c drives d. Index wheels will do if all of these hold, counting in teeth:

- a/b × c/d is exactly the machine's constant over the order's tooth count. The constant is its `numerator` over its `denominator`, which is 1 if it's left out.
- Each wheel is from `min_wheel` to `max_wheel`.
- a + b is from `min_first_pair` to `max_first_pair`, and c + d is from `min_second_pair` to `max_second_pair`.
- a + b ≥ c + `shaft_margin`, and c + d ≥ b + `shaft_margin`.

## Orders
An order has its `teeth`, `module_mm` and `diameter_mm`. It may also have a `customer`, a `helix` and an `angle_degrees`, which is 20 if it's left out.

An order's `diameter_mm` has to be at least `teeth` × `module_mm`, or for a helical order that ÷ cos(helix), rounded to four places. A smaller one gets 400, with `field` `diameter_mm` and the least diameter in the message. A wrong diameter that's at or above this bound isn't noticed, such as a pitch diameter given for the outside one.

To correct an order, use `PUT /orders/:id`. It takes the same body as `POST /orders`, checks it in the same way, and replaces the whole order. What's left out is as for a new order. The order keeps its number and its place in the list, and no history is kept. The last correction wins, even if it was made from an older copy of the order. A body that has an `id` gets 400, so leave that out of an order that you've read.

A mounted order can be corrected too, so long as every setup that's mounted for it would still cut it. Otherwise the correction gets 409 with `order_in_use`, until the toolroom has taken that setup off. That happens with another tooth count, size or angle, a diameter that the machine doesn't take, another `hand`, a helix that's added or removed, or one whose tolerance the mounted wheels would miss.

## Helical gears
A machine may have a `differential`, with its own `constant` and `clearance`. A `PUT` without one removes it.

    "differential": {"constant": {"numerator": 6},
      "clearance": {"min_wheel": 20, "max_wheel": 127, "shaft_margin": 15,
        "min_first_pair": 50, "max_first_pair": 180, "min_second_pair": 60, "max_second_pair": 200}}

An order may have a `helix`. Its `degrees` are from 1 to 60, and its `hand` is `left` or `right`. Its `tolerance_degrees` is from 0.0001 to 0.05, or 0.002 if it's left out. The order's module and tooth angle are the hob's.

    "helix": {"degrees": 15, "hand": "right", "tolerance_degrees": 0.002}

The differential's wheels have to fit its own clearance, by the last three rules under "When wheels fit". They cut the helix whose sine is a/b × c/d × module ÷ the differential's constant. That angle, rounded to six places, has to be within the order's tolerance.

- A choice of index wheels is a setup if the free wheels that it leaves include such differential wheels. It's listed once, with the nearest of them as `differential_wheels` and their angle as `helix_degrees`. Ties go by the order in which index wheels are listed.
- A missing wheel completes both trains, and may belong to either. It's chosen by the four steps above, and then by the nearest angle. `waiting_would_do` counts all eight wheels.
- A mount gives `differential_wheels` for a helical order and for no other, or it gets 400. They needn't be the nearest. It gets 409 with `no_differential` if the machine has none, and with `wrong_helix` if they miss the tolerance. Until it's taken off, they're in use just as index wheels are.

## When a mount is in the way
These changes get 409 and change nothing, until the toolroom has taken the mount off:

| Refused | Code |
|-|-|
| Removing a mounted order, or a correction that would make its mount wrong | `order_in_use` |
| Removing or changing a mounted machine | `machine_in_use` |
| Removing a mounted cutter | `cutter_in_use` |
| Removing a mounted wheel, or setting fewer copies than are mounted, in either train | `wheel_in_use` |

The message names the oldest mount that's in the way, and its machine:

    {"error": "That wheel is in use. The toolroom has to take mount 7 off Lorenz first.", "code": "wheel_in_use"}

## Routes
Every route takes a bearer token, apart from `GET /healthz`. The roles are `estimator`, `toolroom` and `admin`, and each may do all that those before it may.

| Who | Routes |
|-|-|
| estimator | `GET /wheels`, `/cutters`, `/machines`, `/mounts`, `/orders`, `/orders/:id` and `/orders/:id/setups`; `POST /orders`; `PUT` and `DELETE /orders/:id` |
| toolroom | `PUT` and `DELETE /wheels/:teeth`; `POST /cutters`, `/machines` and `/mounts`; `PUT /machines/:id`; `DELETE /cutters/:id`, `/machines/:id` and `/mounts/:id` |
| admin | `GET` and `POST /accounts`; `POST` and `DELETE /accounts/:id/token` |

A cutter can't be edited, so remove it and enter it again.

The lists of accounts, cutters, machines, mounts and orders come a page at a time. A page has up to 300 `items`, and `?limit=` sets that to any number from 1 to 300. If a page has a `next`, pass that as `?after=` for the rest.

A write that's sent again within a day with the same `Idempotency-Key` header is done once, except on `/accounts/:id/token`, where `POST` makes a new token and `DELETE` ends the current one each time, whatever the key.

### Accounts and tokens
The admin adds an account for each person, and asks for its token, which is only shown in that reply:

```sh
api /accounts --json '{"name": "Eva", "role": "estimator"}'
api /accounts/2/token -X POST
```

A new token ends the account's last one, and an admin may renew or end his own. Ending or replacing a token waits for the changes that are being saved under it. Once you have the reply, any other write under an earlier token gets 401 and changes nothing, whenever it began and whichever copy of the server has it. A read that's under way may finish.

Account 1 is the exception: its only token is `ADMIN_TOKEN`, so both token routes give it 409. To end that token, restart the server with another. Other accounts keep theirs, so if it has leaked, look through `GET /accounts` and replace those too.

### Names
No two cutters may have the same name, and no two machines, so a twin gets 409 with `name_taken`. The comparison ignores case, the way that an umlaut was typed, white space at either end, and invisible characters such as the zero-width space, the soft hyphen and the byte order mark. Any run of white space counts as one space. Letters that merely look alike, such as a Latin and a Cyrillic H, aren't caught. A cutter's, machine's or account's name that has nothing but white space and invisible characters gets 400, with `field` `name`. A name is kept as it was typed, and only checked when it's given or changed, so stored ones stay.

## Running it in a shop
For a real database, set `DATABASE_URL` and run the program by itself. It makes its own tables. `ADMIN_TOKEN` has to be set, and have at least 16 bytes. `HOST` and `PORT` say where it listens. `GET /healthz` says only that the server is up, and not that it can reach the database.

Stop every copy of an old build before you upgrade. One that's left running doesn't keep the newer rules: it may finish a write under an ended token, or offer a helical order as a spur. Once this build has run on a database, one from before helical gears won't start on it.

A search can take seconds in the largest shop allowed, which has 100 machines and 300 sizes of wheel. With wheels of 20 to 127 teeth, as in the example, a helical search there took under a second. It's slowest if every machine and differential takes wheels of 1 to 300 teeth. Then a spur or a helical search took up to 10 s, and a helical one in a shop with 20 machines and 100 sizes up to 1.5 s.

## What's proved, and what's tested
What's *proved* holds for every input, and `stet prove` checks that. What's *tested* has been tried on some inputs, which `stet test --scripts` does. NOTES.md lists the rules that must always hold.

### Proved of an order's setups
These hold whenever the search finishes. The claims are on `answer` in src/setups.stet and `plan` in src/planning.stet, and src/rules.stet has their terms.

- Every listed setup is *right* for its order:
  - It has the exact ratio, wheels that fit, and a cutter of the ordered size and angle.
  - Its machine takes the entered diameter, teeth × module and the tooth size.
  - For a helical order, it has differential wheels that fit the machine's differential, and cut an angle within the tolerance. A spur's setup has none.
- A listed setup uses no more copies of a wheel than are free, counting both of its trains.
- `helix_degrees` is the angle that its differential wheels cut. Of the free wheels that its index wheels leave, none would cut a nearer one, and ties go by the order in which index wheels are listed.
- The outcome is `setups` exactly when the free wheels make a right setup. Each machine lists its first `per_machine` choices of index wheels, or all of them if it has fewer, with the smallest drivers first. None is listed twice, and `total` counts every choice on every machine.
- It's `missing_wheel` exactly when there's no setup and one wheel would do. One more copy of the named wheel completes the setup that comes with it, and `owned` and `in_use` are that wheel's.
- The missing wheel and its setup are chosen by the four steps above, and then by the nearest angle. Nobody is told to buy a wheel for a busy machine when one wheel would do on a free one.
- It's `no_cutter` exactly when no cutter matches, `no_machine` exactly when a cutter does but no machine takes the gear, and `no_wheels` in every case that's left.
- `waiting_would_do` is true exactly when the shop owns the wheels for a setup, counting those that are mounted. So it's true whenever the named wheel is in use, and never while nothing is mounted.
- `machine_is_free` and `cutter_is_free` are true exactly when no mount has that machine or cutter.

### Proved of changes
- The check before a mount accepts a setup exactly when it's right and its wheels are free, and no other setup is passed on to be saved. That this is the setup which the toolroom sent is only tested.
- No order is accepted or corrected with a diameter under teeth × module. A helical order's larger bound is only tested, and so is accepting a diameter that's large enough.
- A correction passes on just what was sent to be saved, under the same number, and replies with that.
- Once an order's mounted setups have been found, its correction is passed on exactly when they would all still be right and it keeps their hand. Finding them is only tested.
- The mount that's named for a refused correction is one of those, and would no longer be right or would have its hand changed. That it's the oldest, the message's words, and the mount that any other refusal names are only tested.

### Where the proofs stop
- **"Right" leaves out the hand of a helix.** No proof or check compares it with how a machine is set.
- **Loading and saving are only tested.** That includes writing a mount or a correction as it was passed on, that a correction changes no other order, and that a refusal changes nothing.
- **Gathering the wheels in use from the mounts is only tested,** for both trains. The proofs start from that list, and "free" above means owned and not on it.
- **The order in which records are loaded is only tested.** So are "oldest machine first" in a list of setups, and "a free cutter first". That no two machines share an id is left to the database.
- **That an angle is the true arcsine, rounded to six places, is only tested,** against `asin`, in src/angles.tests and test/model.py. The claims turn a sine into an angle by the same floating-point `sin` as the code. The search also needs that `sin` to rise with the angle, which is checked on every call.

### Checked by the database
The database checks these at every commit, whichever route wrote:

- No more copies of a wheel are mounted than are owned, counting both trains.
- A mounted setup has the exact ratio, wheels that fit, a machine that takes the entered diameter and the tooth size, and the right cutter.
- A mount has differential wheels exactly when its order is helical. They fit the machine's differential and cut the helix within its tolerance, give or take a billionth of a degree.
- A new or changed order's diameter is at least teeth × module, and a helical one's at least its own bound. A mount that's new, or is given another order or machine, is on a machine that takes teeth × module. Orders and mounts from before these checks may break them.
- A mounted order's hand doesn't change.
- A machine or a cutter is in one mount at a time, and a mounted machine's record doesn't change.

### Only tested
Everything else is only tested. That includes the JSON, pages, `GET /wheels`, which cutter is offered if several match, which reason a refusal gives, the roles, tokens, names that are taken or blank, retries, and requests that race.

- test/model.py makes random changes to shops with several machines, cutters and mounts, and both spur and helical orders, which it also corrects. After each, it compares the built server's shelf, orders, refusals and answers with a model that tries every train. Its parts are in test/modeling/. slow/model.sh runs it on more shops, and isn't part of the gate.
- src/tokens.tests holds a request to each route that writes while its token is ended or replaced. test/tokens.py races two copies of the built server, with a holder who renews his token in a loop or never stops writing. It needs `psql`.
- test/startup.py starts the built server without a good `ADMIN_TOKEN`.
- src/database.tests tries to break each of the database's rules above with plain SQL.
- test/shop.py compares one machine with brute force over a range of tooth counts, and runs the largest shop allowed, where it also corrects an order that's on every machine and tries each refusal that names a mount. It fails if a helical search in a shop of 20 machines takes 10 s.
