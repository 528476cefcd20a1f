# Reviews

## 2027-01-06
No wrong setup was found. Two other bugs were, and both are fixed.

1. **The admin was told that a token was ended when it wasn't.** `DELETE /accounts/1/token` gave 204 and `POST` gave 201, and `ADMIN_TOKEN` went on working. The token from that `POST` still worked after `ADMIN_TOKEN` was changed.
2. **One name could be recorded twice.** "Fräser" was accepted again with its ä as two characters, or with a space after it, and was then offered as free while it was mounted. Machines could share a name in the same way.

### For the owner to decide
Each was tried on the built server, and left as it is because the spec doesn't settle it. The costliest come first.

The owner has since settled them all. A diameter under teeth × module is now refused, a missing wheel is named for a free machine before a busy one, and the rest stay as they are. NOTES.md has the rules.

| What happens | The alternative |
|-|-|
| A gear of 100 teeth and module 5 is 510 mm across. Entered as 51, it's listed and mounted on a machine that takes 400. | Refuse a diameter under teeth × module, or under a bound that the toolroom gives. |
| An order with no angle gets a 20° cutter, even if the shop also has a 14.5° one of that size. | Require the angle. |
| A cutter's starts and a wheel's bore can't be recorded. A two-start hob would cut the wrong count, and a wheel may be offered for a shaft that it doesn't fit. | Record them, if the shop has such tools. |
| The ratio is drivers over driven, and clearance follows README.md's formulas. Neither was compared with a machine's manual. | Have the toolroom check one known setup on each machine. |
| A busy machine's wheels aren't free even for that machine. So the very order that's mounted can get `no_wheels`, and the next one a wheel to buy, each with `waiting_would_do` true. | Count a machine's own wheels as free for it. |
| If several wheels would do, a mounted one is named, and otherwise the oldest machine's first. So the shop was told to buy a 24 for a busy machine, when a 31 would have done on an idle one. | Prefer a free machine, or name them all. |
| An order reserves nothing, so two orders are offered the same only copy of a wheel. The second mount is refused. | Reserve wheels when a setup is chosen. |
| An inch pitch has to be rounded to a module, and an order for 2.1166 gets `no_cutter` beside a cutter of 2.1167. | Take diametral pitch as well. |
| A repeated `POST /accounts/:id/token` ends the token that it first gave, even under one `Idempotency-Key`. | Answer the repeat with 409. |
| With 100 machines that all take wheels of 1 to 300 teeth, a search that finds nothing takes 7 s. Twelve at once were answered, but 32 of 40 got 429 or 504. Other routes stayed quick. With 20 ordinary machines, 50 searches at once took 0.13 s. | Search only among the wheels that are owned, if a shop like that is expected. |

### What else was tried
- Odd names, numbers, ids and cursors, at and past their limits. Repeated writes, removing what's mounted, strangers and a restart.
- Twenty mounts racing for one set of wheels, and 1,600 mounts, take-offs, shelf changes and reads from eight callers. None got a 5xx, and no wheel was overdrawn.
- The two routes that the access test can't try. An estimator got 403 from both, and nothing changed.
- The 120 seeds of the request search that the gate leaves out. All passed.
- Two changes, to see what the claims permit. Every claim was still proved when another missing wheel was named, and when `load_shelf` dropped some mounts. Four tests caught the second. README.md names both limits.

## 2027-01-07
No bug was found. This review looked hardest at helical gears and corrections, which are new since the last.

### For the owner to decide
Each was seen on the built server. None counts as a bug, since a ticket, README.md or NOTES.md allows it. The costliest come first.

The owner has since settled them all. A mounted order's hand can no longer be changed, and the rest stay as they are. README.md has the rules.

| What happens | The alternative |
|-|-|
| **A mounted order's hand can be reversed with no warning.** An order for 15° right was mounted, and an estimator's correction to 15° left got 200. `GET /mounts` read as before. A machine that was set for the right hand would now scrap the blank, which is the harm that rule 17 is meant to stop. Only README.md's advice to read the hand again prevents it. | Give that correction 409 with `order_in_use`, as for another tooth count. Or record the hand in the mount. |
| **A mounted order can't always be corrected "at any time",** as the ticket asks. Changing 48 teeth to 47 got 409. So did giving an old order its true 510 mm, while it was mounted on a machine that takes 400. The order goes on showing the wrong values, and nothing tells the toolroom. This is NOTES.md's open question. | Accept it, and mark the mount as out of date. |
| **A correction from an old copy undoes a newer one.** The hand was corrected to left. Then the earlier body was sent with only a customer added, and got 200, so the hand was right again. `If-Match` is ignored, and there's no history to show it. | Let a correction name the version that it replaces. |
| **A pitch diameter passes for the outside diameter.** A gear of 80 teeth and module 5 is 410 mm across. Entered as 400, it was listed and mounted on a machine that takes 400. | Warn under (teeth + 2) × module. |
| **A build from before helical gears, left running through the upgrade, offers a helical order as a spur,** even on a machine with no differential. Mounting it there got 500. | Go on relying on README.md, which says to stop it. |
| An order can't be sent back just as it was read. Its `id` gets 400. | Accept an `id` that's the order's own. |

Whether the differential's formula is the one in the machines' manuals can't be tried here. README.md asks the toolroom to check it.

### What else was tried
- 480 answers to corrected helical orders, in shops with three machines and some mounts, against a new brute-force search. The setups, their order, the angles, the missing wheel and `waiting_would_do` all agreed.
- 500 differentials built to cut an angle at the very edge of the tolerance, and 1,500 least diameters, against 50-digit arithmetic. Mounts and corrections were never judged on the wrong side, and the database refused nothing that the program accepted.
- 36 odd bodies, each as a new order and as a correction, with the same result from both. Odd ids, repeats under one `Idempotency-Key`, strangers, and paging while orders were corrected.
- 1,200 races between a mount and a correction that would spoil it, and 4,800 corrections from up to 32 callers. One side always lost the race, and no order was left as a mix. Five kills during corrections lost none that had been answered.
- A database written by the build from before diameters were checked, with two undersized orders mounted. It opened unchanged, and both orders could be corrected as NOTES.md says.
- 8,360 helical searches on one machine, with random shelves and limits, of which the slowest took 0.08 s. With 100 of the widest machines the slowest took 9.7 s, a little over README.md's 8 s.
- Four slips at once in a scratch copy, to see what the claims permit. Mounted differential wheels were counted as free, a mount took other wheels than were sent, it saved two wheels swapped, and a correction saved nothing. Every claim was still proved. README.md now names each of those jobs as only tested.

## 2027-01-07, second review
One bug was found, in tokens, and is fixed. No wrong setup or lost data was. This review looked where the last didn't: ending a token that's in use, a failing database, two copies of the server, and backups.

### Bug: a token that was ended can still write, and can get itself a new one
**Input.** After README.md's example, add a second admin. He starts a request for a new token, and finishes it a second after his token has been ended:

    api /accounts --json '{"name": "Max", "role": "admin"}'
    old=$(api /accounts/3/token -X POST | cut -d'"' -f4)
    (sleep 2; echo '{}') | curl -s -X POST -T - -H "Authorization: Bearer $old" \
      -H 'Content-Type: application/json' 127.0.0.1:8080/accounts/3/token &
    sleep 1; api /accounts/3/token -X DELETE

**The right answer.** Max's request gets 401, and his account is left with no token. NOTES.md's rule 10 says that once the admin is told that a token was ended or replaced, none of the account's earlier tokens works.

**What the program did.** The `DELETE` got 204, and a fresh request with the old token got 401. Then Max's request got 201, with a new admin token. That one worked, also after a restart with another `ADMIN_TOKEN`, and `GET /accounts` shows nothing of it. So someone who has left, or has stolen an admin's token, stays in while the admin believes that they're out.

- It's the same if the token is replaced, which is README.md's advice after a leak. Max got a working token, and the one that the admin had just been given got 401.
- It needs no slow request. An account that renewed its token in a loop still had a working one after the 204, in 61 of 100 tries.
- The other roles can write late too. After the 204, a toolroom's token changed a wheel's copies from 1 to 9, and an estimator's changed an order from 48 teeth to 47.
- A request that was held back for 2.5 s after the 204 was done, and one held for 3 s got 503. But a write that was waiting for a locked table was saved 10 s after it.

### For the owner to decide
Each was seen on the built server, and none breaks a stated rule.

The owner has since settled them all. The first two were changed as suggested, and `/healthz` stays as it is.

| What happens | The alternative |
|-|-|
| **Names that look alike can still both be recorded.** Beside "Hob m2", the same name was accepted with two spaces, with a no-break space, and with an invisible character after it. With the first one mounted, the second was offered as free. A name of just one space is accepted too. | Ignore invisible characters and the kind and number of spaces, and refuse a blank name. |
| A `DELETE /accounts/:id/token` that reuses its `Idempotency-Key` gets 204, but leaves a token that was issued in between working. That's README.md's "done once". | Ignore the key there, as the `POST` does. |
| `GET /healthz` says `ok` while the database is down and the other routes get 503. | Have it ask the database, if a monitor relies on it. |

### What else was tried
- A database that was down, then silent, and then cut off 2,400 times during 1,500 orders. No order that got 201 was lost, none that was retried under its key was entered twice, and every search got the right answer or 503. The server recovered by itself.
- Two copies of the server, started at once on one database. They raced on one `Idempotency-Key`, one name, the hundredth machine, and three edits of a machine. In 400 more races, a helical mount met a change to its differential, its wheel or its order. Every rule held.
- Data from the first finished build, with twin names and an undersized order mounted. It was upgraded, then dumped and restored, and read the same each time. The database's rules still refused changes, and the old build refused to start.
- 595 helical searches on 20 of the widest machines, with 3 to 19 of them mounted. The slowest took 1.1 s. Twelve searches whose callers hung up slowed nothing, and nor did 200,000 orders and 10,000 cutters by much.
- Odd names on all four routes that take one, odd numbers in paths and bodies, paging one row at a time, guessed tokens, and README.md's example.
