# Reviews

## 2027-01-06
No wrong setup was found. Two other bugs were, and both are fixed.

1. **The admin was told that a token was ended when it wasn't.** `DELETE /accounts/1/token` gave 204 and `POST` gave 201, and `ADMIN_TOKEN` went on working. The token from that `POST` still worked after `ADMIN_TOKEN` was changed.
2. **One name could be recorded twice.** "Fräser" was accepted again with its ä as two characters, or with a space after it, and was then offered as free while it was mounted. Machines could share a name in the same way.

### For the owner to decide
Each was tried on the built server, and left as it is because the spec doesn't settle it. The costliest come first.

The owner has since settled them all. A diameter under teeth × module is now refused, a missing wheel is named for a free machine before a busy one, and the rest stay as they are. NOTES.md has the rules.

| What happens | The alternative |
|-|-|
| A gear of 100 teeth and module 5 is 510 mm across. Entered as 51, it's listed and mounted on a machine that takes 400. | Refuse a diameter under teeth × module, or under a bound that the toolroom gives. |
| An order with no angle gets a 20° cutter, even if the shop also has a 14.5° one of that size. | Require the angle. |
| A cutter's starts and a wheel's bore can't be recorded. A two-start hob would cut the wrong count, and a wheel may be offered for a shaft that it doesn't fit. | Record them, if the shop has such tools. |
| The ratio is drivers over driven, and clearance follows README.md's formulas. Neither was compared with a machine's manual. | Have the toolroom check one known setup on each machine. |
| A busy machine's wheels aren't free even for that machine. So the very order that's mounted can get `no_wheels`, and the next one a wheel to buy, each with `waiting_would_do` true. | Count a machine's own wheels as free for it. |
| If several wheels would do, a mounted one is named, and otherwise the oldest machine's first. So the shop was told to buy a 24 for a busy machine, when a 31 would have done on an idle one. | Prefer a free machine, or name them all. |
| An order reserves nothing, so two orders are offered the same only copy of a wheel. The second mount is refused. | Reserve wheels when a setup is chosen. |
| An inch pitch has to be rounded to a module, and an order for 2.1166 gets `no_cutter` beside a cutter of 2.1167. | Take diametral pitch as well. |
| A repeated `POST /accounts/:id/token` ends the token that it first gave, even under one `Idempotency-Key`. | Answer the repeat with 409. |
| With 100 machines that all take wheels of 1 to 300 teeth, a search that finds nothing takes 7 s. Twelve at once were answered, but 32 of 40 got 429 or 504. Other routes stayed quick. With 20 ordinary machines, 50 searches at once took 0.13 s. | Search only among the wheels that are owned, if a shop like that is expected. |

### What else was tried
- Odd names, numbers, ids and cursors, at and past their limits. Repeated writes, removing what's mounted, strangers and a restart.
- Twenty mounts racing for one set of wheels, and 1,600 mounts, take-offs, shelf changes and reads from eight callers. None got a 5xx, and no wheel was overdrawn.
- The two routes that the access test can't try. An estimator got 403 from both, and nothing changed.
- The 120 seeds of the request search that the gate leaves out. All passed.
- Two changes, to see what the claims permit. Every claim was still proved when another missing wheel was named, and when `load_shelf` dropped some mounts. Four tests caught the second. README.md names both limits.
