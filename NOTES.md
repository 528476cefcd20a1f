# Notes

## Rules that must always hold
1. A setup cuts exactly the number of teeth that was ordered: its ratio is the machine's constant over the tooth count, as an exact fraction.
2. A setup never needs more copies of a wheel than are free, counting its index and differential wheels together, and no wheel is on two machines at once.
3. The cutter has both the tooth size and the tooth angle that were ordered.
4. The wheels and the blank fit the machine, and differential wheels fit its differential. No setup is offered or newly mounted on a machine that takes less than the gear's teeth × module, whenever the order was entered.
5. A helical setup that's offered or mounted is on a machine with a differential, and cuts an angle that, rounded to six places of a degree, is within the order's tolerance. No other setup has differential wheels.
6. A helical setup is offered with the differential wheels whose rounded angle is nearest the order's, of those that its index wheels leave. Ties go by the order in which index wheels are listed.
7. We never turn down an order that we could cut. Every setup is counted in `total` and listed once, unless `per_machine` leaves it out. For a helical order, that's any choice of index wheels that leaves differential wheels.
8. The reason that's given for having no setup is true. If one wheel would do, one is named, and it's all that's missing. An estimator is told that waiting would do exactly when the shop owns the wheels, which for a helical order are all eight.
9. Where several wheels would do, one that's in use is named before one that has to be bought. Then a free machine comes before a busy one, so nobody is told to buy a wheel for a busy machine when one wheel would do on a free one. Then comes the oldest machine, and then its first setup in the order in which setups are listed. The differential wheels are chosen last.
10. A corrected order keeps its number, and gets the same answer as that order would if it were entered afresh. No correction changes another order or a mount.
11. A correction never leaves a mounted setup wrong for its order, on any machine, and never changes a mounted order's hand. One that would do either waits for the toolroom.
12. A refusal changes nothing. If it names a mount, that's the oldest one that really is in the way.
13. No cutter or machine is given a name that reads the same as another's, and no cutter, machine or account a name with nothing visible in it. Stored names stay as they were typed.
14. Only the toolroom changes what's recorded of wheels, cutters and machines, or of what's mounted.
15. Once the admin is told that an account's token was ended or replaced, none of its earlier tokens changes anything or signs in again, whenever the request began and on any copy of the server. A read that's under way may finish. No `Idempotency-Key` keeps a token from being ended.

## Other rules
### Values
- Sizes, angles and diameters have up to four decimal places, and more are refused, not rounded.
- A wheel has 1 to 300 teeth and up to 1,000 copies, and a gear 1 to 10,000 teeth. A module is at most 100 mm, a diameter 20,000 mm, and each term of a constant 1,000,000.
- The diameter is the blank's outside diameter. It may be far above teeth × module, since a blank may have a flange.
- A stored order whose diameter is under teeth × module can be read, removed, or corrected to a diameter that's accepted today. Its mount stays until it's taken off, and stops a correction to a diameter that its machine doesn't take.
- A `helix`, `differential` or `differential_wheels` that's null counts as left out.
- Two accounts may share a name, and an order's `customer` may be blank.
- A character is invisible if Unicode calls it default-ignorable, or a control or format character, and it isn't white space.

### Setups
- A busy machine's own wheels aren't free, even for its next order.
- An order reserves nothing, so the setups in one list are alternatives, and may share wheels.
- Trains that only swap the two drivers, or the two driven wheels, are listed once. Any arrangement that fits may be mounted, listed or not.
- Setups are listed by machine, oldest first, then by the smaller driver, the larger driver and the smaller driven wheel.
- All the setups in a list have the same cutter: the oldest free one that matches, or else the oldest that matches.
- A busy machine or cutter is still listed, with `machine_is_free` or `cutter_is_free` false, but can't be mounted. An order may be on several machines.

### Refusals
- A mount with several faults is given the first of: 404, 400 for `differential_wheels`, `machine_in_use`, `cutter_in_use`, `wrong_cutter`, `gear_too_large`, `no_differential`, `wrong_ratio`, `wrong_helix`, `no_clearance` and `wheels_not_free`. Wheels whose sine is above 1 get `wrong_helix`.
- A machine's `PUT` with several faults is given the first of: 400 for the body's form, 404, 400 for a blank name, `name_taken` and `machine_in_use`. One that changes nothing gets 200, even while the machine is mounted.
- A correction with several faults is given the first of: 400, 404 and `order_in_use`.
- When too few copies of a wheel would be left, every mount that uses that wheel is in the way, so taking off the one that's named may not be enough.
