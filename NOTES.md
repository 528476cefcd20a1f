# Notes

## Open questions about the spec
- **Who gives the tooth angle?** The estimator enters only count, size and diameter, but the cutter has to match the angle "ordered". An order may give one, and otherwise it's 20°, as in DIN 867. The reply shows it.
- **What makes a wheel not free?** Here it's being mounted on a machine. The toolroom records when it mounts a setup and when it takes it off. An order reserves nothing, so the setups in one list are alternatives, and may share wheels. A busy machine's own wheels aren't free for its next order either.
- **What are a machine's clearance limits?** Here they're the sizes of wheel that it takes, the sum of teeth in each meshing pair, the room between a pair and the other pair's shaft, and the largest blank and tooth size. README.md has the formulas. The toolroom should compare them with the machines' manuals.
- **Which way up is the ratio?** Here it's drivers over driven: a/b × c/d, where a drives b, and c, on b's stud, drives d. Cutters have one start, since the spec's ratio has no term for more.

## Rules that must always hold
1. A setup cuts exactly the number of teeth that was ordered: its ratio is the machine's constant over the tooth count, as an exact fraction.
2. A setup never needs more copies of a wheel than are free, and no wheel is on two machines at once.
3. The cutter has both the tooth size and the tooth angle that were ordered.
4. The wheels and the blank fit the machine.
5. We never turn down an order that we could cut, or buy a wheel that we don't need: if there's a setup, one is listed.
6. The wheel that's named as missing is all that's missing, and if one wheel would do, one is named.
7. Only the toolroom changes what's recorded of wheels, cutters and machines, or of what's mounted.
