# Reviews
The owner has since settled all five questions in the reviews at aec5718 and b6cec3f. NOTES.md and README.md have the rules.

## 2027-01-08, at aec5718
No bug found.

### Tried
Everything went through a separate program that imports the package.
- 40,000 polylines and circuits with known corners, with a spiral length and without, against the surveyor's formulas. They were rotated, moved to map coordinates, given extra points along their legs, and started at any point. Corners, spirals, joins, lengths, short legs, start lines, whole turns and laps up to a billion either way all agreed.
- 4,000 clothoids, from nearly straight to a million radians, against Fresnel integrals worked to 90 digits. The worst position was off by under 10^-13 of the distance.
- 100,000 tracks with numbers from 10^-323 to 10^308. There was no panic, gap, kink or pose that wasn't finite.
- A float to either side of where an arc appears and of where bends touch, and a rate that only just allows the spiral length.
- A square that's gone round 2,000 times, a straight of a million added steps, and a million short legs. A million corners fitted in 0.8 s and about 400 MB.
- README.md's three examples, and the demo.

### For the owner to decide
README.md or NOTES.md names each of these gaps, but they could hurt a user. The worst is first.

1. **The rate overrides the spiral length, with no warning.** Take (0, 0), (100, 0), (100, 100), a radius of 20, a rate of 0.0004 and a spiral length of 20. The ticket's rule gives spirals of 20 and an arc of radius 20, but those would break SPEC.md's limit on the rate. The package gives spirals of 62.67 and no arc, and its tightest radius is 39.9, so the track isn't the one in the drawings. With legs of 50, each is refused as 24.61 too short, though the bend that was asked for fits, and the text doesn't mention the rate. Should such corners get a refusal of their own? This is the open question in NOTES.md.
2. **With a spiral length, a point that's barely off a straight gets a full-size bend.** These have radii of 50, a rate of 0.0004 and a spiral length of 60. Should the caller be able to say how far off a straight a point may be?
   - The circuit (200, 0), (400, 0), (400, 300), (0, 300), (0, 0) starts at x = 200. Move point 0 by a nanometer, to (200, 1e-9), and it starts at x = 260, so every distance shifts by 60 with no warning.
   - (0, 0), (50, 16.667), (100, 33.333), (150, 50) is a straight, to the nearest millimeter. It's refused, with legs 7.30, 67.30 and 7.30 too short. It fits with no spiral length.
   - (500000.1, 4000000.1), (500030.2, 4000040.3), (500060.3, 4000080.5), (500090.4, 4000120.7) is one straight. Subtract the first point from each, and it's refused, with legs 9.78, 69.78 and 9.78 too short.
3. **Adding the missing lengths can take many tries.** Take (499999.8, 3999999.6), (500000, 4000000), (500000.2, 4000000.402), a radius of 50, a rate of 0.0004 and no spiral length. Move each end outward by what its leg is said to lack. It's refused nine times before it fits, first by 1.78 and then by 7 to 28 nanometers. I saw this only for slight turns at map coordinates, with no spiral length. Should the margin cover those too?

## 2027-01-08, a second review, at b6cec3f
No bug found.

### Tried
Everything went through a separate project that adds the package.
- Every list of 3 to 6 points on a 3 × 3 grid, as a polyline and as a circuit, against a model that finds the corners in whole numbers. That's 1.2 million tracks, full of ties, revisited places and several faults at once. They were rotated and moved, and half had a spiral length. Refusals, their indexes, short legs, corners, lengths and whole turns all agreed.
- 200,000 tracks that mix long legs with ones just over the limit for a repeat, and have turns from 10^-16 radians to within 10^-15 of a reversal. Nothing panicked, and pieces met to within 10 roundings of the largest coordinate.
- 30,000 circuits with points interpolated along their legs by three formulas, some crowded against the corners, in both directions. None gained or lost a corner.
- Circles of up to a million points, at the origin and at map coordinates. Each had the right length and one whole turn, and fitted in under a second.
- Adding the missing lengths to 360,000 tracks at map coordinates, with turns a little inside NOTES.md's 20° and 160°. One try was always enough.
- Infinity and not a number in each of `Clothoid`'s six numbers. All were refused.
- A caller's `stet release` and `stet prove deps`, which passed, and its JavaScript and WebAssembly builds. Those gave exactly the native answers for 5,000 circuits, out to a billion laps.

### For the owner to decide
Both follow from limits that NOTES.md gives, but README.md doesn't warn of them. The first review's three questions are still open.

1. **Stepping from piece to piece can loop forever after lap 0.** Take README.md's circuit: (0, 0), (400, 0), (400, 300), (0, 300), with radii of 50 and a rate of 0.0004. Start at d = 0, and keep adding what's left of the piece, which is `piece_at(d).end - progress_at(d).distance`. From the 17th step on, d stays at 1545.5798859278725. Each answer is right, since that float is just short of the end of lap 1's first piece, but what's left is too small to add. Also, `piece.curve.at(piece.end - piece.start)` is none for 8 of the 16 pieces, since their ends are rounded up. Should README.md say to loop over `circuit.lap.pieces`, and to use `piece.curve.end()`?
2. **A slight corner can get the radius of a close point that follows it, with no warning.** Take (499000, 4000000), (500000, 4000000), (501000, 4000000.1), a radius of 20,000 and a rate of 0.0004. The bend has that radius. Now add (500000.00005, 4000000.000000005), which is 0.05 mm along the second leg, with a radius of 1. The corner counts as straight, and the bend moves to the new point, where its tightest radius is 5,000. In reverse, the same track still gets 20,000. At these coordinates, it only happens if the gap times the turn is under about 7 nanometers. README.md says that such a turn can be missed, but not that its radius can be lost. Should it say so, or should the wider radius win?
