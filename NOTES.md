# Notes

## Rules that must always hold
1. The steering never jumps: curvature is continuous along the whole path, and is zero at both ends.
2. No bend is tighter than the radius that I gave for it. If either of two very close points could be the corner, to within rounding, it may have either one's radius (README.md).
3. Curvature never changes faster than I allowed.
4. The pieces cover the path's length in order, with no gaps, so every distance along it has a pose.
5. The path follows my polyline from its first point to its last, with no jump in position or heading.
6. If corners are too close, I get no path. One failure lists every leg that's too short, with both of its points and the length that it lacks.
7. If I give a point twice in a row, to within a trillionth of the polyline's largest coordinate, I get no path.
8. I'm told that a point is repeated only if it's within that limit of the one before it, and no earlier point is.
9. On a circuit, position, heading and curvature never jump at the start line, on any lap.
10. Starting a circuit's list at another of its points gives the same bends and lap length, or the same short legs, apart from rounding and the very slight turns that may count as straight.
11. Rules 1 to 8 hold all the way round a circuit, with the start line for its ends. The point before point 0 is the last.
12. With a spiral length, each bend still makes its whole turn, and starts and ends on its two legs, on a polyline or a circuit.
13. A spiral length never changes the bend at a corner that turns by less than a thousandth of a radian, either way.

## Other rules
- If I give a spiral length, both spirals of each bend have it, unless that would break rule 3 or rule 13. The arc has the corner's radius and makes the rest of the turn. There's no arc if the turn is no more than the length divided by the radius.
- Where my spiral length would break the rate, the rate wins. That corner alone gets the longer spirals that it would have with no spiral length. There's no refusal, and its pieces show the length that it got.
- Short legs, their missing lengths and a circuit's start line go by the bends that I get, including any whose spirals rules 3 and 13 have made longer or shorter.
- A spiral length that isn't positive and finite is refused even if there are no corners. That comes straight after a bad rate, and before short legs.
- A missing length is overstated by a billionth of the length that the leg needs, or by 8 roundings of its points' largest coordinate if that's more, to allow for the rounding of the moved points. Rounding can change a turn of under 20° or over 160° by more than that covers, and the leg is then refused again by a tiny length, or by about the spiral length if rounding takes the turn up to a thousandth of a radian. So a slight turn may need several tries. Whether a leg fits is decided with no margin.
- Bends may touch, with no straight between them, and a bend may start on the first point or end on the last.
- A point counts as being on a straight line if it's off it by no more than a few roundings of the coordinates there. That's 8 near an end of the line and 4 at its middle, where a rounding is 2^-52 of the largest coordinate of the line's ends. Its radius isn't used, but still has to be valid.
- Each point is judged against the line from the last corner to a later point, and not against the finished leg. That can lose a very slight turn (README.md), but false corners in a straight would hurt more.
- A polyline turns back if it turns by over 179° and returns to within 8 such roundings of the leg that it came along. Any wider hairpin is a corner.
- A piece's end is rounded up to the next float, so it can span a rounding more than its curve's length.
- A circuit's start line is on the leg that leaves point 0 or runs through it, at the place nearest to point 0 that's outside that leg's two bends. It belongs to the later lap, and to its first piece.
- A lap's start line is seldom exactly a float, so the nearest one, which is the lap's number times its length, counts as on it. That moves a pose by at most half a rounding of the distance. Any other distance short of the line is on the earlier lap, even -1e-20.
- Just short of distance 0, floats are closer together than at the end of a lap. A pose on lap -1 is that of the nearest distance into the lap that a float can hold.
- A circuit's corners are looked for from its point with the least x, and then the least y. So where the list starts can only change which slight turns count as straight if the circuit visits that place twice.
- A circuit's refusals come in the same order as a polyline's. Of several repeats or reversals, the lowest index is named. Short legs are listed by the corner that they leave, so the one that closes the circuit is last, even if it runs through point 0.
