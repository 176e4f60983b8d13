# Notes

## Rules that must always hold
1. The steering never jumps: curvature is continuous along the whole path, and is zero at both ends.
2. No bend is tighter than the radius that I gave for it. If either of two very close points could be the corner, to within rounding, it may have either one's radius (README.md).
3. Curvature never changes faster than I allowed.
4. The pieces cover the path's length in order, with no gaps, so every distance along it has a pose.
5. The path follows my polyline from its first point to its last, with no jump in position or heading. Each bend makes its whole turn, and starts and ends on its two legs, with a spiral length or without.
6. If corners are too close, I get no path. One failure lists every leg that's too short, with both of its points and the length that it lacks.
7. If I give a point twice in a row, to within a trillionth of the polyline's largest coordinate, I get no path. Only the first such point is ever named as repeated.
8. A spiral length never changes the bend at a corner that turns by less than a thousandth of a radian, either way.
9. Rules 1 to 8 hold all the way round a circuit, where the point before point 0 is the last. Its ends are the start line, and position, heading and curvature never jump there, on any lap.
10. Starting a circuit's list at another of its points gives the same bends and lap length, or the same short legs, apart from rounding and the very slight turns that may count as straight.

## Other rules
- Bends may touch, with no straight between them, and a bend may start on the first point or end on the last. Whether a leg fits is decided with no margin.
- The margin in a missing length covers the rounding of the moved points for turns from 20° to 160°. Outside that range, rounding can change the turn by more.
- A point counts as being on a straight line if it's off it by no more than a few roundings of the coordinates there. That's 8 near an end of the line and 4 at its middle, where a rounding is 2^-52 of the largest coordinate of the line's ends. Its radius isn't used, but still has to be valid.
- Each point is judged against the line from the last corner to a later point, and not against the finished leg. That can lose a very slight turn (README.md), but false corners in a straight would hurt more.
- A polyline turns back if it turns by over 179° and returns to within 8 such roundings of the leg that it came along. Any wider hairpin is a corner.
- A circuit's corners are looked for from its point with the least x, and then the least y. So where the list starts can only change which slight turns count as straight if the circuit visits that place twice.
- A circuit's refusals come in the same order as a polyline's.
- The float that's nearest to a lap's start line counts as on it, which moves a pose by at most half a rounding of the distance. Any other distance short of the line is on the earlier lap, even -1e-20.
- Just short of distance 0, floats are closer together than at the end of a lap. A pose on lap -1 is that of the nearest distance into the lap that a float can hold.
