# clothoid
A track or a camera path jerks wherever a straight meets a circular arc. This package rounds each corner of a polyline with a spiral, an arc and a second spiral, so that steering never jumps. The spirals are clothoids, whose curvature changes steadily with distance. If a turn is slight, the two spirals meet and there's no arc.

Add it to your project with `stet add DIR local/clothoid`, where DIR is this folder.

```stet
import local/clothoid
import vectors { vec2 }

fn main() {
  points = [vec2(0.0, 0.0), vec2(200.0, 0.0), vec2(200.0, 300.0)]

  // The corner has a radius of 100, and curvature may change by 0.0002 in each unit of distance.
  track = clothoid.smooth(points, [100.0], 0.0002)

  for step in 0..=10 {
    // Dividing first makes the last distance exactly the length.
    pose = track.at(track.length * (F64(step) / 10.0)) else panic("that's on the track")
    Console.print("{pose.position.x}, {pose.position.y}: {pose.heading}, {pose.curvature}")
  }
}
```

demo/main.stet is a longer example, which also handles corners that are too close. `stet build demo/main.stet -o tmp/demo` builds it.

| Call | What it does |
|-|-|
| `smooth(points, radii, max_rate)` | Returns a `Path` from the first point to the last. Each of the other points has a radius, so `radii[0]` is for `points[1]`. It also takes an optional `spiral_length`. |
| `path.at(distance)` | Returns a `Pose`, with `position`, `heading` and `curvature`, or none if the distance isn't from 0 to `path.length`. |
| `path.pieces` | Lists the pieces in order. Each has a `start` and an `end` distance, a `curve`, a `shape()` and, in a bend, the index of its `corner`. |
| `path.piece_at(distance)` | Returns the piece that a distance is on, or the later one where two meet. |
| `Clothoid(start, end_curvature, length)` | Makes one curve from a starting `Pose`. It has `at(distance)` and `end()`. |

Use any one unit of length. A heading is in radians from the x axis toward the y axis, and keeps counting past a full circle. Curvature is 1 / radius, and is positive where the heading grows. Unless you give a spiral length, each spiral is as short as `max_rate` allows. To have one of length L lead into a radius R, give a `max_rate` of 1 / (R × L).

A point that the polyline runs straight through isn't a corner, and a bend may run past it. That allows for rounding, so a very slight turn among closely spaced points can count as straight. The path can then miss a point by up to about 2 × 10^-15 of the largest coordinate for each point on that straight. At map coordinates of 4,000,000 m, that's 7 nanometers a point, or 3.6 mm for a straight of 500,000 points.

**A slight corner can get the radius of a very close point,** with no warning, since to within rounding either could be the corner. That can happen if the gap between them, times the turn in radians, is under about 2 × 10^-15 of the largest coordinate. At map coordinates of 4,000,000 m, that's 7 nanometers divided by the turn: a gap of 0.07 mm for a turn of 0.0001, or 7 mm for a turn of 0.000001. **Give both points the same radius to avoid it,** whichever side of the corner the close one is on. In a run of points that are each that close to the next, give it to them all.

For example, take (499000, 4000000), (500000, 4000000), (500000.00005, 4000000.000000005), (501000, 4000000.1), with radii of 20,000 and 1 and a rate of 0.0004. The bend is at point 2, and tightens to a radius of 5,000. In reverse, or with both radii at 20,000, it keeps to 20,000.

The polyline is open, so its first and last points aren't corners, even if they're the same point. For a closed loop, fit a circuit.

## Circuits
A circuit has no ends. Give at least three points, each once, and a radius for every one. The last point leads back to the first. It may go either way round, and cross itself.

```stet
import local/clothoid
import vectors { vec2 }

fn main() {
  points = [vec2(0.0, 0.0), vec2(400.0, 0.0), vec2(400.0, 300.0), vec2(0.0, 300.0)]
  circuit = clothoid.smooth_circuit(points, [50.0, 50.0, 50.0, 50.0], 0.0004)
  Console.print("a lap is {circuit.lap.length} long, in {circuit.lap.pieces.size} pieces")

  for distance in [-10.0, 0.0, 3000.0] {
    pose = circuit.at(distance) else panic("that's within a billion laps")
    progress = circuit.progress_at(distance) else panic("that's within a billion laps")
    Console.print("{progress.distance} into lap {progress.lap}, heading {pose.heading}")
  }
}
```

| Call | What it does |
|-|-|
| `smooth_circuit(points, radii, max_rate)` | Returns a `Circuit`. Every point has a radius, so `radii[0]` is for `points[0]`. It also takes an optional `spiral_length`. |
| `circuit.lap` | Is lap 0 as a `Path`, with its `length` and its `pieces` in order from the start line. |
| `circuit.whole_turns` | Is 1 if a lap adds a full circle to the heading, -1 if it takes one away, and 0 for a figure of eight. |
| `circuit.at(distance)` | Returns the `Pose` on any lap. Position and curvature repeat, and the heading keeps counting. |
| `circuit.piece_at(distance)` | Returns the piece of `circuit.lap` that a distance is on, so its `start`, `end` and headings are lap 0's. |
| `circuit.progress_at(distance)` | Returns a `Progress`, with the `lap` that a distance is on and the `distance` into it. |

The last three return none for a distance that isn't finite, or is more than a billion laps either way.

Distance 0 is the start line. It's at point 0 if that's on a straight, which it splits into the first and last pieces. If point 0 is a corner, it's where that bend ends. If a bend runs past point 0, it's at that bend's end on the same leg. The heading there is from -π to π.

Lap 0 starts at distance 0, and lap -1 ends there. The start line belongs to the later lap and to its first piece. `F64(n) * circuit.lap.length` is always on lap n's start line, whichever way that product rounds.

### Visiting each piece
Rounding breaks two ways that look as if they'd work.
- **Don't step by adding what's left of the piece that you're on.** Outside lap 0, what's left can be too small to add, and your loop never ends. On the circuit above, it sticks at 1545.5798859278725.
- **Don't ask for `piece.curve.at(piece.end - piece.start)`,** on a circuit or a path. A piece's `end` is rounded up, so that distance can be just past its curve's length. You get none for 8 of the 16 pieces above.

Loop over the laps and their pieces instead, and call `piece.curve.end()`, which always gives a pose.

```stet
import local/clothoid
import math { tau }
import vectors { vec2 }

fn main() {
  points = [vec2(0.0, 0.0), vec2(400.0, 0.0), vec2(400.0, 300.0), vec2(0.0, 300.0)]
  circuit = clothoid.smooth_circuit(points, [50.0, 50.0, 50.0, 50.0], 0.0004)

  for lap in 0..2 {
    for piece in circuit.lap.pieces {
      pose = piece.curve.end()

      // A piece's distances and headings are lap 0's. Position and curvature repeat.
      distance = F64(lap) * circuit.lap.length + piece.end
      heading = pose.heading + F64(lap) * F64(circuit.whole_turns) * tau

      position = "({pose.position.x.to_fixed(6)}, {pose.position.y.to_fixed(6)})"
      Console.print("{distance.to_fixed(6)}: {position}, {heading.to_fixed(6)}, {pose.curvature}")
    }
  }
}
```

That visits 32 pieces. The last ends at distance 2598.591524, at (76.857938, 0).

## One length for the spirals
A wide bend needs only a very short spiral to keep to the rate. To have one length for the whole track, give `smooth` or `smooth_circuit` a `spiral_length`.

```stet
import local/clothoid
import vectors { vec2 }

fn main() {
  points = [vec2(0.0, 0.0), vec2(2000.0, 0.0), vec2(2000.0, -2000.0), vec2(2400.0, -2000.0)]

  // All four spirals are 60 long. The rate alone would give 2.5 and 25.
  track = clothoid.smooth(points, [1000.0, 100.0], 0.0004, spiral_length: 60.0)
  for piece in track.pieces { Console.print("{piece.shape().name}: {piece.curve.length}") }
}
```

With the two exceptions below, both spirals of each bend have that length, and the arc between them has the corner's radius and makes the rest of the turn. If the turn, in radians, is no more than the length divided by the radius, there's no arc, and the spirals meet at the curvature that just makes the turn. Even a slight bend of this kind takes about the whole spiral length from each of its legs. Short legs, their missing lengths and a circuit's start line go by the bends that you get, including the exceptions.

**A corner that turns by less than a thousandth of a radian, either way, gets exactly the bend that it would have with no spiral length.** That's about 0.057°, or a millimeter in a meter. So a straight whose points are given to the nearest millimeter gets no full-size bends, if they're at least 3 m apart. Such a point is still a corner. It keeps to its radius and the rate, and no other bend may run past it.

**`max_rate` still holds, and comes first.** Where spirals of your length would change curvature faster than that, the corner gets the longer spirals that it would have with no spiral length. There's no refusal, and its pieces show the length that it got. At a rate of 0.0004, a right angle of radius 40 gets spirals of 62.5, even if you ask for 60. To have your length L at every corner of a thousandth of a radian or more, give a `max_rate` of more than 1 / (R × L), where R is your smallest radius.

## Refusals
`smooth` fails with a `Problem`, and never shrinks a radius to make a bend fit. Indexes are into `points`.

| Problem | Why |
|-|-|
| `:too_close(shortfalls)` | Some bends overlap, or run past an end. There's a `Shortfall` for each such leg, with the points that it runs `from` and `to`, and the length that's `missing`. |
| `:too_few_points`, `:wrong_radius_count` | It takes at least two points, and two fewer radii than points. |
| `:bad_point(i)`, `:bad_radius(i)`, `:bad_rate` | Points must be finite, and the radii and the rate must be positive and finite. |
| `:bad_spiral_length` | A spiral length must be positive and finite, even if there are no corners. This comes straight after `:bad_rate`, and before `:too_close`. |
| `:repeated_point(i)` | A point is the same as the one before it, or very nearly. If there are several, this is the first. |
| `:turns_back(i)` | The polyline reverses there. |
| `:out_of_range` | A distance is near the largest float, or past it. |

`smooth_circuit` fails with a `CircuitProblem`, which has the same cases and its own texts. It takes three points, and as many radii as points. The point before point 0 is the last, so a list that ends with its first point again gets `:repeated_point(0)`. If a circuit turns back at several points, the lowest is named. Short legs are in order of the corner that they leave, so the one that closes the circuit is last, even if it runs through point 0.

A slight turn or a hairpin may be refused again by a tiny length after its missing length is added, sometimes several times over, because the rounding of the moved point changes its angle. That's mostly far from the origin. If that takes a turn from just under a thousandth of a radian to that limit, the corner gets your spiral length, and needs the room for it.

A point is repeated if its distance from the one before it is at most a trillionth of the polyline's largest coordinate, ignoring signs. At map coordinates of 4,000,000 m, that's 4 micrometers. It goes for a corner, a point on a straight and either end, whether or not the two radii agree. So where you join two stretches of track, give the point that they share only once.

`Clothoid` fails with `:bad_length` unless its length is positive and finite. It fails with `:out_of_range` if another number isn't finite or is near the largest float, or if its heading could pass 10^15 radians. That's judged generously, as the starting heading plus the length times the sum of the two curvatures, ignoring signs.

## What's proved
The proofs are of floating-point arithmetic, and are about curvature, distances and refusals. They take the corners that were found, and the turn at each, as given. **Where the path goes is only tested:** that it follows your polyline, and has the right positions, headings and total length.

These hold for every path that `smooth` returns, and for the lap of every circuit, with the start line for its ends. They hold with a spiral length or without.
- The pieces cover the length in order with no gaps. `at` returns none only for a distance that's off the path, and otherwise gives the pose at the right spot on the right piece.
- Curvature is 0 at both ends, and each piece starts with exactly the curvature that the one before it ended with.
- In a bend, curvature is never more than 1 / its corner's radius. Everywhere else, it's 0.
- From one end of a piece to the other, curvature changes by no more than `max_rate` times the length.
- Every point was finite, none was repeated to within the limit above, and the radii, the rate and any spiral length were valid.
- Each corner has a bend, and the path reaches that bend's greatest curvature. Every piece at that corner is one of the bend's spirals or its arc.
- A corner that turns by less than a thousandth of a radian has exactly the same spirals and arc, in length and curvature, with any spiral length as with none.
- If you give a spiral length L, every other bend's spirals are exactly L long wherever the rate allows it. That's where either 1 / radius or turn / L is at most `max_rate` × L.

These depend on how far rounding can move a number, so each is proved for a range.
- **Steering never jumps.** Between any two distances, the curvature that `at` gives changes by no more than `max_rate` times their difference, plus a trillionth of the path's greatest curvature, or 10^-24 if that's more. That's for a length, a rate and curvatures up to 10^12.
- Along a spiral that has no curvature at one end, curvature is within rounding of a steady change. That's for lengths from 10^-40 to 10^20 and curvatures up to 10^20.

These are proved of the lengths and the curvature that are chosen for each bend, to within a trillionth. They're for turns of at least 10^-16 radians, radii and spiral lengths from 10^-12 to 10^12, and rates from 10^-24 to 10^12.
- **A bend's spirals and arc add up to its whole turn,** in the right direction. That the path has each of them exactly once, and so makes that turn, is only tested.
- **With no spiral length, no bend is wider than it has to be.** It steers at the full rate, and either reaches its corner's radius or has no arc. With a spiral length, that still goes for a turn of under a thousandth of a radian.
- At any larger turn, with a spiral length L that the rate allows, a bend has no arc if its turn is at most L / radius. Otherwise it reaches its radius.
- Where the rate doesn't allow L at such a turn, the spirals are at least L long, and the bend is no wider than it has to be.

These hold for the refusals that `smooth` gives, and for those of `smooth_circuit`.
- The legs run end to end from the first point to the last, or once round a circuit, and each is as long as its points are apart.
- Given valid input and the room that each bend takes, you get `:too_close` exactly when a leg is too short. It lists every such leg once, in order, and no other.
- A missing length is at least what the leg lacks. It adds at most a billionth of the length that the leg needs, or 8 roundings if that's more. A rounding is 2^-52 of the largest coordinate of the leg's ends. A missing length is never under 8 roundings, so adding it to a point always moves it.
- `:too_few_points`, `:wrong_radius_count`, `:bad_point`, `:repeated_point`, `:bad_radius` and `:bad_rate` are only given for an input that has that fault, at the index that they name.
- `:bad_spiral_length` is given exactly when that length isn't positive and finite, and the points, the radii and the rate have been accepted.
- A polyline with a repeated point always gets `:repeated_point`, for the first such point, unless a point isn't finite. Then it gets `:bad_point`. A circuit of fewer than three points gets `:too_few_points` first. The distance and the limit are both rounded, and the proof takes `hypot` on trust.

These hold on every lap of a circuit. Finding the right lap for a distance, and the right spot on it, is only tested. So steering is proved never to jump for `circuit.lap.at`, and only tested for `circuit.at`.
- `at`, `piece_at` and `progress_at` return none only for a distance that isn't finite, or is more than a billion laps either way.
- Every pose is one of lap 0's, with whole circles added to its heading, and it's no tighter than its corner's radius.
- Curvature is exactly 0 where a lap starts and where it ends.
- The distance into a lap is less than its length. That it's never negative is checked on every call.

`Clothoid` fails with `:bad_length` exactly when the length isn't positive and finite. It accepts any other length up to 10^9, with coordinates and a heading up to 10^14 and curvatures up to 10^5.

## What's only tested
- Positions and headings: that they match the published Fresnel integrals and a plain integration, that they agree with the curvature, and that they don't jump from the first point to the last. Pieces meet to within rounding, and not exactly.
- Which points are corners, which are run straight through and which turn back, the angle at each corner, and the room that each bend takes. So it's only tested that a bend starts and ends on its two legs.
- That the path's length is right. The proofs would allow a straight of the wrong length, or a piece whose `start` and `end` are farther apart than its curve is long.
- Where a circuit's start line is, its whole turns, and that the pose doesn't jump there on any lap.
- That starting a circuit's list at another point gives the same bends and length, or the same short legs, and that they're those of an open polyline.
- How far a straight can miss a point that it runs through, and how close a point has to be for a corner to get its radius.
- That a polyline or a circuit that fits is accepted. The proofs would allow a wrong `:turns_back` or `:out_of_range`, or a wrong refusal of a larger `Clothoid`.
- That adding the missing lengths is enough, apart from the slight turns and hairpins above, while adding a thousandth less than a leg lacks isn't. A missing length is for the angles as they are, so moving a point in a way that changes them needs another try.
- Numbers outside the ranges above: that a track is the same when it's scaled by up to 2^400 either way.
- That no input causes a panic or a pose that isn't finite, and that every call ends. Some indexes and ranges are still checked at run time.

Fitting takes time in proportion to the corners, and `at` is a binary search and a short integration. A million corners take about a second to fit, and about 400 MB, with a spiral length or without. A circuit of that size takes the same, and a far lap takes the same steps to look up as the first.
