# clothoid
This package rounds the corners of a track or a camera path so that steering never jumps. You give it points, a radius for each corner, and a limit on how fast curvature may change. It returns a path with a position, a heading and a curvature at every distance.

Each corner gets a spiral, an arc and a second spiral. The spirals are clothoids, whose curvature changes steadily with distance. If a turn is slight, they meet and there's no arc.

## Smoothing a polyline
In your project, run `stet add DIR local/clothoid`, where DIR is this folder. Save this as corner.stet, and run it with `stet run corner.stet`.

```stet
import local/clothoid
import vectors { vec2 }

fn main() {
  points = [vec2(0.0, 0.0), vec2(200.0, 0.0), vec2(200.0, 300.0)]

  // The corner has a radius of 100, and curvature may change by 0.0002 in each unit of distance.
  track = clothoid.smooth(points, [100.0], 0.0002)

  for step in 0..=5 {
    // Dividing first makes the last distance exactly the length.
    pose = track.at(track.length * (F64(step) / 5.0)) else panic("that's on the track")
    position = "({pose.position.x.to_fixed(1)}, {pose.position.y.to_fixed(1)})"
    (heading, curvature) = (pose.heading.to_fixed(3), pose.curvature.to_fixed(4))
    Console.print("{position}: heading {heading}, curvature {curvature}")
  }
}
```

It prints:

```text
(0.0, 0.0): heading 0.000, curvature 0.0000
(91.0, 0.2): heading 0.029, curvature 0.0034
(172.8, 33.6): heading 0.830, curvature 0.0100
(200.0, 118.0): heading 1.564, curvature 0.0016
(200.0, 209.0): heading 1.571, curvature 0.0000
(200.0, 300.0): heading 1.571, curvature 0.0000
```

| Call | What it does |
|-|-|
| `smooth(points, radii, max_rate)` | Returns a `Path` from the first point to the last. Each of the other points has a radius, so `radii[0]` is for `points[1]`. |
| `path.at(distance)` | Returns a `Pose`, with `position`, `heading` and `curvature`, or none if the distance isn't from 0 to `path.length`. |
| `path.pieces` | Lists the pieces in order. Each has a `start` and an `end` distance, a `curve`, a `shape()` and, in a bend, the index of its `corner`. |
| `path.piece_at(distance)` | Returns the piece that a distance is on, or the later one where two meet. |
| `Clothoid(start, end_curvature, length)` | Makes one curve from a starting `Pose`. It has `at(distance)` and `end()`. |

Use any one unit of length. A heading is in radians from the x axis toward the y axis, and keeps counting past a full circle. Curvature is 1 / radius, and is positive where the heading grows. By default, each spiral is as short as `max_rate` allows. To have one of length L lead into a radius R, give a `max_rate` of 1 / (R × L).

A point that the polyline runs straight through isn't a corner, and a bend may run past it. Nor are the first and last points, even if they're the same. For a closed loop, fit a circuit.

Fitting takes time in proportion to the corners, and a million take about a second and 400 MB. `at` is a binary search and a short integration, on any lap.

## Circuits
Give `smooth_circuit` at least three points, each once, and a radius for every one. The last point leads back to the first. A circuit may go either way round, and cross itself.

| Call | What it does |
|-|-|
| `smooth_circuit(points, radii, max_rate)` | Returns a `Circuit`. `radii[0]` is for `points[0]`. |
| `circuit.lap` | Is lap 0 as a `Path`, from the start line. |
| `circuit.whole_turns` | Counts the full circles that a lap adds to the heading: 1 or -1 for a ring, and 0 for a figure of eight. |
| `circuit.at(distance)` | Returns the `Pose` on any lap. Position and curvature repeat, and the heading keeps counting. |
| `circuit.piece_at(distance)` | Returns a piece of `circuit.lap`, so its `start`, `end` and headings are lap 0's. |
| `circuit.progress_at(distance)` | Returns a `Progress`, with the `lap` that a distance is on and the `distance` into it. |

The last three return none for a distance that isn't finite, or is more than a billion laps either way.

Distance 0 is the start line, where lap 0 starts and lap -1 ends. It belongs to the later lap and to its first piece, and the heading there is from -π to π. It's at point 0 if that's on a straight, which it splits into the first and last pieces. If point 0 is a corner, it's where that bend ends. If a bend runs past point 0, it's at that bend's end on the same leg.

To visit each piece, loop over the laps and their pieces, and call `piece.curve.end()`, which always gives a pose. [Two other ways fail](#stepping-from-piece-to-piece).

```stet
import local/clothoid
import math { tau }
import vectors { vec2 }

fn main() {
  points = [vec2(0.0, 0.0), vec2(400.0, 0.0), vec2(400.0, 300.0), vec2(0.0, 300.0)]
  circuit = clothoid.smooth_circuit(points, [50.0, 50.0, 50.0, 50.0], 0.0004)

  for lap in 0..2 {
    for piece in circuit.lap.pieces {
      pose = piece.curve.end()

      // A piece's distances and headings are lap 0's. Position and curvature repeat.
      distance = F64(lap) * circuit.lap.length + piece.end
      heading = pose.heading + F64(lap) * F64(circuit.whole_turns) * tau

      position = "({pose.position.x.to_fixed(6)}, {pose.position.y.to_fixed(6)})"
      Console.print("{distance.to_fixed(6)}: {position}, {heading.to_fixed(6)}, {pose.curvature}")
    }
  }
}
```

That visits 32 pieces. The last ends at distance 2598.591524, at (76.857938, 0).

## One length for the spirals
A wide bend needs only a very short spiral to keep to the rate. To have one length throughout, give either call a `spiral_length`, as in `smooth(points, radii, 0.0004, spiral_length: 60.0)`.

Both spirals of each bend then have that length, and an arc of the corner's radius makes the rest of the turn. If the turn is no more than the length divided by the radius, there's no arc, and the spirals meet at the curvature that just makes the turn. Even such a bend takes about the whole spiral length from each leg.

Two kinds of corner get the bend that they would have with no spiral length. There's no refusal, and the pieces show the length that they got. Short legs and the start line go by the bends that you get.
- **A corner that turns by less than a thousandth of a radian** (about 0.057°), either way. So a straight that's given to the nearest millimeter gets no full-size bends, if its points are at least 3 m apart. Such a point is still a corner. It keeps to its radius and the rate, and no other bend may run past it.
- **A corner where your length would break `max_rate`,** which comes first. At a rate of 0.0004, a right angle of radius 40 gets spirals of 62.5, even if you ask for 60. To avoid that, give a `max_rate` of more than 1 / (R × L), where R is your smallest radius and L is your length.

## Refusals
`smooth` fails with a `Problem`, and never shrinks a radius to make a bend fit. Indexes are into `points`. To see a refusal handled, run `stet run demo/main.stet` in this folder.

| Problem | Why |
|-|-|
| `:too_close(shortfalls)` | Some bends overlap, or run past an end. There's a `Shortfall` for each such leg, with the points that it runs `from` and `to`, and the length that's `missing`. |
| `:too_few_points`, `:wrong_radius_count` | It takes at least two points, and two fewer radii than points. |
| `:bad_point(i)`, `:bad_radius(i)`, `:bad_rate` | Points must be finite, and the radii and the rate must be positive and finite. |
| `:bad_spiral_length` | It must be positive and finite, even if there are no corners. This comes straight after `:bad_rate`, and before `:too_close`. |
| `:repeated_point(i)` | This is the first point that's the same as the one before it, or [very nearly](#close-points). Where you join two stretches of track, give their shared point only once. |
| `:turns_back(i)` | The polyline reverses there. |
| `:out_of_range` | A distance is near the largest float, or past it. |

`smooth_circuit` fails with a `CircuitProblem`, which has the same cases and its own texts. The point before point 0 is the last, so a list that ends with its first point again gets `:repeated_point(0)`. Of several reversals, the lowest is named. Short legs are in order of the corner that they leave, so the one that closes the circuit is last, even if it runs through point 0.

`Clothoid` fails with `:bad_length` unless its length is positive and finite. It fails with `:out_of_range` if another number isn't finite or is near the largest float, or if its heading could pass 10^15 radians. That's judged as the starting heading plus the length times the sum of the two curvatures, ignoring signs.

## What's proved
The proofs are of floating-point arithmetic, and are about curvature, distances and refusals. They take the corners that were found, their turns and the room that each bend needs as given. They cover a path and a circuit's lap 0, with a spiral length or without. Those marked † hold to within rounding, for [numbers in a range](#the-ranges-of-the-proofs).
- **Steering never jumps.** Curvature is 0 at both ends, and exactly equal where two pieces meet. No piece changes it faster than `max_rate`, and nor does `at` between any two distances†.
- **No bend is tighter than its radius,** on any lap, and nothing else curves.
- **The pieces cover the length** in order with no gaps, and `at` gives the right spot on the right piece.
- **Each corner has its bend,** whose spirals and arc add up to its turn†. With no spiral length, it's no wider than it has to be†.
- **A spiral length is kept wherever the rate allows,** and the bend reaches its radius unless the spirals alone make the turn†. Where it doesn't, the spirals are at least that long, and no longer than they have to be†. A turn of under a thousandth of a radian gets exactly the bend that it would with no spiral length.
- **You get `:too_close` exactly when a leg is too short,** given valid input. It lists each such leg once, in order, with at least the length that it lacks.
- **Bad input is refused.** No path comes from a point that's repeated or isn't finite, or from a bad radius, rate or spiral length. Those refusals, and the two about counts, are only given for that fault, at the index that they name.
- **Every pose on a circuit is one of lap 0's,** with whole circles added to its heading. You get none only for a distance that isn't finite or is past a billion laps. The distance into a lap is less than its length. That it's never negative is checked on every call.

## What's only tested
- **Where the path goes:** that it follows your points, that it has each bend's spirals and arc exactly once, and that its positions, headings and lengths are right. Curves are compared with the published Fresnel integrals and a plain integration.
- Which points are corners, which are run straight through and which turn back, the angle at each corner, and the room that each bend takes.
- Where a circuit's start line is, its whole turns, and which lap and spot a distance is on. So it's only tested that `circuit.at` never jumps.
- That starting a circuit's list at another point gives the same bends and length, or the same short legs, and that they're those of an open polyline.
- That a track that fits is accepted, with no wrong `:turns_back` or `:out_of_range`, and that adding the missing lengths is enough.
- The sizes that are given below for a missed point or a lost radius, and that a track is the same when it's scaled by up to 2^400 either way.
- That no input causes a panic or a pose that isn't finite, and that every call ends. Some indexes and ranges are checked at run time.

## The fine points of rounding
Pieces meet to within rounding, and not exactly. Below, map coordinates are those of about 4,000,000 m.

### Stepping from piece to piece
- **Don't step by adding what's left of the piece that you're on.** Outside lap 0, that can be too small to add, and your loop never ends. On the circuit above, it sticks at 1545.5798859278725.
- **Don't ask for `piece.curve.at(piece.end - piece.start)`,** on a circuit or a path. A piece's `end` is rounded up, so that can be just past its curve's length. You get none for 8 of that circuit's 16 pieces.

`F64(n) * circuit.lap.length` is always on lap n's start line, whichever way that product rounds.

### Close points
A point is repeated if its distance from the one before it is at most a trillionth of the track's largest coordinate, ignoring signs. At map coordinates, that's 4 micrometers. It goes for any point, whether or not the two radii agree.

A very slight turn among closely spaced points can count as straight. The path can then miss a point by up to about 2 × 10^-15 of the largest coordinate for each point on that straight. At map coordinates, that's 7 nanometers a point, or 3.6 mm for 500,000 points.

**A slight corner can get the radius of a very close point,** with no warning, since either could be the corner. That can happen if their gap times the turn is under about 2 × 10^-15 of the largest coordinate. At map coordinates, that's a gap of 0.07 mm for a turn of 0.0001 radians, or 7 mm for 0.000001. **Give both points the same radius to avoid it,** whichever side of the corner the close one is on. In a run of such points, give it to them all.

For example, take (499000, 4000000), (500000, 4000000), (500000.00005, 4000000.000000005), (501000, 4000000.1), with radii of 20,000 and 1 and a rate of 0.0004. The bend is at point 2, and tightens to a radius of 5,000. In reverse, or with both radii at 20,000, it keeps to 20,000.

### Missing lengths
A missing length has a margin of a billionth of the length that the leg needs, or 8 roundings if that's more, so adding it always moves a point. A rounding is 2^-52 of the largest coordinate of the leg's ends.

It's for the angles as they are, so a move that changes them needs another try. Rounding alone can do that to a slight turn or a hairpin, mostly far from the origin, and the leg is then refused again by a tiny length, sometimes several times over. If that takes a turn up to a thousandth of a radian, the corner gets your spiral length, and needs the room for it.

### The ranges of the proofs
- Between two distances, curvature may pass the rate by a trillionth of the path's greatest curvature, or 10^-24 if that's more. That's proved for a length, a rate and curvatures up to 10^12.
- A spiral from or to a straight changes its curvature steadily, to within rounding, for lengths from 10^-40 to 10^20 and curvatures up to 10^20.
- A bend's shape is proved to within a trillionth, for turns of at least 10^-16 radians, radii and spiral lengths from 10^-12 to 10^12, and rates from 10^-24 to 10^12.
- `Clothoid` is proved to accept any positive length up to 10^9, with coordinates and a heading up to 10^14 and curvatures up to 10^5. Accepting a larger one is only tested.
- The proof about repeated points rounds both the distance and its limit, and takes `hypot` on trust.
