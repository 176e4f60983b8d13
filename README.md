# clothoid
A track or a camera path jerks wherever a straight meets a circular arc. This package rounds each corner of a polyline with a spiral, an arc and a second spiral, so that steering never jumps. The spirals are clothoids, whose curvature changes steadily with distance. If a turn is slight, the two spirals meet and there's no arc.

Add it to your project with `stet add DIR local/clothoid`, where DIR is this folder.

```stet
import local/clothoid
import vectors { vec2 }

fn main() {
  points = [vec2(0.0, 0.0), vec2(200.0, 0.0), vec2(200.0, 300.0)]

  // The corner has a radius of 100, and curvature may change by 0.0002 in each unit of distance.
  track = clothoid.smooth(points, [100.0], 0.0002)

  for step in 0..=10 {
    // Dividing first makes the last distance exactly the length.
    pose = track.at(track.length * (F64(step) / 10.0)) else panic("that's on the track")
    Console.print("{pose.position.x}, {pose.position.y}: {pose.heading}, {pose.curvature}")
  }
}
```

demo/main.stet is a longer example, which also handles corners that are too close. `stet build demo/main.stet -o tmp/demo` builds it.

| Call | What it does |
|-|-|
| `smooth(points, radii, max_rate)` | Returns a `Path` from the first point to the last. Each of the other points has a radius, so `radii[0]` is for `points[1]`. |
| `path.at(distance)` | Returns a `Pose`, with `position`, `heading` and `curvature`, or none if the distance isn't from 0 to `path.length`. |
| `path.pieces` | Lists the pieces in order. Each has a `start` and an `end` distance, a `curve`, a `shape()` and, in a bend, the index of its `corner`. |
| `path.piece_at(distance)` | Returns the piece that a distance is on, or the later one where two meet. |
| `Clothoid(start, end_curvature, length)` | Makes one curve from a starting `Pose`. It has `at(distance)` and `end()`. |

Use any one unit of length. A heading is in radians from the x axis toward the y axis, and keeps counting past a full circle. Curvature is 1 / radius, and is positive where the heading grows. To have a spiral of length L lead into a radius R, give a `max_rate` of 1 / (R × L).

A point that the polyline runs straight through isn't a corner, and a bend may run past it. For a closed loop, start and end at the same point in the middle of a straight.

## Refusals
`smooth` fails with a `Problem`, and never shrinks a radius to make a bend fit. Indexes are into `points`.

| Problem | Why |
|-|-|
| `:too_close(shortfalls)` | Some bends overlap, or run past an end. There's a `Shortfall` for each such leg, with the points that it runs `from` and `to`, and the length that's `missing`. |
| `:too_few_points`, `:wrong_radius_count` | It takes at least two points, and two fewer radii than points. |
| `:bad_point(i)`, `:bad_radius(i)`, `:bad_rate` | Points must be finite, and the radii and the rate must be positive and finite. |
| `:repeated_point(i)`, `:turns_back(i)` | A point is the same as the one before it, or the polyline reverses there. |
| `:out_of_range` | A distance is near the largest float, or past it. |

`Clothoid` fails with `:bad_length` unless its length is positive and finite. It fails with `:out_of_range` if another number isn't finite or is near the largest float, or if its heading could pass 10^15 radians.

## What's proved
These hold for every path that `smooth` returns, in floating-point arithmetic.
- The pieces cover the length in order with no gaps, and `at` returns none only for a distance that's off the path.
- Curvature is 0 at both ends, and each piece starts with exactly the curvature that the one before it ended with.
- No pose has more curvature than 1 / the radius of the corner that its piece names, and a piece that names none is straight.
- From one end of a piece to the other, curvature changes by no more than `max_rate` times the length.
- Along a spiral's curve, curvature is within rounding of a steady change, for lengths from 10^-20 to 10^20 and curvatures up to 10^20.
- Given the room that each bend takes, no path has bends that overlap. The list of shortfalls has every leg that's too short and no other, and asks for at least what each lacks.

## What's only tested
- Positions and headings: that they match the published Fresnel integrals and a plain integration, that they agree with the curvature, and that they don't jump from the first point to the last. Pieces meet to within rounding, and not exactly.
- That `at` reads the right spot on its piece. It's proved to pick the right piece.
- Finding the corners and the room that each bend takes, that a bend reaches its radius unless the turn is slight, and that a polyline that fits is accepted.
- That a refusal carries the whole list of shortfalls, and that adding the missing lengths is enough, while adding a thousandth less isn't. A missing length is for the angles as they are, so moving a point in a way that changes them needs another try.
- That no input causes a panic or a pose that isn't finite.

Fitting takes time in proportion to the corners, and `at` is a binary search and a short integration. A million corners took under a second to fit, and about 400 MB.
