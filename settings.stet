// Checks the radii, the rate and the spiral length, and applies them to each corner.
import ./bend { Bend }
import ./curve { Clothoid, Point, is_positive }
import ./path { Piece }
import ./polyline { Form, Leg }
import ./problem { Problem }

// All that a caller gives but the points. There's a radius for each point that isn't an end.
pub data Settings { form: Form, radii: [F64], max_rate: F64, spiral_length: F64? = none }

pub fn Settings.check(self, points: [Point]) fails Problem {
  claim succeeds == @are_valid_for(points)

  if @radii.size != points.size - @form.end_count { fail :wrong_radius_count }
  if @radii.find_where(radius => not is_positive(radius)) is some(at) {
    fail :bad_radius(at + @form.first_inner)
  }

  if not is_positive(@max_rate) { fail :bad_rate }
  if @spiral_length is some(length) and not is_positive(length) { fail :bad_spiral_length }
}

// Returns the bend at the end of each leg that leads into another.
pub fn Settings.fit_bends(self, legs: [Leg]) -> List<Bend> {
  proved require legs.size > 0, @are_positive()
  proved require every index in 0..legs.size - @form.first_inner {
    radius_at(legs[index].to, @form, @radii) is not none
  }

  // Each bend is fitted to its own corner's turn and radius, whatever the others are.
  claim result.size == legs.size - @form.first_inner
  claim every index, bend in result {
    radius_at(legs[index].to, @form, @radii) is some(radius)
      and identical(bend, Bend.fit(legs[index].turn, radius, @max_rate, @spiral_length))
  }

  // So it keeps to that radius, and to the rate.
  claim every index, bend in result {
    radius_at(legs[index].to, @form, @radii) is some(radius)
      and bend.peak.abs() <= 1.0 / radius
      and every curve: Clothoid {
        if bend.includes(curve) { curve.keeps_to_rate(@max_rate) }
      }
  }

  first = @form.first_inner
  legs[..legs.size - first].map(leg => {
    Bend.fit(leg.turn, @radii[leg.to - first], @max_rate, @spiral_length)
  })
}

// The claims are written in these terms.

pub spec fn radius_at(point: Int, form: Form, radii: [F64]) -> F64? {
  radii.get(if form is :open { point - 1 } else { point })
}

// Returns the most curvature that a piece may have, which is none at all outside a bend.
pub spec fn most_curvature(piece: Piece, form: Form, radii: [F64]) -> F64 {
  if piece.corner is some(corner) and radius_at(corner, form, radii) is some(radius) {
    1.0 / radius
  } else {
    0.0
  }
}

spec fn Settings.are_positive(self) -> Bool {
  @radii.all(radius => is_positive(radius))
    and is_positive(@max_rate)
    and if @spiral_length is some(length) { is_positive(length) } else { true }
}

pub spec fn Settings.are_valid_for(self, points: [Point]) -> Bool {
  @radii.size == points.size - @form.end_count and @are_positive()
}
