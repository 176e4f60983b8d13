// Fits a spiral, an arc and a second spiral into one corner.
import ./curve { Clothoid, CurveProblem, Point, Pose, is_positive }

// A corner that turns by fewer radians than this may be just a rounded point on a straight, where
// spirals of a given length would take about that much from each leg.
const min_turn_for_length = 0.001

// The shape of a bend, which is symmetrical. Its peak is the curvature between its two spirals.
// If the turn is slight, the spirals meet, and arc_length is 0.
pub data Bend { turn: F64, peak: F64, spiral_length: F64, arc_length: F64 }

// Decides which bend a corner gets. It has spirals of the given length, unless there's no such
// length, the turn is under a thousandth of a radian, or those spirals would steer faster than the
// rate allows. Then it gets the tightest bend.
pub fn Bend.fit(turn: F64, radius: F64, max_rate: F64, spiral_length: F64? = none) -> Bend {
  proved require is_positive(radius), is_positive(max_rate), turn.is_finite()
  proved require if spiral_length is some(length) { is_positive(length) }

  // Whichever bend it is, it keeps to the radius and the rate.
  claim result.peak.abs() <= 1.0 / radius
  claim every curve: Clothoid {
    if result.includes(curve) { curve.keeps_to_rate(max_rate) }
  }

  // A spiral length never changes the bend at a corner of under a thousandth of a radian.
  claim if spiral_length is none or turn.abs() < 0.001 {
    identical(result, Bend.tightest(turn, radius, max_rate))
  }

  // Any other bend has that length wherever the rate allows, and a spiral is never cut short.
  claim if spiral_length is some(length) and turn.abs() >= 0.001 {
    (if rate_allows(turn, radius, max_rate, length) { result.spiral_length == length })
      and if is_in_range(turn, radius, max_rate) and 1e-12 <= length <= 1e12 {
        result.suits_length(turn, radius, max_rate, length)
      }
  }

  if spiral_length is some(length) and turn.abs() >= min_turn_for_length {
    bend = Bend.with_spirals(turn, radius, length)
    if bend.peak.abs() <= max_rate * length { return bend }

    proof if is_in_range(turn, radius, max_rate) and 1e-12 <= length <= 1e12 {
      rate_needs_longer(turn.abs(), 1.0 / radius, max_rate, length)
    }
  }

  Bend.tightest(turn, radius, max_rate)
}

// Returns the bend that turns by an angle as tightly as the radius and the rate allow.
fn Bend.tightest(turn: F64, radius: F64, max_rate: F64) -> Bend {
  proved require is_positive(radius), is_positive(max_rate), turn.is_finite()

  claim result.peak.abs() <= 1.0 / radius
  claim result.peak.abs() <= max_rate * result.spiral_length
  claim every curve: Clothoid {
    if result.includes(curve) { curve.keeps_to_rate(max_rate) }
  }

  // A bend that's wider than it has to be could be refused for room that it doesn't need.
  claim if is_in_range(turn, radius, max_rate) { result.is_tightest(turn, radius, max_rate) }

  (angle, limit) = (turn.abs(), 1.0 / radius)

  // A spiral ends when it reaches the limit, or has made half of the turn.
  to_limit = limit / max_rate
  to_half_turn = angle.sqrt() / max_rate.sqrt()

  // If a length underflowed to 0, the curvature would jump.
  spiral_length = max(min(to_limit, to_half_turn), F64.smallest_normal())

  // The peak is taken from the rounded length, so that rounding can't break either limit.
  peak = min(limit, max_rate * spiral_length)
  arc_length = if to_limit < to_half_turn { max(angle / peak - spiral_length, 0.0) } else { 0.0 }

  // Each length solves its equation to within rounding, and the shorter one decides the peak.
  proof if is_in_range(turn, radius, max_rate) {
    prove 1e-15 <= to_half_turn <= 1e13
    prove (max_rate * to_limit - limit).abs() <= 1e-14 * limit
    prove (max_rate * to_half_turn * to_half_turn - angle).abs() <= 1e-14 * angle
    prove peak > 0.0
    prove (peak - max_rate * spiral_length).abs() <= 1e-13 * (max_rate * spiral_length) by {
      cases to_limit < to_half_turn
    }

    prove is_about(peak, max_rate * spiral_length)
    if to_limit < to_half_turn {
      prove is_about(peak, limit)
      prove is_about(peak * (spiral_length + arc_length), angle)
    } else {
      spirals_make_turn(angle, peak, max_rate * spiral_length, spiral_length)
      prove is_about(peak * (spiral_length + arc_length), angle)
    }
  }

  Bend { turn, peak: if turn < 0.0 { -peak } else { peak }, spiral_length, arc_length }
}

// Returns the bend that turns by an angle with spirals of a given length, however fast they steer.
fn Bend.with_spirals(turn: F64, radius: F64, spiral_length: F64) -> Bend {
  angle = turn.abs()
  peak = min(1.0 / radius, angle / spiral_length)
  arc_length = if angle > spiral_length / radius { angle * radius - spiral_length } else { 0.0 }
  Bend { turn, peak: if turn < 0.0 { -peak } else { peak }, spiral_length, arc_length }
}

// Returns how far before the corner the bend starts, which is also how far after it the bend ends.
pub fn Bend.setback(self) -> F64 fails CurveProblem {
  var middle = @entry(Point { x: 0.0, y: 0.0 }, 0.0).end()
  if @arc_length > 0.0 {
    middle = arc_from(middle, @arc_length).pose_at(@arc_length / 2.0)
  }

  // The corner is where the bend's line of symmetry crosses the x axis.
  middle.position.x + middle.position.y * (@turn / 2.0).tan()
}

// Returns the bend's curves in order, for a start at the end of a straight.
pub fn Bend.curves(self, position: Point, heading: F64) -> List<Clothoid> fails CurveProblem {
  claim if succeeds {
    result.size >= 2
      and result[0].start.curvature == 0.0
      and result[result.size - 1].end_curvature == 0.0
  }

  claim if succeeds {
    every index in 1..result.size {
      result[index].start.curvature == result[index - 1].end_curvature
    }
  }

  claim if succeeds {
    every curve in result { @includes(curve) }
  }

  claim if succeeds { result[0].end_curvature == @peak }

  // Leaving out even a very short arc would put a kink where the bend ends.
  claim if succeeds {
    result.size == if @arc_length > 0.0 { 3 } else { 2 }
  }

  entry = @entry(position, heading)
  if @arc_length > 0.0 {
    arc = arc_from(entry.end(), @arc_length)
    [entry, arc, @exit(arc.end())]
  } else {
    [entry, @exit(entry.end())]
  }
}

fn Bend.entry(self, position: Point, heading: F64) -> Clothoid {
  Clothoid(Pose { position, heading }, @peak, @spiral_length)
}

fn arc_from(start: Pose, length: F64) -> Clothoid { Clothoid(start, start.curvature, length) }

fn Bend.exit(self, start: Pose) -> Clothoid { Clothoid(start, 0.0, @spiral_length) }

// Whether a curve is one of this bend's spirals, or its arc.
pub spec fn Bend.includes(self, curve: Clothoid) -> Bool {
  (from, to) = (curve.start.curvature, curve.end_curvature)
  is_spiral = (from == 0.0 and to == @peak) or (from == @peak and to == 0.0)
  is_arc = from == to == @peak
  (is_spiral and curve.length == @spiral_length) or (is_arc and curve.length == @arc_length)
}

// Whether a bend makes its whole turn, steers at the full rate, and only stops tightening when it
// reaches its radius or has to start straightening.
spec fn Bend.is_tightest(self, turn: F64, radius: F64, max_rate: F64) -> Bool {
  @turn == turn
    and (@peak < 0.0) == (turn < 0.0)
    and is_about(@peak.abs() * (@spiral_length + @arc_length), turn.abs())
    and is_about(@peak.abs(), max_rate * @spiral_length)
    and (@arc_length == 0.0 or (@arc_length > 0.0 and is_about(@peak.abs(), 1.0 / radius)))
}

// Whether spirals of a length can reach the radius, or make the turn, without breaking the rate.
spec fn rate_allows(turn: F64, radius: F64, max_rate: F64, length: F64) -> Bool {
  1.0 / radius <= max_rate * length or turn.abs() / length <= max_rate * length
}

// Whether a bend makes its whole turn with spirals of a length, and with an arc of its radius if
// the turn is more than they can make. If the rate doesn't allow that, its spirals are longer, but
// no longer than they have to be.
spec fn Bend.suits_length(self, turn: F64, radius: F64, max_rate: F64, length: F64) -> Bool {
  if not rate_allows(turn, radius, max_rate, length) {
    return @is_tightest(turn, radius, max_rate) and @spiral_length >= length * (1.0 - 1e-12)
  }

  @turn == turn
    and (@peak < 0.0) == (turn < 0.0)
    and is_about(@peak.abs() * (@spiral_length + @arc_length), turn.abs())
    and @spiral_length == length
    and if turn.abs() <= length / radius {
      @arc_length == 0.0
    } else {
      is_about(@peak.abs(), 1.0 / radius)
    }
}

// The prover only follows rounding for numbers that have a range.
spec fn is_in_range(turn: F64, radius: F64, max_rate: F64) -> Bool {
  1e-16 <= turn.abs() <= 4.0 and 1e-12 <= radius <= 1e12 and 1e-24 <= max_rate <= 1e12
}

spec fn is_about(number: F64, exact: F64) -> Bool { (number - exact).abs() <= 1e-12 * exact }

// Rounding a slight turn's peak down to its limit hardly changes the angle that its spirals make.
proof fn spirals_make_turn(angle: F64, peak: F64, unlimited: F64, length: F64) {
  require 1e-16 <= angle <= 4.0, 1e-15 <= length <= 1e13, 1e-40 <= unlimited <= 1e26
  require 0.0 <= peak <= unlimited, (peak - unlimited).abs() <= 1e-13 * unlimited
  require (unlimited * length - angle).abs() <= 1e-14 * angle

  claim is_about(peak * length, angle)
}

// If a length is too short for the rate, it takes longer to reach the limit, and to make half of
// the turn.
proof fn rate_needs_longer(angle: F64, limit: F64, max_rate: F64, length: F64) {
  require 1e-16 <= angle <= 4.0, 1e-13 <= limit <= 1e13
  require 1e-24 <= max_rate <= 1e12, 1e-12 <= length <= 1e12
  require limit > max_rate * length, angle / length > max_rate * length

  claim limit / max_rate >= length * (1.0 - 1e-12)
  claim angle.sqrt() / max_rate.sqrt() >= length * (1.0 - 1e-12)
}
