// Bounds what rounding can add to a change in curvature. These lemmas are about floats alone, since
// the prover follows rounding best through one short formula at a time.

// A rate, and a bound on a path's curvature.
pub spec data Limits { rate: F64, peak: F64 }

// The prover only follows rounding for numbers that have a range.
pub spec fn Limits.are_in_range(self) -> Bool { 0.0 <= @rate <= 1e12 and 1e-12 <= @peak <= 1e12 }

pub spec fn Limits.cover(self, curvature: F64) -> Bool { curvature.abs() <= @peak }

// Whether curvature may change by this much over a distance. The slack is a fraction of the peak.
pub spec fn Limits.allow(self, change: F64, distance: F64, slack: F64) -> Bool {
  change.abs() <= @rate * distance + slack * @peak
}

// The curvature at a distance along a path.
pub spec data Reading { distance: F64, curvature: F64 }

// Whether one reading can lead to a later one.
pub spec fn Limits.link(self, from: Reading, to: Reading, slack: F64) -> Bool {
  0.0 <= from.distance <= to.distance <= 1e12
    and @cover(from.curvature)
    and @cover(to.curvature)
    and @allow(to.curvature - from.curvature, to.distance - from.distance, slack)
}

// A link still holds with more slack.
pub proof fn loosen(limits: Limits, from: Reading, to: Reading, slack: F64, more: F64) {
  require limits.are_in_range(), 0.0 <= slack <= more <= 1e-12

  claim if limits.link(from, to, slack) { limits.link(from, to, more) }
}

// A link still holds if the same curvature is reached later.
pub proof fn delay(limits: Limits, from: Reading, to: Reading, later: Reading, slack: F64) {
  require limits.are_in_range(), 0.0 <= slack <= 1e-12
  require to.distance <= later.distance <= 1e12, to.curvature == later.curvature

  claim if limits.link(from, to, slack) { limits.link(from, later, slack) }

  if limits.link(from, to, slack) {
    prove (to.curvature - from.curvature).abs() == (later.curvature - from.curvature).abs()
    prove limits.allow(to.curvature - from.curvature, later.distance - from.distance, slack)
  }
}

// Two links in a row make one, with a little more slack than they have together.
pub proof fn chain(
  limits: Limits,
  from: Reading,
  via: Reading,
  to: Reading,
  slack: F64,
  more: F64,
) {
  require limits.are_in_range(), 0.0 <= slack <= more <= 1e-12, slack + 2e-13 <= more
  require limits.link(from, via, slack), limits.link(via, to, 1e-13)

  claim limits.link(from, to, more)

  loosen(limits, from, to, slack + 2e-13, more)
}

// Turning two distances into fractions of a curve's length hardly moves them apart, however far
// along the path the curve starts.
pub proof fn fractions_stay_close(start: F64, length: F64, from: F64, to: F64) {
  require 1e-40 <= length <= 1e12, 0.0 <= start <= from <= to <= 1e12

  spec near = min(from - start, length)
  spec far = min(to - start, length)

  claim 0.0 <= near / length <= far / length <= 1.0
  claim far / length - near / length <= min(to - from, length) / length + 5e-15

  prove 0.0 <= near <= far <= length
  prove far - near <= min(to - from, length) + 2e-15 * length by {
    cases to - start <= length
    cases from - start <= length
    cases to - from <= length
  }
}

// If a whole change keeps to the rate, so does the part of it between two fractions.
pub proof fn part_keeps_to_rate(
  limits: Limits,
  change: F64,
  length: F64,
  near: F64,
  far: F64,
  distance: F64,
) {
  require limits.are_in_range(), 1e-40 <= length <= 1e12, 0.0 <= distance <= 1e12
  require limits.cover(change), change.abs() <= limits.rate * length
  require 0.0 <= near <= far <= 1.0, far - near <= min(distance, length) / length + 5e-15

  claim limits.allow(change * far - change * near, distance, 3e-14)

  part = min(distance, length)
  prove 0.0 <= part / length <= 1.0
  scale_rate(limits, change.abs(), length, part)
}

proof fn scale_rate(limits: Limits, change: F64, length: F64, part: F64) {
  require limits.are_in_range(), 1e-40 <= length <= 1e12, 0.0 <= part <= length
  require 0.0 <= change <= limits.peak, change <= limits.rate * length

  claim change * (part / length) <= limits.rate * part + 1e-14 * limits.peak
}

// Whether a reading's curvature is within rounding of a start plus a change.
pub spec fn Limits.fit(self, reading: Reading, start: F64, change: F64) -> Bool {
  @cover(reading.curvature)
    and @cover(start)
    and change.abs() <= 2.0 * @peak
    and (reading.curvature - (start + change)).abs() <= 2e-14 * @peak
}

// An error that's small beside a curve's whole change is small beside the peak.
pub proof fn fit_part(limits: Limits, reading: Reading, start: F64, change: F64, fraction: F64) {
  require limits.are_in_range(), 0.0 <= fraction <= 1.0
  require limits.cover(reading.curvature), limits.cover(start), limits.cover(change)
  require (reading.curvature - (start + change * fraction)).abs() <= 1e-14 * change.abs() + 1e-50

  claim limits.fit(reading, start, change * fraction)
}

// Two readings are linked if each is within rounding of a change that keeps to the rate.
pub proof fn link_rounded(
  limits: Limits,
  from: Reading,
  to: Reading,
  start: F64,
  near: F64,
  far: F64,
) {
  require limits.are_in_range(), 0.0 <= from.distance <= to.distance <= 1e12
  require limits.fit(from, start, near), limits.fit(to, start, far)
  require limits.allow(far - near, to.distance - from.distance, 3e-14)

  claim limits.link(from, to, 1e-13) by {
    prove (to.curvature - from.curvature).abs() <= (far - near).abs() + 5e-14 * limits.peak
    cases limits.rate * (to.distance - from.distance) <= 4.0 * limits.peak
  }
}
