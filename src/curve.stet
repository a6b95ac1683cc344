// A smooth ramp that predicts a count, and how it's fitted to the counts that were recorded.
import extra/dual { Dual, Elementary }

// The count at x is height * ln(1 + e^(sharpness * (x - knee))). That fades to zero on the left of
// the knee, and becomes a straight line on its right. Two of the parameters are kept as logarithms,
// so that no step of the fit can make a count negative or turn the ramp around.
pub data Curve { log_height: F64, knee: F64, log_sharpness: F64 }

Curve is vector

pub data Point { x: F64, count: F64 }

// What's assumed before the trace is seen: a likely curve, and each parameter's standard deviation.
// It decides whatever the points leave open.
pub data Prior { center: Curve, spread: Curve }

const max_steps = 200
const max_halvings = 30

// The fit ends when a step gains less than this much log likelihood, which is far below the noise.
const negligible_gain = 1e-4

// Returns the sum of the counts at each item's position.
pub fn Curve.total<T: Elementary, Item>(self, items: [Item], position: fn(Item) -> T) -> T {
  sharpness = @log_sharpness.exp()
  var sum = T(0)
  for item in items { sum += ramp((position(item) - @knee) * sharpness) }
  sum * @log_height.exp()
}

// Returns a curve that joins the same two straight lines by a bend that's half as wide.
pub fn Curve.sharpened(self) -> Curve {
  self + Curve { log_height: -F64(2).ln(), knee: 0.0, log_sharpness: F64(2).ln() }
}

// Returns ln(1 + e^z), without overflow.
fn ramp<T: Elementary>(z: T) -> T {
  if z.real() > 0.0 { z + (-z).exp().log1p() } else { z.exp().log1p() }
}

// Far to the left the ramp is e^z to the last bit, and would soon round to zero.
fn log_ramp<T: Elementary>(z: T) -> T {
  if z.real() < -40.0 { z } else { ramp(z).ln() }
}

// Finds the most probable curve, taking the counts to be Poisson with extra scatter. It descends by
// Fisher scoring, and halves any step that doesn't help.
pub fn fit(points: [Point], prior: Prior) -> Curve {
  require not points.is_empty()

  objective = Objective { points, prior, weight: 1.0 / dispersion(points) }
  var here = objective.evaluate(gentle_start(points, prior))
  for _ in 0..max_steps {
    next = objective.descend_from(here) else break
    gain = here.loss - next.loss
    here = next
    if gain < negligible_gain { break }
  }

  here.curve
}

fn mean_count(points: [Point]) -> F64 { points.sum(point => point.count) / F64(points.size) }

// Reclaim events come in clumps, so a thousand of them are far less evidence than a thousand
// independent ones. This is the size of a clump. No count is trusted to better than a tenth.
fn dispersion(points: [Point]) -> F64 {
  mean = mean_count(points)
  if mean == 0.0 { return 1.0 }
  variance = points.sum(point => (point.count - mean).powi(2)) / F64(points.size)
  max(1.0, max(variance, (mean / 10.0).powi(2)) / mean)
}

// Returns a curve that's near the mean count at every point, so that none starts out as impossible.
fn gentle_start(points: [Point], prior: Prior) -> Curve {
  mean = mean_count(points)
  if mean == 0.0 { return prior.center }
  var log_sharpness = prior.center.log_sharpness
  for point in points {
    log_sharpness = min(log_sharpness, -(point.x - prior.center.knee).abs().ln())
  }

  Curve { log_height: mean.ln(), knee: prior.center.knee, log_sharpness }
}

data Objective { points: [Point], prior: Prior, weight: F64 }

// The loss at a curve, with its gradient and the rows of its expected second derivatives.
data Evaluation { curve: Curve, loss: F64, gradient: Curve, information: [Curve; 3] }

fn Objective.evaluate(self, curve: Curve) -> Evaluation {
  [log_height, knee, log_sharpness] =
    Dual.variables([curve.log_height, curve.knee, curve.log_sharpness])
  sharpness = log_sharpness.exp()

  var sum = @prior.evaluate(curve)
  for point in @points {
    log_count = log_height + log_ramp((point.x - knee) * sharpness)
    count = log_count.v.exp()
    slope = Curve {
      log_height: log_count.d[0],
      knee: log_count.d[1],
      log_sharpness: log_count.d[2],
    }

    sum.loss += @weight * (count - point.count * log_count.v)
    sum.gradient += @weight * (count - point.count) * slope
    for row in 0..3 {
      sum.information[row] += @weight * count * log_count.d[row] * slope
    }
  }

  sum
}

fn Prior.evaluate(self, curve: Curve) -> Evaluation {
  precision = Curve {
    log_height: @spread.log_height.powi(-2),
    knee: @spread.knee.powi(-2),
    log_sharpness: @spread.log_sharpness.powi(-2),
  }

  offset = curve - @center
  gradient = precision * offset
  zero = Curve { log_height: 0.0, knee: 0.0, log_sharpness: 0.0 }
  information = [
    Curve { ..zero, log_height: precision.log_height },
    Curve { ..zero, knee: precision.knee },
    Curve { ..zero, log_sharpness: precision.log_sharpness },
  ]

  Evaluation { curve, loss: gradient.dot(offset) / 2.0, gradient, information }
}

// Returns none if no step lowers the loss. A loss that's NaN or infinite doesn't count as lower.
fn Objective.descend_from(self, here: Evaluation) -> Evaluation? {
  var step = solve(here.information, here.gradient)

  // The second derivatives say little about a curve that's more than e times as sharp.
  step /= max(1.0, step.log_sharpness.abs())
  for _ in 0..max_halvings {
    next = @evaluate(here.curve - step)
    if next.loss < here.loss { return next }
    step /= 2.0
  }

  none
}

// Solves three linear equations by Cramer's rule.
fn solve(rows: [Curve; 3], right: Curve) -> Curve {
  [a, b, c] = rows
  (right.log_height * b.cross(c) + right.knee * c.cross(a) + right.log_sharpness * a.cross(b))
    / a.dot(b.cross(c))
}

fn Curve.times(self, other: Curve) -> Curve {
  Curve {
    log_height: @log_height * other.log_height,
    knee: @knee * other.knee,
    log_sharpness: @log_sharpness * other.log_sharpness,
  }
}

fn Curve.dot(self, other: Curve) -> F64 {
  product = self * other
  product.log_height + product.knee + product.log_sharpness
}

fn Curve.cross(self, other: Curve) -> Curve {
  Curve {
    log_height: @knee * other.log_sharpness - @log_sharpness * other.knee,
    knee: @log_sharpness * other.log_height - @log_height * other.log_sharpness,
    log_sharpness: @log_height * other.knee - @knee * other.log_height,
  }
}
