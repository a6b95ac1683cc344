import random

const vague = Prior {
  center: Curve { log_height: 0.0, knee: 0.0, log_sharpness: 1.0 },
  spread: Curve { log_height: 3.0, knee: 2.0, log_sharpness: 2.0 },
}

// The formula as it's written on paper.
fn plain_count(curve: Curve, x: F64) -> F64 {
  curve.log_height.exp() * (1.0 + (curve.log_sharpness.exp() * (x - curve.knee)).exp()).ln()
}

fn Curve.at(self, x: F64) -> F64 { @total([x], each => each) }

// Returns points from -3 to 3.
fn spaced_points(size: Int, count: fn(F64) -> F64) -> List<Point> {
  List.filled_by(size, at => {
    x = 6.0 * F64(at) / F64(size) - 3.0
    Point { x, count: count(x) }
  })
}

fn distance(a: Curve, b: Curve) -> F64 { (a - b).dot(a - b).sqrt() }

test "the curve follows its formula, and doesn't overflow far from the knee" {
  curve = Curve { log_height: 1.0, knee: 0.5, log_sharpness: 0.7 }
  for x in [-3.0, 0.0, 0.5, 4.0] { expect (curve.at(x) - plain_count(curve, x)).abs() < 1e-12 }
  expect curve.at(-1e9) == 0.0
  expect (curve.at(1e9) / (1e9 * F64(1.7).exp()) - 1.0).abs() < 1e-6
}

test "the fit finds the curve that made the counts" {
  truth = Curve {
    log_height: each(-1.0, 6.0),
    knee: each(-1.0, 1.5),
    log_sharpness: each(0.5, 2.0),
  }

  expect distance(fit(spaced_points(5000, x => plain_count(truth, x)), vague), truth) < 0.05
}

test "the fit sees through clumps" {
  truth = Curve { log_height: 2.0, knee: 0.5, log_sharpness: 1.0 }
  var rng = random.new(each(0..5))
  points =
    spaced_points(8000, x => if rng.chance(0.25) { 4.0 * plain_count(truth, x) } else { 0.0 })
  fitted = fit(points, vague)
  for x in [0.0, 1.0, 2.5] {
    expect (fitted.at(x) / plain_count(truth, x) - 1.0).abs() < 0.15
  }
}

test "counts at a single position set the height, and leave the shape near the prior's" {
  fitted = fit(List.filled(500, Point { x: 0.0, count: 1.0 }), vague)
  expect (fitted.at(0.0) - 1.0).abs() < 0.01
  expect (fitted.log_sharpness - vague.center.log_sharpness).abs() < 0.05
}

test "counts that fall to the right give a flat curve, and never a falling one" {
  fitted = fit(spaced_points(1000, x => 100.0 - 10.0 * x), vague)
  expect 98.0 < fitted.at(-3.0) <= fitted.at(3.0) < 102.0
}

test "counts far to the left of the prior's knee are still fitted" {
  fitted =
    fit(spaced_points(1000, _ => 5.0).map(point => Point { ..point, x: point.x - 1e6 }), vague)
  expect (fitted.at(-1e6) - 5.0).abs() < 0.1
}

test "counts that are all zero give a curve that predicts next to none" {
  points = spaced_points(1000, _ => 0.0)
  expect fit(points, vague).total(points, point => point.x) < 1.0
}

test "the gradient is the slope of the loss" {
  points = spaced_points(50, x => (x * x).round())
  objective = Objective { points, prior: vague, weight: 0.5 }
  curve = Curve { log_height: 0.3, knee: -0.2, log_sharpness: each(0.4, 3.0) }
  nudge = Curve { log_height: each(0.0, 1e-6), knee: each(0.0, 1e-6), log_sharpness: 1e-6 }
  change = (objective.evaluate(curve + nudge).loss - objective.evaluate(curve - nudge).loss) / 2.0
  expect (change / objective.evaluate(curve).gradient.dot(nudge) - 1.0).abs() < 1e-5
}
