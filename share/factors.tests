// The warning about impossible factors, against moves that are worked out a step at a time.

const steps = 200

fn distance_of(speed_at: fn(F64) -> F64) -> F64 {
  List.filled_by(steps, i => speed_at((F64(i) + 0.5) / F64(steps))).sum() / F64(steps)
}

// Whether a move of one unit in one unit of time, from rest to rest, can reach this speed with no
// more than this acceleration. It may overshoot and come back.
fn can_be_made(speed: F64, acceleration: F64) -> Bool {
  // The speed at each moment is held down by the peak, and by having to start and end at rest.
  most = distance_of(t => min(speed, acceleration * min(t, 1.0 - t)))

  // It's also held up near the moment of the peak. Each moment that leaves time to stop is tried.
  ramp = speed / acceleration
  has_short_move = List.filled_by(11, i => ramp + (1.0 - 2.0 * ramp) * F64(i) / 10.0).any(peak => {
    least = distance_of(t => {
      max(speed - acceleration * (t - peak).abs(), -min(speed, acceleration * min(t, 1.0 - t)))
    })

    least <= 1.0
  })

  ramp <= 0.5 and most >= 1.0 and has_short_move
}

test "factors are plausible just when some move has them" {
  factors = Factors {
    speed: Factor.units(each(11..=60) * 1_000),
    acceleration: Factor.units(each(1..=50) * 5_000),
  }

  // Close to the edge either answer will do, since the factors may have been rounded.
  (speed, acceleration) = (F64(factors.speed), F64(factors.acceleration))
  if can_be_made(speed, acceleration) { expect factors.is_plausible() }
  if not [-0.02, 0.0, 0.02].any(slip => can_be_made(speed + slip, acceleration + 0.1)) {
    expect not factors.is_plausible()
  }
}
