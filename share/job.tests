const modified_sine = Factors { speed: 1.7596, acceleration: 5.528 }
const parabolic = Factors { speed: 2, acceleration: 4 }

test "speed goes by distance over time, and acceleration by distance over time squared" {
  // 0.05 m in 0.2 s is 0.25 m/s, and 0.05 / 0.2² is 1.25 m/s².
  job = Job { distance: 50, timing: :time(0.2) }
  expect job.peaks(modified_sine) == Peaks { speed: 0.4399, acceleration: 6.91 }
}

test "a cam's angle and speed give the time exactly, even where it's no whole decimal" {
  // 120° at 300 rpm takes a fifteenth of a second.
  job = Job { distance: 20, timing: :cam(CamTurn { angle: 120, speed: 300 }) }
  expect job.peaks(parabolic) == Peaks { speed: 0.6, acceleration: 18 }
}

test "a peak at a limit is within it, and one that's a hair over isn't" {
  job = Job { distance: 27, timing: :time(0.3), speed_limit: 0.18, acceleration_limit: 1.2 }
  expect job.excess(parabolic) is none
  expect job.excess(Factors { speed: 2.0001, acceleration: 4 }) == :speed
  expect job.excess(Factors { speed: 2, acceleration: 4.0001 }) == :acceleration
  expect job.excess(Factors { speed: 2.0001, acceleration: 4.0001 }) == :both
}

test "the most extreme jobs neither overflow nor round down to nothing" {
  harshest = Job { distance: 10_000, timing: :cam(CamTurn { angle: 1, speed: 20_000 }) }
  expect harshest.peaks(Factors { speed: 1_000, acceleration: 1_000 })
    == Peaks { speed: 1_200_000_000, acceleration: 144_000_000_000_000 }

  gentlest = Job { distance: 0.001, timing: :time(3_600) }
  expect gentlest.peaks(Factors { speed: 1, acceleration: 0 })
    == Peaks { speed: 0.0001, acceleration: 0 }
}

test "jerk goes by distance over time cubed, and is rounded up" {
  // 0.04 m in a fifteenth of a second multiplies the factor by 135.
  job = Job { distance: 40, timing: :cam(CamTurn { angle: 120, speed: 300 }) }
  expect job.peak_jerk(69.4664).text() == "9377.9640" and job.peak_jerk(0).text() == "0.0000"
  expect Job { distance: 1_000, timing: :time(3) }.peak_jerk(55).text() == "2.0371"
}

test "the most extreme jerks neither overflow nor round down to nothing" {
  harshest = Job { distance: 10_000, timing: :cam(CamTurn { angle: 1, speed: 20_000 }) }
  expect harshest.peak_jerk(1_000).text() == "17280000000000000000.0000"
  expect Job { distance: 0.001, timing: :time(3_600) }.peak_jerk(1_000).text() == "0.0001"
}

test "the peaks agree with the formulas in floating point" (
  job: Job,
  factors: Factors,
  jerk: JerkFactor,
) {
  seconds = match job.timing {
    :time(time) => F64(time)
    :cam(turn) => F64(turn.angle) / 360.0 * 60.0 / F64(turn.speed)
  }

  (meters, peaks) = (F64(job.distance) / 1000.0, job.peaks(factors))
  expect is_near(peaks.speed.text(), F64(factors.speed) * meters / seconds)
  expect is_near(peaks.acceleration.text(), F64(factors.acceleration) * meters / seconds / seconds)
  expect is_near(job.peak_jerk(jerk).text(), F64(jerk) * meters / seconds / seconds / seconds)
}

// A peak may be up to one in its last place above the float, which has a small error of its own.
fn is_near(peak: Str, float: F64) -> Bool {
  error = float * 1e-12
  peak.to_float() is some(shown) and float - error <= shown <= float + 0.0001 + error
}

test "a job's numbers are accepted right up to the ends of their ranges, and no further" {
  expect Distance.of(0.001) is not none and Distance.of(10_000) is not none
  expect Distance.of(0) is none and Distance.of(10_000.001) is none
  expect MoveTime.of(0.0001) is not none and MoveTime.of(3_600) is not none
  expect MoveTime.of(0) is none and MoveTime.of(3_600.0001) is none
  expect CamAngle.of(1) is not none and CamAngle.of(360) is not none
  expect CamAngle.of(0.99) is none and CamAngle.of(360.01) is none
  expect CamSpeed.of(0.01) is not none and CamSpeed.of(20_000) is not none
  expect CamSpeed.of(0) is none and CamSpeed.of(20_000.01) is none
  expect Limit.of(0.0001) is not none and Limit.of(0) is none
}
