// The brief's formulas in exact fractions, which the claims hold job.stet to. They call none of its
// code and use none of its constants, so a slip in a unit or in a cam's time can't hide in both.
import ./factors { Factor, Factors, Jerk, JerkFactor }
import ./job { Degrees, Job, Millimeters, Peak, Rpm, Seconds, Timing }

pub spec data Ratio { top: Int, bottom: Int }

spec fn ratio(top: Int, bottom: Int) -> Ratio { Ratio { top, bottom } }

spec fn Ratio.times(self, other: Ratio) -> Ratio { ratio(@top * other.top, @bottom * other.bottom) }

spec fn Ratio.over(self, other: Ratio) -> Ratio { ratio(@top * other.bottom, @bottom * other.top) }

// Both bottoms have to be above 0.
spec fn Ratio.is_at_most(self, other: Ratio) -> Bool { @top * other.bottom <= other.top * @bottom }

spec fn meters(job: Job) -> Ratio {
  ratio(job.distance.units, Millimeters(1).units).over(ratio(1_000, 1))
}

pub spec fn seconds(timing: Timing) -> Ratio {
  match timing {
    :time(time) => ratio(time.units, Seconds(1).units)
    :cam(turn) => {
      turns = ratio(turn.angle.units, Degrees(1).units).over(ratio(360, 1))
      minutes = turns.over(ratio(turn.speed.units, Rpm(1).units))
      minutes.times(ratio(60, 1))
    }
  }
}

// In m/s: the factor times distance over time.
pub spec fn peak_speed(job: Job, factors: Factors) -> Ratio {
  ratio(factors.speed.units, Factor(1).units).times(meters(job)).over(seconds(job.timing))
}

// In m/s²: the factor times distance over time squared.
pub spec fn peak_acceleration(job: Job, factors: Factors) -> Ratio {
  time = seconds(job.timing)
  ratio(factors.acceleration.units, Factor(1).units).times(meters(job)).over(time.times(time))
}

// In m/s³: the factor times distance over time cubed.
pub spec fn peak_jerk(job: Job, factor: Factor) -> Ratio {
  time = seconds(job.timing)
  ratio(factor.units, Factor(1).units).times(meters(job)).over(time.times(time).times(time))
}

// Whether a peak of this many units is the least figure that's no lower than `exact`.
pub spec fn is_rounded_up(units: Int, exact: Ratio) -> Bool {
  exact.is_at_most(ratio(units, Peak(1).units))
    and not exact.is_at_most(ratio(units - 1, Peak(1).units))
}

spec fn is_over(exact: Ratio, limit: Peak) -> Bool {
  not exact.is_at_most(ratio(limit.units, Peak(1).units))
}

pub spec fn is_too_fast(job: Job, factors: Factors) -> Bool {
  job.speed_limit is some(limit) and is_over(peak_speed(job, factors), limit)
}

pub spec fn is_too_harsh(job: Job, factors: Factors) -> Bool {
  job.acceleration_limit is some(limit) and is_over(peak_acceleration(job, factors), limit)
}

pub spec fn fits(job: Job, factors: Factors) -> Bool {
  not is_too_fast(job, factors) and not is_too_harsh(job, factors)
}

pub spec fn counts_jerk(job: Job) -> Bool { job.jerk is :finite | :limit(_) }

pub spec fn is_smooth_enough(job: Job, jerk: Jerk) -> Bool {
  match job.jerk {
    :any => true
    :finite => jerk is :factor(_)
    :limit(limit) => jerk is :factor(factor) and not is_over(peak_jerk(job, factor), limit)
  }
}

pub spec fn suits(job: Job, factors: Factors) -> Bool {
  fits(job, factors) and is_smooth_enough(job, factors.jerk)
}

// Whether both curves have an exact peak jerk, and ours is no higher.
pub spec fn is_as_smooth(job: Job, ours: Jerk, theirs: Jerk) -> Bool {
  ours is :factor(low)
    and theirs is :factor(high)
    and peak_jerk(job, low).is_at_most(peak_jerk(job, high))
}

// Whether our exact peaks are no worse than theirs on both counts, and better on one.
pub spec fn has_better_peaks(job: Job, ours: Factors, theirs: Factors) -> Bool {
  is_no_worse(job, ours, theirs) and not is_no_worse(job, theirs, ours)
}

spec fn is_no_worse(job: Job, ours: Factors, theirs: Factors) -> Bool {
  peak_speed(job, ours).is_at_most(peak_speed(job, theirs))
    and peak_acceleration(job, ours).is_at_most(peak_acceleration(job, theirs))
}

pub proof fn peaks_follow_factors(job: Job, ours: Factors, theirs: Factors) {
  claim peak_speed(job, ours).is_at_most(peak_speed(job, theirs)) == (ours.speed <= theirs.speed)
  claim peak_acceleration(job, ours).is_at_most(peak_acceleration(job, theirs))
    == (ours.acceleration <= theirs.acceleration)
}

pub proof fn jerks_follow_factors(job: Job, ours: JerkFactor, theirs: JerkFactor) {
  claim peak_jerk(job, ours).is_at_most(peak_jerk(job, theirs)) == (ours <= theirs)
  claim if ours <= theirs { job.peak_jerk(ours).units <= job.peak_jerk(theirs).units }

  if ours <= theirs {
    (low, high) = (job.peak_jerk(ours), job.peak_jerk(theirs))
    rounding_keeps_order(low.units, peak_jerk(job, ours), high.units, peak_jerk(job, theirs))
  }
}

// If our factors are no higher than theirs, neither are our rounded peaks.
pub proof fn rounded_peaks_follow_factors(job: Job, ours: Factors, theirs: Factors) {
  require ours.speed <= theirs.speed and ours.acceleration <= theirs.acceleration
  claim job.peaks(ours).speed <= job.peaks(theirs).speed
  claim job.peaks(ours).acceleration <= job.peaks(theirs).acceleration

  (low, high) = (job.peaks(ours), job.peaks(theirs))
  rounding_keeps_order(
    low.speed.units,
    peak_speed(job, ours),
    high.speed.units,
    peak_speed(job, theirs),
  )
  rounding_keeps_order(
    low.acceleration.units,
    peak_acceleration(job, ours),
    high.acceleration.units,
    peak_acceleration(job, theirs),
  )
}

proof fn rounding_keeps_order(low: Int, exact_low: Ratio, high: Int, exact_high: Ratio) {
  require is_rounded_up(low, exact_low) and is_rounded_up(high, exact_high)
  require exact_low.bottom == exact_high.bottom and exact_low.top <= exact_high.top
  claim low <= high
}

// A quotient that's rounded up is the right figure for any fraction that equals it.
pub proof fn quotient_is_rounded_up(units: Int, dividend: Int, divisor: Int, exact: Ratio) {
  require divisor > 0 and (units - 1) * divisor < dividend <= units * divisor
  require exact.bottom > 0 and exact.top * Peak(1).units * divisor == dividend * exact.bottom
  claim is_rounded_up(units, exact)
}

// Peak jerk comes to the same, whichever fraction the time is written as.
pub proof fn jerk_by_any_fraction(job: Job, factor: Factor, top: Int, bottom: Int) {
  require top * seconds(job.timing).bottom == seconds(job.timing).top * bottom

  spec exact = peak_jerk(job, factor)
  claim exact.bottom > 0
  claim exact.top * Peak(1).units * (1_000_000 * top * top * top)
    == factor.units * job.distance.units * bottom * bottom * bottom * exact.bottom

  // Each side is the same multiple of a cube, and the two cubes are of one number.
  time = seconds(job.timing)
  (one, other) = (top * time.bottom, time.top * bottom)
  scale = 10_000_000_000 * factor.units * job.distance.units
  prove exact.top * Peak(1).units * (1_000_000 * top * top * top) == scale * one * one * one
  prove factor.units * job.distance.units * bottom * bottom * bottom * exact.bottom
    == scale * other * other * other
  cubes_agree(scale, one, other)
}

proof fn cubes_agree(scale: Int, one: Int, other: Int) {
  require one == other
  claim scale * one * one * one == scale * other * other * other
}
