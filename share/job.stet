// A job, and what a curve's factors come to when they're scaled to it. The arithmetic is exact, so
// a curve that's just at a limit is never taken to be over it, or the other way round.
import ./factors { Factors, Jerk, JerkFactor }
import ./formulas

pub type Millimeters = Decimal(3)
pub type Seconds = Decimal(4)
pub type Degrees = Decimal(2)
pub type Rpm = Decimal(2)
pub type Peak = Decimal(4)  // A speed is in m/s, an acceleration in m/s², and a jerk in m/s³.

pub type Distance = Millimeters where 0 < it <= 10_000, "Enter a distance above 0, up to 10,000 mm."
pub type MoveTime = Seconds where 0 < it <= 3_600, "Enter a time above 0, up to 3,600 s."
pub type CamAngle = Degrees where 1 <= it <= 360, "Enter an angle from 1° to 360°."
pub type CamSpeed = Rpm where 0 < it <= 20_000, "Enter a cam speed above 0, up to 20,000 rpm."
pub type Limit = Peak where it > 0, "Enter a limit above 0, or leave it blank."
pub type JerkLimit = Peak where it > 0, "Enter a jerk limit above 0."

// The move lasts while the cam turns through `angle`.
pub data CamTurn { angle: CamAngle, speed: CamSpeed }

pub type Timing = time(MoveTime) | cam(CamTurn)

// The jerk that a job allows.
pub type AllowedJerk = any | finite | limit(JerkLimit)

pub data Job {
  distance: Distance,
  timing: Timing,
  speed_limit: Limit? = none,
  acceleration_limit: Limit? = none,
  jerk: AllowedJerk = :any,
}

pub fn Job.counts_jerk(self) -> Bool { @jerk is not :any }

// One meter in one second, so each peak is its factor.
pub const unit_job = Job { distance: 1_000, timing: :time(1) }

pub data Peaks { speed: Peak, acceleration: Peak }

// A cam's time is seldom a whole decimal, so a time is kept as a fraction.
pub data Fraction { top: Int, bottom: Int }
  where 1 <= top <= 36_000_000 and 1 <= bottom <= 12_000_000

pub fn Timing.seconds(self) -> Fraction {
  spec exact = formulas.seconds(self)
  claim result.top * exact.bottom == exact.top * result.bottom

  match self {
    :time(time) => Fraction { top: time.units, bottom: 10_000 }

    // At 1 rpm, a cam turns 6° a second.
    :cam(turn) => Fraction { top: turn.angle.units, bottom: 6 * turn.speed.units }
  }
}

const microns_in_meter = 1_000_000

// Each peak is the exact value, rounded up in its last place. A limit has as many places, so the
// rounded peak is within a limit just when the exact one is.
pub fn Job.peaks(self, factors: Factors) -> Peaks {
  claim formulas.is_rounded_up(result.speed.units, formulas.peak_speed(self, factors))
  claim formulas.is_rounded_up(result.acceleration.units, formulas.peak_acceleration(self, factors))
  claim never panics

  time = @timing.seconds()
  (microns, top, bottom) = (i128(@distance.units), i128(time.top), i128(time.bottom))
  Peaks {
    speed: peak_of(factors.speed.units * microns * bottom, microns_in_meter * top),
    acceleration: peak_of(
      factors.acceleration.units * microns * bottom * bottom,
      microns_in_meter * top * top,
    ),
  }
}

fn peak_of(units: i128, divisor: i128) -> Peak { Peak.units(Int(divide_up(units, divisor))) }

fn divide_up(units: i128, divisor: i128) -> i128 { (units + divisor - 1) / divisor }

// A peak jerk in m/s³ can be too large for a Peak, so this holds the same units in a wider number.
pub data WidePeak { units: i128 }

pub fn WidePeak.text(self) -> Text { "{@units / 10_000}.{Int(@units % 10_000).zero_pad(4)}" }

// This is rounded up as the other peaks are.
pub fn Job.peak_jerk(self, factor: JerkFactor) -> WidePeak {
  claim formulas.is_rounded_up(result.units, formulas.peak_jerk(self, factor))
  claim never panics

  time = @timing.seconds()
  (microns, top, bottom) = (i128(@distance.units), i128(time.top), i128(time.bottom))
  dividend = factor.units * microns * bottom * bottom * bottom
  divisor = microns_in_meter * top * top * top
  units = divide_up(dividend, divisor)
  spec exact = formulas.peak_jerk(self, factor)
  proof formulas.jerk_by_any_fraction(self, factor, top, bottom)
  proof formulas.quotient_is_rounded_up(units, dividend, divisor, exact)
  WidePeak { units }
}

// Which of a job's limits on speed and acceleration a curve is over.
pub type Excess = speed | acceleration | both

pub fn Job.excess(self, factors: Factors) -> Excess? {
  claim (result is some(:speed | :both)) == formulas.is_too_fast(self, factors)
  claim (result is some(:acceleration | :both)) == formulas.is_too_harsh(self, factors)

  peaks = @peaks(factors)
  is_too_fast = @speed_limit is some(limit) and peaks.speed > limit
  is_too_harsh = @acceleration_limit is some(limit) and peaks.acceleration > limit
  match (is_too_fast, is_too_harsh) {
    (true, true) => :both
    (true, false) => :speed
    (false, true) => :acceleration
    (false, false) => none
  }
}

// Why a curve isn't smooth enough for a job.
pub type Roughness = infinite | not_stated | over_limit

pub fn Job.roughness(self, jerk: Jerk) -> Roughness? {
  claim (result is none) == formulas.is_smooth_enough(self, jerk)
  claim if result is some(reason) {
    (reason is :infinite) == (jerk is :infinite)
      and (reason is :not_stated) == (jerk is :not_stated)
  }

  if not @counts_jerk() { return none }
  match jerk {
    :infinite => :infinite
    :not_stated => :not_stated
    :factor(factor) if @jerk is :limit(limit) and @peak_jerk(factor).units > limit.units =>
      :over_limit
    :factor(_) => none
  }
}
