// The numbers that describe a motion curve: its peaks for a move of one unit in one unit of time.
// They're exact decimals, so that a tie is really a tie.

pub type Factor = Decimal(4)

// No motion's peak speed is below its average.
pub type SpeedFactor = Factor where 1 <= it <= 1_000, "Enter a speed factor from 1 to 1,000."

pub type AccelerationFactor = Factor
  where 0 <= it <= 1_000, "Enter an acceleration factor from 0 to 1,000."

pub type JerkFactor = Factor where 0 <= it <= 1_000, "Enter a jerk factor from 0 to 1,000."

// A curve's jerk is infinite if its acceleration jumps, counting a dwell at each end.
pub type Jerk = not_stated | infinite | factor(JerkFactor)

pub table Jerk.label(self) -> Text {
  :not_stated     => "Not stated"
  :infinite       => "Infinite"
  :factor(factor) => "{factor}"
}

pub fn Jerk.as_factor(self) -> JerkFactor? {
  if self is :factor(factor) { factor } else { none }
}

// The gentlest move between dwells has a jerk of 32 throughout, whose sign changes twice.
pub fn Jerk.is_plausible(self) -> Bool { not (self is :factor(factor) and factor < 32) }

pub data Factors { speed: SpeedFactor, acceleration: AccelerationFactor, jerk: Jerk = :not_stated }

// Whether any move from rest to rest could have these peaks. If none could, there's probably a
// typing mistake, and one that would beat good curves. Factors that were rounded to two decimals
// pass.
pub fn Factors.is_plausible(self) -> Bool {
  (one, rounding) = (Factor(1).units, 50)
  (least_speed, most_speed) = (@speed.units - rounding, @speed.units + rounding)
  most_acceleration = @acceleration.units + rounding

  // Speeding up and braking at a, with a cruise at v between, covers v − v²/a. Nothing covers more.
  covers_distance = most_acceleration * (most_speed - one) >= least_speed * least_speed

  // Reaching v, braking, and going back for the rest of the time covers v − a/4. Nothing covers
  // less.
  stops_in_distance = most_acceleration >= 4 * (least_speed - one)
  covers_distance and stops_in_distance
}

expect Factors { speed: 2, acceleration: 4 }.is_plausible()
expect Factors { speed: 1.33, acceleration: 5.33 }.is_plausible()
expect not Factors { speed: 1.5, acceleration: 4.3 }.is_plausible()
expect not Factors { speed: 3, acceleration: 5.9 }.is_plausible()
expect not Factors { speed: 3, acceleration: 7.9 }.is_plausible()
expect Factors { speed: 3, acceleration: 8 }.is_plausible()
