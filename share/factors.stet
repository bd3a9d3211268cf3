// The two numbers that describe a motion curve: its peaks for a move of one unit in one unit of
// time. They're exact decimals, so that a tie is really a tie.

pub type Factor = Decimal(4)

// No motion's peak speed is below its average.
pub type SpeedFactor = Factor where 1 <= it <= 1_000, "Enter a speed factor from 1 to 1,000."

pub type AccelerationFactor = Factor
  where 0 <= it <= 1_000, "Enter an acceleration factor from 0 to 1,000."

pub data Factors { speed: SpeedFactor, acceleration: AccelerationFactor }
