// A plot's axis, which begins and ends at round numbers.

// The ticks are at `first` to `last` times `step`.
pub type Axis { first: Int, last: Int, step: F64, places: Int }

pub data Tick { value: F64, label: Text }

// Returns an axis that covers `values` with a little room to spare, in about `steps` steps. No
// value may be negative.
pub fn Axis.new(values: [F64], steps: Int) -> Axis {
  (least, most) = (values.min() else 0.0, values.max() else 0.0)
  spread = if most > 0.0 { max(most - least, most / 10.0) } else { 1.0 }
  margin = (spread - (most - least)) / 2.0 + spread / 12.0
  (low, high) = (max(0.0, least - margin), most + margin)
  (step, places) = round_step((high - low) / F64(steps))
  Axis { first: whole((low / step).floor()), last: whole((high / step).ceil()), step, places }
}

// Returns a step of 1, 2 or 5 times a power of ten, and how many decimals it takes to write.
fn round_step(rough: F64) -> (F64, Int) {
  exponent = (rough / 0.7).log10().floor()
  power = F64(10).pow(exponent)
  digit = if rough < 1.4 * power { 1.0 } else if rough < 3.2 * power { 2.0 } else { 5.0 }
  (digit * power, max(0, -whole(exponent)))
}

fn whole(number: F64) -> Int { number.to_int() else panic("an axis is given finite values") }

pub fn Axis.ticks(self) -> List<Tick> {
  List.filled_by(@last - @first + 1, i => {
    value = F64(@first + i) * @step
    Tick { value, label: value.to_fixed(@places).with_commas() }
  })
}

// How far along the axis a value is, from 0 at its start to 1 at its end.
pub fn Axis.share(self, value: F64) -> F64 { (value / @step - F64(@first)) / F64(@last - @first) }
