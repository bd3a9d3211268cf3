import test_tabs { css }
import server/scenarios
import ./catalog
import ./main { play }
import ./testing/accounts { joined }
import ./testing/catalogs { add_curve, page_of }

test "the standard curves fill an empty catalog, and all await a check" with scenarios, test_tabs {
  play(() => {
    tab = joined("ann").open_tab("/")
    tab.click("Add the standard curves")
    tab.click("Add them")
    expect tab.count(css(".mark.awaiting_check")) == 11 and tab.is_visible("0 of 11")
  })
}

test "adding the standard curves leaves alone any that are there" with scenarios {
  play(() => {
    ann = joined("ann")
    id = add_curve(ann, "cycloidal", 2, 6.28)
    for _ in 0..2 { ann.send(Server.standard_curves.record()) }
    expect ann.send(Server.catalog.list()).size == 11
    expect page_of(ann, id).entry.details.factors.acceleration == 6.28
    expect page_of(ann, id).entry.details.factors.jerk is :not_stated
    expect ann.send(Server.catalog.list()).count(it => it.factors.jerk is :not_stated) == 1
  })
}

test "each curve's factors are what integrating its acceleration gives" {
  for standard in Standard.all {
    steps = 3_200
    step = 1.0 / F64(steps)
    var speed = 0.0, distance = 0.0, top_speed = 0.0, top_acceleration = 0.0
    for i in 0..steps {
      gain = shape(standard, (F64(i) + 0.5) * step) * step
      distance += (speed + gain / 2.0) * step
      speed += gain
      top_speed = max(top_speed, speed)
      top_acceleration = max(top_acceleration, shape(standard, F64(i + 1) * step).abs())
    }

    expect (top_speed / distance).to_fixed(4) == "{standard.speed}"
    expect (top_acceleration / distance).to_fixed(4) == "{standard.acceleration}"
  }
}

test "each curve's jerk is the steepest slope of its acceleration, with a dwell at each end" {
  for standard in Standard.all {
    steps = 20_000
    step = 1.0 / F64(steps)
    moments = List.filled_by(steps, i => (F64(i) + 0.5) * step)
    distance = moments.sum(t => shape(standard, t) * (1.0 - t) * step)
    samples = [0.0] + moments.map(t => shape(standard, t) / distance) + [0.0]
    has_jump = List.filled_by(steps + 1, i => samples[i + 1] - samples[i]).any(it => it.abs() > 1.0)

    // The slope is taken over a far shorter time, from the start of each step.
    slopes = List.filled_by(steps, i => {
      (shape(standard, F64(i) * step + 1e-9) - shape(standard, F64(i) * step)).abs() / 1e-9
    })

    steepest = (slopes.max() else panic("there are steps")) / distance
    expect standard.jerk().label() == if has_jump { "Infinite" } else { steepest.to_fixed(4) }
  }
}

const pi = 3.141592653589793

// A curve's acceleration at time t, from 0 to 1, to any scale.
fn shape(standard: Standard, t: F64) -> F64 {
  (sign, from_end) = (if t < 0.5 { 1.0 } else { -1.0 }, min(t, 1.0 - t))
  match standard {
    :parabolic => sign
    :harmonic => (pi * t).cos()
    :double_harmonic => (pi * t).cos() - (2.0 * pi * t).cos()
    :cycloidal => (2.0 * pi * t).sin()
    :modified_trapezoid => sign * (4.0 * pi * min(0.125, min(from_end, 0.5 - from_end))).sin()
    :modified_sine => sign * sine_pulse(from_end / 0.5)
    :mcv_25 => sign * sine_pulse(from_end / 0.375)
    :mcv_50 => sign * sine_pulse(from_end / 0.25)
    :cubic => 1.0 - 2.0 * t
    :quintic => t * (1.0 - t) * (1.0 - 2.0 * t)
    :septic => (t * (1.0 - t)).pow(2.0) * (1.0 - 2.0 * t)
  }
}

// Rises for a quarter of its length, falls for the rest, and is then 0.
fn sine_pulse(u: F64) -> F64 {
  if u < 0.25 { (2.0 * pi * u).sin() } else { (pi * (min(u, 1.0) - 0.25) / 1.5).cos() }
}
