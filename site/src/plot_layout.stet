// Where each part of the plot goes, in pixels from its top left corner.
import ../../share/comparison { Outcome }
import ../../share/factors { Factors }
import ../../share/job { Job }
import ./axis { Axis }
import ./labels { Area, Dot }
import ./verdicts { kind_of }

pub data Scales { frame: Area, speed: Axis, acceleration: Axis }

pub fn Scales.x(self, speed: F64) -> F64 {
  @frame.left + @speed.share(speed) * (@frame.right - @frame.left)
}

pub fn Scales.y(self, acceleration: F64) -> F64 {
  @frame.bottom - @acceleration.share(acceleration) * (@frame.bottom - @frame.top)
}

// The part of the frame that's within a job's limits.
pub fn Scales.within_limits(self, job: Job) -> Area {
  var area = @frame
  if job.speed_limit is some(limit) { area.right = min(area.right, @x(F64(limit))) }
  if job.acceleration_limit is some(limit) { area.top = max(area.top, @y(F64(limit))) }
  area
}

pub fn Scales.new(outcomes: [Outcome], job: Job, width: F64, height: F64) -> Scales {
  peaks = outcomes.map(it => unrounded_peaks(job, it.curve.factors))
  speeds = with_limit(peaks.map(it => it.0), job.speed_limit.map(it => F64(it)))
  accelerations = with_limit(peaks.map(it => it.1), job.acceleration_limit.map(it => F64(it)))
  acceleration = Axis(accelerations, 7)
  widest_label = acceleration.ticks().map(tick => tick.label.size).max() else 0
  Scales {
    frame: Area {
      left: 34.0 + 7.0 * F64(widest_label),
      top: 10.0,
      right: width - 18.0,
      bottom: height - 46.0,
    },
    speed: Axis(speeds, if width < 500.0 { 4 } else { 7 }),
    acceleration,
  }
}

// A limit that's far off is left out, since it would squeeze the curves into a corner.
fn with_limit(take values: List<F64>, limit: F64?) -> List<F64> {
  if limit is some(line) and line <= 1.3 * (values.max() else line) { values.push(line) }
  values
}

// In a very slow job, the rounded peaks would put different curves on one spot.
fn unrounded_peaks(job: Job, factors: Factors) -> (F64, F64) {
  time = job.timing.seconds()
  (meters, seconds) = (F64(job.distance) / 1000.0, F64(time.top) / F64(time.bottom))
  (F64(factors.speed) * meters / seconds, F64(factors.acceleration) * meters / seconds / seconds)
}

pub data Mark { outcome: Outcome, dot: Dot, label: Area? }

// The curves that matter most get first choice of room for a name, and come last so as to be on
// top.
pub fn marks(outcomes: [Outcome], job: Job, scales: Scales) -> List<Mark> {
  ordered = outcomes.sorted_by(it => Int(kind_of(it.verdict)))
  dots = ordered.map(it => {
    (speed, acceleration) = unrounded_peaks(job, it.curve.factors)
    Dot {
      x: scales.x(speed),
      y: scales.y(acceleration),
      name: it.curve.name,
      // Where jerk counts, a dot's place doesn't decide whether it's beaten, so there's no
      // staircase.
      is_on_staircase: it.verdict is :worth_considering and not job.counts_jerk(),
    }
  })

  places = labels.place(dots, scales.frame)
  List
    .filled_by(dots.size, i => Mark { outcome: ordered[i], dot: dots[i], label: places[i] })
    .reversed()
}

// The corners of the staircase that runs through the highlighted curves, from the top of the frame
// to its right. Whatever is above it and to its right is beaten.
pub fn staircase(drawn: [Mark], frame: Area) -> List<(F64, F64)> {
  best = drawn.filter(it => it.dot.is_on_staircase).sorted_by(it => it.outcome.curve.factors.speed)
  var corners = List<(F64, F64)>(), level = frame.top
  for mark in best {
    corners.extend([(mark.dot.x, level), (mark.dot.x, mark.dot.y)])
    level = mark.dot.y
  }

  if not best.is_empty() { corners.push((frame.right, level)) }
  corners
}

// Whether there's a pixel to shade beyond the staircase. A curve that's at a limit leaves no room.
pub fn has_shade(drawn: [Mark], frame: Area) -> Bool {
  drawn
    .filter(it => it.dot.is_on_staircase)
    .any(it => frame.right - it.dot.x >= 1.0 and it.dot.y - frame.top >= 1.0)
}
