// The three counts on which curves are compared, and how the page prints each one's numbers.
import ../../share/comparison { Outcome }
import ../../share/factors { Factor, Factors }
import ../../share/job { Job, Limit, WidePeak }

pub table Count | factor_title: Str     | unit: Str {
  speed         | "Speed factor"        | "m/s"
  acceleration  | "Acceleration factor" | "m/s²"
  jerk          | "Jerk factor"         | "m/s³"
}

// Those that a job asks about.
pub fn counts_in(job: Job) -> List<Count> {
  Count.all.filter(it => it is not :jerk or job.counts_jerk())
}

// Only a jerk can have no factor, and so no peak.
pub fn Count.factor(self, factors: Factors) -> Factor? {
  match self {
    :speed => factors.speed
    :acceleration => factors.acceleration
    :jerk => factors.jerk.as_factor()
  }
}

pub fn Count.peak(self, outcome: Outcome, job: Job) -> WidePeak? {
  match self {
    :speed => WidePeak { units: outcome.peaks.speed.units }
    :acceleration => WidePeak { units: outcome.peaks.acceleration.units }
    :jerk => job.peak_jerk(try outcome.curve.factors.jerk.as_factor())
  }
}

pub fn Count.limit(self, job: Job) -> Limit? {
  match self {
    :speed => job.speed_limit
    :acceleration => job.acceleration_limit
    :jerk => if job.jerk is :limit(limit) { limit } else { none }
  }
}

// ## Printing

// Each of these gives "Infinite" or "Not stated" for a jerk that has no factor.

pub fn Count.factor_text(self, factors: Factors) -> Text {
  @factor(factors)?.text() else factors.jerk.label()
}

// This is for a spreadsheet or a search, so it has no commas.
pub fn Count.peak_text(self, outcome: Outcome, job: Job) -> Text {
  // Only a jerk needs the wide number, which is slower to print.
  match self {
    :speed => outcome.peaks.speed.text()
    :acceleration => outcome.peaks.acceleration.text()
    :jerk => @peak(outcome, job)?.text() else outcome.curve.factors.jerk.label()
  }
}

pub fn Count.figure(self, outcome: Outcome, job: Job) -> Text {
  @peak_text(outcome, job).with_commas()
}

pub fn Count.figure_with_unit(self, outcome: Outcome, job: Job) -> Text {
  figure = @figure(outcome, job)
  if @factor(outcome.curve.factors) is none { figure } else { "{figure} {@unit}" }
}

pub fn describe_factors(factors: Factors, with_jerk: Bool) -> Text {
  both = "{factors.speed} and {factors.acceleration}"
  if with_jerk { "{both} (jerk: {factors.jerk.label()})" } else { both }
}

pub fn describe_two_peaks(outcome: Outcome, job: Job) -> Text {
  speed = Count.speed.figure_with_unit(outcome, job)
  "{speed} and {Count.acceleration.figure_with_unit(outcome, job)}"
}
