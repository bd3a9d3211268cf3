// The curves that are worth considering, and how much of each limit they use.
import ../../share/comparison { Outcome }
import ../../share/factors { Factor }
import ../../share/job { Job, Limit, Peak, WidePeak }
import ../../src/jobs { MyJob }
import ./choosing { ChooseButton }

// `outcomes` is in order of speed.
pub view Shortlist(outcomes: [Outcome], job: Job, saved: MyJob?) {
  live best = outcomes.filter(it => it.verdict is :worth_considering)
  live ranges = ranges_of(@best)
  live awaiting = outcomes.count(it => it.verdict is :awaiting_check)

  <div class="shortlist">
    <h2>"Worth considering " <small class="muted">"{@best.size} of {outcomes.size}"</small></h2>
    if @best.is_empty() { <p class="empty">{why_empty(outcomes, job)}</p> }
    <ul>
      for outcome in @best key outcome.curve.id {
        <li>
          <div class="title">
            <div>
              <a class="quiet" href="/curves/{outcome.curve.id}">{outcome.curve.name}</a>
              <small class="merit">
                if job.counts_jerk() {
                  "{merit_with_jerk(outcome, @ranges)}"
                } else {
                  "{merit(outcome, @best)}"
                }
              </small>
            </div>
            if saved is some(mine) {
              <ChooseButton saved={mine} shown_job={job} curve={outcome.curve}/>
            }
          </div>
          <Gauge peak={widened(outcome.peaks.speed)} unit="m/s" limit={job.speed_limit}/>
          <Gauge
            peak={widened(outcome.peaks.acceleration)}
            unit="m/s²"
            limit={job.acceleration_limit}
          />
          if job.counts_jerk() and outcome.curve.factors.jerk is :factor(factor) {
            <Gauge
              peak={job.peak_jerk(factor)}
              unit="m/s³"
              limit={if job.jerk is :limit(most) { most } else { none }}
            />
          }
        </li>
      }
    </ul>
    if @awaiting > 0 {
      <p class="status warning">
        "{@awaiting.with_noun("curve that may suit is", "curves that may suit are")} awaiting a check."
      </p>
    }
  </div>
}

// More time helps only a curve that has a jerk factor, and a new jerk limit only one that's within
// the others.
fn why_empty(outcomes: [Outcome], job: Job) -> Text {
  if outcomes.any(it => it.verdict is :awaiting_check) {
    smooth = if job.counts_jerk() { " and smooth enough" } else { "" }
    return "No checked curve is within these limits{smooth}."
  }

  if job.counts_jerk() and not outcomes.any(it => it.curve.factors.jerk is :factor(_)) {
    return "No curve has a jerk factor. Give one to a curve in the catalog, or set jerk to “Any”."
  }

  if outcomes.any(it => it.verdict is :not_smooth(:over_limit)) {
    return "No curve within the other limits is smooth enough. "
      + "Allow more time, shorten the move or raise the jerk limit."
  }

  which = if job.counts_jerk() { "curve with a jerk factor" } else { "curve" }
  "No {which} is within these limits. Allow more time, shorten the move or raise a limit."
}

fn merit(outcome: Outcome, best: [Outcome]) -> Literal {
  ours = outcome.curve.factors
  is_slowest = best.all(it => ours.speed <= it.curve.factors.speed)
  is_gentlest = best.all(it => ours.acceleration <= it.curve.factors.acceleration)
  match (is_slowest, is_gentlest) {
    (true, true) => "Lowest on both"
    (true, false) => "Lowest speed"
    (false, true) => "Lowest acceleration"
    (false, false) => "In between"
  }
}

table Count    | title: Str {
  speed        | "Lowest speed"
  acceleration | "Lowest acceleration"
  jerk         | "Lowest jerk"
}

fn Count.factor_in(self, outcome: Outcome) -> Factor? {
  factors = outcome.curve.factors
  match self {
    :speed => factors.speed
    :acceleration => factors.acceleration
    :jerk => factors.jerk.as_factor()
  }
}

// The lowest and highest factors that the shortlist has on one count.
data Range { count: Count, lowest: Factor?, highest: Factor? }

fn ranges_of(best: [Outcome]) -> List<Range> {
  Count.all.map(count => {
    factors = best.filter_map(it => count.factor_in(it))
    Range { count, lowest: factors.min(), highest: factors.max() }
  })
}

// With three counts, a curve that's lowest on none may be highest on one, and so not in between.
fn merit_with_jerk(outcome: Outcome, ranges: [Range]) -> Text {
  won = ranges.filter(it => it.count.factor_in(outcome) == it.lowest)
  if not won.is_empty() { return won.map(it => it.count.title).join(" · ") }
  if ranges.any(it => it.count.factor_in(outcome) == it.highest) { "" } else { "In between" }
}

fn widened(peak: Peak) -> WidePeak { WidePeak { units: peak.units } }

view Gauge(peak: WidePeak, unit: Str, limit: Limit?) {
  <div class="gauge">
    <span class="number">"{peak.text().with_commas()} {unit}"</span>
    if limit is some(most) {
      // This is rounded down, so that only a peak that's right at its limit shows as 100%.
      percent = Int(peak.units * 100 / most.units)
      <div class="bar"><div style.width="{percent}%"></div></div>
      <small class="muted">"{percent}% of the limit"</small>
    }
  </div>
}
