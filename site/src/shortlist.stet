// The curves that are worth considering, and how much of each limit they use.
import ../../share/comparison { Outcome }
import ../../share/factors { Factor, Factors }
import ../../share/job { Job }
import ../../src/jobs { MyJob }
import ./choosing { ChooseButton }
import ./counts { Count, counts_in }

// `outcomes` is in order of speed.
pub view Shortlist(outcomes: [Outcome], job: Job, saved: MyJob?) {
  live best = outcomes.filter(it => it.verdict is :worth_considering)
  live counts = counts_in(job)
  live ranges = @counts.map(count => Range(count, @best))
  live awaiting = outcomes.count(it => it.verdict is :awaiting_check)

  <div class="shortlist">
    <h2>"Worth considering " <small class="muted">"{@best.size} of {outcomes.size}"</small></h2>
    if @best.is_empty() { <p class="empty">{why_empty(outcomes, job)}</p> }
    <ul>
      for outcome in @best key outcome.curve.id {
        <li>
          <div class="title">
            <div>
              <a class="quiet" href="/curves/{outcome.curve.id}">{outcome.curve.name}</a>
              <small class="merit">{merit(outcome.curve.factors, @ranges)}</small>
            </div>
            if saved is some(mine) {
              <ChooseButton saved={mine} shown_job={job} curve={outcome.curve}/>
            }
          </div>
          for count in @counts key count {
            <Gauge count={count} outcome={outcome} job={job}/>
          }
        </li>
      }
    </ul>
    if @awaiting > 0 {
      <p class="status warning">
        "{@awaiting.with_noun("curve that may suit is", "curves that may suit are")} awaiting a check."
      </p>
    }
  </div>
}

// More time helps only a curve that has a jerk factor, and a new jerk limit only one that's within
// the others.
fn why_empty(outcomes: [Outcome], job: Job) -> Text {
  if outcomes.any(it => it.verdict is :awaiting_check) {
    smooth = if job.counts_jerk() { " and smooth enough" } else { "" }
    return "No checked curve is within these limits{smooth}."
  }

  if job.counts_jerk() and not outcomes.any(it => it.curve.factors.jerk is :factor(_)) {
    return "No curve has a jerk factor. Give one to a curve in the catalog, or set jerk to “Any”."
  }

  if outcomes.any(it => it.verdict is :not_smooth(:over_limit)) {
    return "No curve within the other limits is smooth enough. "
      + "Allow more time, shorten the move or raise the jerk limit."
  }

  which = if job.counts_jerk() { "curve with a jerk factor" } else { "curve" }
  "No {which} is within these limits. Allow more time, shorten the move or raise a limit."
}

// The lowest and highest factors that the shortlist has on one count.
data Range { count: Count, lowest: Factor?, highest: Factor? }

fn Range.new(count: Count, best: [Outcome]) -> Range {
  factors = best.filter_map(it => count.factor(it.curve.factors))
  Range { count, lowest: factors.min(), highest: factors.max() }
}

fn merit(factors: Factors, ranges: [Range]) -> Text {
  won = ranges.filter(it => it.count.factor(factors) == it.lowest)
  if ranges.size == 2 and won.size == 2 { return "Lowest on both" }
  if not won.is_empty() { return won.map(it => "Lowest {it.count.name}").join(" · ") }

  // With three counts, a curve that's lowest on none may be highest on one.
  if ranges.any(it => it.count.factor(factors) == it.highest) { "" } else { "In between" }
}

view Gauge(count: Count, outcome: Outcome, job: Job) {
  <div class="gauge">
    <span class="number">{count.figure_with_unit(outcome, job)}</span>
    if count.limit(job) is some(limit) and count.peak(outcome, job) is some(peak) {
      // This is rounded down, so that only a peak that's right at its limit shows as 100%.
      percent = Int(peak.units * 100 / limit.units)
      <div class="bar"><div style.width="{percent}%"></div></div>
      <small class="muted">"{percent}% of the limit"</small>
    }
  </div>
}
