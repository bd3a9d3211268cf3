// The curves that are worth considering, and how much of each limit they use.
import ../../share/comparison { Outcome }
import ../../share/job { Job, Limit, Peak, figure }
import ../../src/jobs { MyJob }
import ./choosing { ChooseButton }

// `outcomes` is in order of speed. Among unbeaten curves, that puts the lowest acceleration last.
pub view Shortlist(outcomes: [Outcome], job: Job, saved: MyJob?) {
  live best = outcomes.filter(it => it.verdict is :worth_considering)
  live awaiting = outcomes.count(it => it.verdict is :awaiting_check)

  <div class="shortlist">
    <h2>"Worth considering " <small class="muted">"{@best.size} of {outcomes.size}"</small></h2>
    if @best.is_empty() {
      <p class="empty">
        if @awaiting > 0 {
          "No checked curve is within these limits."
        } else {
          "No curve is within these limits. Allow more time, shorten the move or raise a limit."
        }
      </p>
    }
    <ul>
      for outcome in @best key outcome.curve.id {
        <li>
          <div class="title">
            <div>
              <a class="quiet" href="/curves/{outcome.curve.id}">{outcome.curve.name}</a>
              <small class="merit">{merit(outcome, @best)}</small>
            </div>
            if saved is some(mine) {
              <ChooseButton saved={mine} shown_job={job} curve={outcome.curve}/>
            }
          </div>
          <Gauge peak={outcome.peaks.speed} unit="m/s" limit={job.speed_limit}/>
          <Gauge peak={outcome.peaks.acceleration} unit="m/s²" limit={job.acceleration_limit}/>
        </li>
      }
    </ul>
    if @awaiting > 0 {
      <p class="status warning">
        "{@awaiting.with_noun("curve that may suit is", "curves that may suit are")} awaiting a check."
      </p>
    }
  </div>
}

fn merit(outcome: Outcome, best: [Outcome]) -> Literal {
  ours = outcome.curve.factors
  is_slowest = best.all(it => ours.speed <= it.curve.factors.speed)
  is_gentlest = best.all(it => ours.acceleration <= it.curve.factors.acceleration)
  match (is_slowest, is_gentlest) {
    (true, true) => "Lowest on both"
    (true, false) => "Lowest speed"
    (false, true) => "Lowest acceleration"
    (false, false) => "In between"
  }
}

view Gauge(peak: Peak, unit: Str, limit: Limit?) {
  <div class="gauge">
    <span class="number">"{figure(peak)} {unit}"</span>
    if limit is some(most) {
      // This is rounded down, so that only a peak that's right at its limit shows as 100%.
      percent = Int(i128(peak.units) * 100 / most.units)
      <div class="bar"><div style.width="{percent}%"></div></div>
      <small class="muted">"{percent}% of the limit"</small>
    }
  </div>
}
