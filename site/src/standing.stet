// How one curve stands against the rest of the catalog, which depends only on whether jerk counts.
import ../../share/comparison
import ../../share/factors { Factors }
import ../../share/listing { Listing, Status }
import ./counts { describe_factors }

pub view Standing(factors: Factors, status: Status, curves: [Listing]) {
  <div class="standing">
    <Rivals factors={factors} status={status} curves={curves} counts_jerk={false}/>
    if factors.jerk is :factor(_) {
      <Rivals factors={factors} status={status} curves={curves} counts_jerk={true}/>
    }
  </div>
}

view Rivals(factors: Factors, status: Status, curves: [Listing], counts_jerk: Bool) {
  live losers = if status is :checked {
    curves.filter(
      it => it.status is not :retired and comparison.beats(factors, it.factors, counts_jerk)
    )
  } else {
    comparison.newly_beaten(factors, curves, counts_jerk)
  }

  live scope = if counts_jerk { "Where jerk counts" } else { "Where jerk doesn't count" }

  if comparison.beaten_by(factors, curves, counts_jerk) is some(rival) {
    <p>
      "{@scope}, it's beaten by " <a href="/curves/{rival.id}">{rival.name}</a>
      ", at {describe_factors(rival.factors, with_jerk: counts_jerk)}."
    </p>
  } else {
    <p>"{@scope}, no checked curve beats it."</p>
  }
  if not @losers.is_empty() {
    <p>
      if status is :checked {
        "{@scope}, it beats "
      } else {
        "{@scope}, once checked, it will set aside "
      }
      <CurveLinks curves={@losers}/>
      "."
    </p>
  }
}

view CurveLinks(curves: [Listing]) {
  for i, curve in curves {
    if i > 0 {
      if i == curves.size - 1 { " and " } else { ", " }
    }
    <a href="/curves/{curve.id}">{curve.name}</a>
  }
}
