// How one curve stands against the rest of the catalog, which depends only on whether jerk counts.
import ../../share/comparison
import ../../share/factors { Factors, Jerk }
import ../../share/listing { Listing, Status }

pub view Standing(factors: Factors, status: Status, curves: [Listing]) {
  <div class="standing">
    <Rivals factors={factors} status={status} curves={curves} counts_jerk={false}/>
    if factors.jerk is :factor(_) {
      <Rivals factors={factors} status={status} curves={curves} counts_jerk={true}/>
    }
  </div>
}

view Rivals(factors: Factors, status: Status, curves: [Listing], counts_jerk: Bool) {
  live losers = if status is :checked {
    curves.filter(
      it => it.status is not :retired and comparison.beats(factors, it.factors, counts_jerk)
    )
  } else {
    comparison.newly_beaten(factors, curves, counts_jerk)
  }

  live scope = if counts_jerk { "Where jerk counts" } else { "Where jerk doesn't count" }

  if comparison.beaten_by(factors, curves, counts_jerk) is some(rival) {
    <p>
      "{@scope}, it's beaten by " <a href="/curves/{rival.id}">{rival.name}</a>
      ", at {rival.factors.speed} and {rival.factors.acceleration}"
      if counts_jerk { " (jerk: {rival.factors.jerk.label()})." } else { "." }
    </p>
  } else {
    <p>"{@scope}, no checked curve beats it."</p>
  }
  if not @losers.is_empty() {
    <p>
      if status is :checked {
        "{@scope}, it beats "
      } else {
        "{@scope}, once checked, it will set aside "
      }
      <CurveLinks curves={@losers}/>
      "."
    </p>
  }
}

view CurveLinks(curves: [Listing]) {
  for i, curve in curves {
    if i > 0 {
      if i == curves.size - 1 { " and " } else { ", " }
    }
    <a href="/curves/{curve.id}">{curve.name}</a>
  }
}

pub view PlausibilityWarning(factors: Factors) {
  if not factors.is_plausible() {
    <p class="alert warning">
      "No move from rest to rest has so low an acceleration at this speed. Is a factor mistyped?"
    </p>
  }
}

pub view JerkWarning(jerk: Jerk) {
  if not jerk.is_plausible() {
    <p class="alert warning">
      "No move between dwells has a jerk factor below 32. Is it mistyped?"
    </p>
  }
}
