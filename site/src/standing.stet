// How one curve stands against the rest of the catalog, which is the same in every job.
import ../../share/comparison
import ../../share/factors { Factors, Jerk }
import ../../share/listing { Listing, Status }

pub view Standing(factors: Factors, status: Status, curves: [Listing]) {
  live losers = if status is :checked {
    curves.filter(it => it.status is not :retired and comparison.beats(factors, it.factors, counts_jerk: false))
  } else {
    comparison.newly_beaten(factors, curves, counts_jerk: false)
  }

  <div class="standing">
    if comparison.beaten_by(factors, curves, counts_jerk: false) is some(rival) {
      <p>
        "It's beaten by " <a href="/curves/{rival.id}">{rival.name}</a>
        ", at {rival.factors.speed} and {rival.factors.acceleration}."
      </p>
    } else {
      <p>"No checked curve beats it."</p>
    }
    if not @losers.is_empty() {
      <p>
        if status is :checked { "It beats " } else { "Once checked, it will set aside " }
        <CurveLinks curves={@losers}/>
        "."
      </p>
    }
  </div>
}

view CurveLinks(curves: [Listing]) {
  for i, curve in curves {
    if i > 0 {
      if i == curves.size - 1 { " and " } else { ", " }
    }
    <a href="/curves/{curve.id}">{curve.name}</a>
  }
}

pub view PlausibilityWarning(factors: Factors) {
  if not factors.is_plausible() {
    <p class="alert warning">
      "No move from rest to rest has so low an acceleration at this speed. Is a factor mistyped?"
    </p>
  }
}

pub view JerkWarning(jerk: Jerk) {
  if not jerk.is_plausible() {
    <p class="alert warning">
      "No move between dwells has a jerk factor below 32. Is it mistyped?"
    </p>
  }
}
