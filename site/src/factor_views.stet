// A curve's factors, and the warnings about any that look mistyped.
import ../../share/factors { Factors, Jerk }
import ./counts { Count }

pub view FactorList(factors: Factors, ...dl) {
  <dl ...>
    for count in Count.all key count {
      <div><dt>{count.factor_title}</dt><dd>{count.factor_text(factors)}</dd></div>
    }
  </dl>
}

pub view FactorWarnings(factors: Factors) {
  <PlausibilityWarning factors={factors}/>
  <JerkWarning jerk={factors.jerk}/>
}

// A form draws each of these under its own fields.
pub view PlausibilityWarning(factors: Factors) {
  if not factors.is_plausible() {
    <p class="alert warning">
      "No move from rest to rest has so low an acceleration at this speed. Is a factor mistyped?"
    </p>
  }
}

pub view JerkWarning(jerk: Jerk) {
  if not jerk.is_plausible() {
    <p class="alert warning">
      "No move between dwells has a jerk factor below 32. Is it mistyped?"
    </p>
  }
}
