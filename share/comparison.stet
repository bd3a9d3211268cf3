// Which curves are worth considering for a job, and which are set aside.
import ./factors { Factors }
import ./formulas
import ./job { Excess, Job, Peaks, Roughness }
import ./listing { Listing }

// Every job multiplies all the curves' speed factors by one positive number, their acceleration
// factors by another, and their jerk factors by a third. So comparing factors is the same as
// comparing exact peaks, and all that matters of the job is whether jerk counts in it.
pub fn beats(ours: Factors, theirs: Factors, counts_jerk: Bool) -> Bool {
  claim result == is_better(ours, theirs, counts_jerk)

  ours.speed <= theirs.speed
    and ours.acceleration <= theirs.acceleration
    and (ours.speed, ours.acceleration) != (theirs.speed, theirs.acceleration)
    and (not counts_jerk
      or (ours.jerk is :factor(low) and theirs.jerk is :factor(high) and low <= high))
}

// The brief's rule: the rival is checked, is no worse on both peaks, and is better on one. Where
// jerk counts, its jerk factor is no higher too.
pub spec fn sets_aside(rival: Listing, factors: Factors, counts_jerk: Bool) -> Bool {
  rival.status is :checked and is_better(rival.factors, factors, counts_jerk)
}

spec fn is_better(ours: Factors, theirs: Factors, counts_jerk: Bool) -> Bool {
  is_as_smooth = match (ours.jerk, theirs.jerk) {
    (:factor(our_jerk), :factor(their_jerk)) => not (our_jerk > their_jerk)
    else => false
  }

  not (ours.speed > theirs.speed)
    and not (ours.acceleration > theirs.acceleration)
    and (ours.speed < theirs.speed or ours.acceleration < theirs.acceleration)
    and (if counts_jerk { is_as_smooth } else { true })
}

// The brief speaks of peaks, where the other claims here compare factors.
pub proof fn factors_decide_as_peaks_do(ours: Factors, theirs: Factors, job: Job) {
  spec has_better_peaks = formulas.has_better_peaks(job, ours, theirs)
  claim is_better(ours, theirs, counts_jerk: false) == has_better_peaks
  claim is_better(ours, theirs, counts_jerk: true)
    == (has_better_peaks and formulas.is_as_smooth(job, ours.jerk, theirs.jerk))

  formulas.peaks_follow_factors(job, ours, theirs)
  formulas.peaks_follow_factors(job, theirs, ours)
  if ours.jerk is :factor(low) and theirs.jerk is :factor(high) {
    formulas.jerks_follow_factors(job, low, high)
  }
}

// Returns a checked curve that beats these factors, if there is one. Nothing beats that one in
// turn, so nobody is sent on to another beaten curve.
pub fn beaten_by(factors: Factors, catalog: [Listing], counts_jerk: Bool) -> read Listing? {
  claim (result is none) == (every other in catalog { not sets_aside(other, factors, counts_jerk) })
  claim if result is some(rival) {
    catalog.has(rival)
      and sets_aside(rival, factors, counts_jerk)
      and (every other in catalog { not sets_aside(other, rival.factors, counts_jerk) })
  }

  var best: Int? = none, to_beat = factors
  for at, other in catalog {
    invariant if best is some(found) {
      0 <= found < at
        and sets_aside(catalog[found], factors, counts_jerk)
        and to_beat == catalog[found].factors
    } else {
      to_beat == factors
    }

    invariant every earlier in catalog[..at] { not sets_aside(earlier, to_beat, counts_jerk) }

    if other.status is :checked and beats(other.factors, to_beat, counts_jerk) {
      (best, to_beat) = (at, other.factors)
    }
  }

  catalog[try best]
}

// The curves that are unbeaten now, and would be set aside if these factors were checked.
pub fn newly_beaten(factors: Factors, catalog: [Listing], counts_jerk: Bool) -> List<Listing> {
  claim result == catalog.filter(it => {
    it.status is not :retired
      and (every other in catalog { not sets_aside(other, it.factors, counts_jerk) })
      and is_better(factors, it.factors, counts_jerk)
  })

  catalog.filter(it => {
    it.status is not :retired
      and beats(factors, it.factors, counts_jerk)
      and beaten_by(it.factors, catalog, counts_jerk) is none
  })
}

pub type Verdict =
  | worth_considering
  | awaiting_check  // It would be worth considering if it were checked.
  | beaten(Listing)
  | not_smooth(Roughness)
  | over_limit(Excess)

pub fn verdict(curve: Listing, catalog: [Listing], job: Job) -> Verdict {
  spec fits = formulas.fits(job, curve.factors)
  spec suits = formulas.suits(job, curve.factors)
  spec is_beaten = any other in catalog {
    sets_aside(other, curve.factors, formulas.counts_jerk(job))
  }

  claim (result is :over_limit(_)) == not fits
  claim if result is :over_limit(excess) { job.excess(curve.factors) == excess }
  claim (result is :not_smooth(_)) == (fits and not suits)
  claim if result is :not_smooth(reason) { job.roughness(curve.factors.jerk) == reason }
  claim (result is :beaten(_)) == (suits and is_beaten)
  claim (result is :worth_considering) == (suits and not is_beaten and curve.status is :checked)

  if job.excess(curve.factors) is some(excess) { return :over_limit(excess) }
  if job.roughness(curve.factors.jerk) is some(reason) { return :not_smooth(reason) }
  if beaten_by(curve.factors, catalog, job.counts_jerk()) is some(rival) { return :beaten(rival) }
  if curve.status is :checked { :worth_considering } else { :awaiting_check }
}

// The harm would be for a designer to lose a curve and be offered nothing as good in its place.
pub proof fn nothing_good_is_lost(curve: Listing, catalog: [Listing], job: Job) {
  claim if verdict(curve, catalog, job) is :beaten(rival) {
    catalog.has(rival)
      and verdict(rival, catalog, job) is :worth_considering
      and job.peaks(rival.factors).speed <= job.peaks(curve.factors).speed
      and job.peaks(rival.factors).acceleration <= job.peaks(curve.factors).acceleration
  }

  claim if verdict(curve, catalog, job) is :beaten(rival) and formulas.counts_jerk(job) {
    rival.factors.jerk is :factor(low)
      and curve.factors.jerk is :factor(high)
      and job.peak_jerk(low).units <= job.peak_jerk(high).units
  }

  if verdict(curve, catalog, job) is :beaten(rival) {
    formulas.rounded_peaks_follow_factors(job, rival.factors, curve.factors)
    if rival.factors.jerk is :factor(low) and curve.factors.jerk is :factor(high) {
      formulas.jerks_follow_factors(job, low, high)
    }
  }
}

// Nor may a curve that would hammer the follower be highlighted, or cost her one that wouldn't.
pub proof fn rough_curves_play_no_part(
  rough: Listing,
  other: Listing,
  catalog: [Listing],
  job: Job,
) {
  claim if not formulas.is_smooth_enough(job, rough.factors.jerk) {
    verdict(rough, catalog, job) is :not_smooth(_) | :over_limit(_)
      and not (formulas.suits(job, other.factors)
        and sets_aside(rough, other.factors, formulas.counts_jerk(job)))
  }

  if rough.factors.jerk is :factor(low) and other.factors.jerk is :factor(high) {
    formulas.jerks_follow_factors(job, low, high)
  }
}

// Nor may the app highlight nothing, when a checked curve would do the job.
pub proof fn something_is_highlighted(curve: Listing, catalog: [Listing], job: Job) {
  claim if catalog.has(curve) and curve.status is :checked and formulas.suits(job, curve.factors) {
    any best in catalog { verdict(best, catalog, job) is :worth_considering }
  }

  nothing_good_is_lost(curve, catalog, job)
}

// How one curve does in a job.
pub data Outcome { curve: Listing, peaks: Peaks, verdict: Verdict }

pub fn outcome_of(curve: Listing, catalog: [Listing], job: Job) -> Outcome {
  Outcome { curve, peaks: job.peaks(curve.factors), verdict: verdict(curve, catalog, job) }
}

// Returns an outcome for each curve that isn't retired, in the catalog's order.
pub fn compare(catalog: [Listing], job: Job) -> List<Outcome> {
  claim result.map(it => it.curve) == catalog.filter(it => it.status is not :retired)
  claim every outcome in result {
    outcome.peaks == job.peaks(outcome.curve.factors)
      and outcome.verdict == verdict(outcome.curve, catalog, job)
  }

  claim never panics

  catalog.filter(it => it.status is not :retired).map(curve => outcome_of(curve, catalog, job))
}
