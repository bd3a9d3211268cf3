// The curve that a designer has chosen for a job, and whether that choice still stands.
import ./comparison
import ./factors { Factors }
import ./formulas
import ./job { Job }
import ./listing { Listing, Status }

// It keeps the factors that she relied on, so that she can be told if they change.
pub data Choice { curve_id: Text, factors: Factors }

// The gravest is first.
pub table Concern | label: Str {
  retired         | "Retired"
  over_limit      | "Over a limit"
  not_smooth      | "Not smooth enough"
  changed         | "Factors changed"
  unchecked       | "No longer checked"
  beaten          | "Beaten"
}

// Whether the curve still has the factors that she relied on. Its jerk is one only where it counts.
pub fn Choice.is_current(self, factors: Factors, job: Job) -> Bool {
  (factors.speed, factors.acceleration) == (@factors.speed, @factors.acceleration)
    and (factors.jerk == @factors.jerk or not job.counts_jerk())
}

// Being beaten doesn't stop a curve from being chosen.
pub fn can_be_chosen(status: Status, factors: Factors, job: Job) -> Bool {
  status is :checked and job.excess(factors) is none and job.roughness(factors.jerk) is none
}

// The choice that a duplicate of `job` gets, given the curve's status and factors today. A job
// keeps a curve that could no longer be chosen, but a new job can't be given one.
pub fn Choice.renewed(self, status: Status, factors: Factors, job: Job) -> Choice? {
  if can_be_chosen(status, factors, job) { Choice { curve_id: @curve_id, factors } } else { none }
}

pub proof fn duplicating_does_no_harm(made: Choice, curve: Listing, catalog: [Listing], job: Job) {
  spec renewed = made.renewed(curve.status, curve.factors, job)
  spec concern = made.concern(curve, catalog, job)

  // She never loses a curve that's sound or just beaten, and is told the same about it.
  claim if concern is none | some(:beaten) {
    renewed is some(kept)
      and kept.curve_id == made.curve_id
      and kept.concern(curve, catalog, job) == concern
  }

  // A new job never begins with a graver warning than that.
  claim if renewed is some(kept) { kept.concern(curve, catalog, job) is none | some(:beaten) }
}

// Returns the gravest reason to think again, if there's any. `curve` is the chosen one as it is
// now.
pub fn Choice.concern(self, curve: Listing, catalog: [Listing], job: Job) -> Concern? {
  claim (result is none)
    == (not @has(:changed, curve, catalog, job)
      and comparison.verdict(curve, catalog, job) is :worth_considering)
  claim if result is some(gravest) { @has(gravest, curve, catalog, job) }
  claim every concern: Concern {
    if @has(concern, curve, catalog, job) {
      result is some(gravest) and Int(gravest) <= Int(concern)
    }
  }

  if curve.status is :retired { return :retired }
  if job.excess(curve.factors) is not none { return :over_limit }
  if job.roughness(curve.factors.jerk) is not none { return :not_smooth }
  if not @is_current(curve.factors, job) { return :changed }
  if curve.status is :unchecked { return :unchecked }
  if comparison.beaten_by(curve.factors, catalog, job.counts_jerk()) is not none { return :beaten }
  none
}

// What each warning tells the designer.
spec fn Choice.has(self, concern: Concern, curve: Listing, catalog: [Listing], job: Job) -> Bool {
  match concern {
    :retired => curve.status is :retired
    :over_limit => not formulas.fits(job, curve.factors)
    :not_smooth => not formulas.is_smooth_enough(job, curve.factors.jerk)
    :changed => curve.factors.speed != @factors.speed
      or curve.factors.acceleration != @factors.acceleration
      or (formulas.counts_jerk(job) and curve.factors.jerk != @factors.jerk)
    :unchecked => curve.status is not :checked
    :beaten => any other in catalog {
      comparison.sets_aside(other, curve.factors, formulas.counts_jerk(job))
    }
  }
}
