// Choosing a curve for a saved job, and being told when that choice needs another look.
import calls
import icons { Icon }
import ../../share/choice { Choice, Concern, can_be_chosen }
import ../../share/comparison
import ../../share/job { Job }
import ../../share/listing { Listing }
import ../../src/jobs { MyJob, Offer }
import ./counts { Count, describe_factors, describe_two_peaks }
import ./verdicts

pub const chosen_label = "Chosen"

// A curve whose factors have changed since can be chosen again.
pub fn is_chosen(saved: MyJob, curve: Listing) -> Bool {
  saved.choice is some(made)
    and made.curve_id == curve.id
    and made.is_current(curve.factors, saved.details.job)
}

// `shown_job` is the one whose peaks are on the screen, which may have changes that aren't saved.
pub view ChooseButton(saved: MyJob, shown_job: Job, curve: Listing) {
  live choice = Choice { curve_id: curve.id, factors: curve.factors }
  live decision = calls.deciding_on(Offer { job: saved.details.job, choice: @choice })
  live is_unsaved = shown_job != saved.details.job
  live is_offered = can_be_chosen(curve.status, curve.factors, shown_job)

  if is_chosen(saved, curve) {
    <span class="badge success">{chosen_label}</span>
  } else if @is_offered {
    <button
      class="small"
      aria-label="Choose {curve.name}"
      disabled={@is_unsaved}
      title={if @is_unsaved { "Save your changes first." }}
      on.click={await Server.jobs.choose(saved.id, @decision.seen)}
    >
      "Choose"
    </button>
  }
}

pub view ChoicePanel(saved: MyJob, curves: [Listing]) {
  live decision = calls.deciding_on(saved)

  choice = saved.choice else return
  curve = curves.first_where(it => it.id == choice.curve_id) else return
  job = saved.details.job
  concern = choice.concern(curve, curves, job)
  outcome = comparison.outcome_of(curve, curves, job)

  <div
    class="banner"
    class.good={concern is none}
    class.doubtful={concern is not none}
    role="status"
  >
    if concern is none {
      <Icon name={icons.circle_check}/>
    } else {
      <Icon name={icons.triangle_alert}/>
    }
    <p>
      <strong>
        "You chose " <a href="/curves/{curve.id}">{curve.name}</a>
        ", which peaks at {describe_two_peaks(outcome, job)}. "
        "Peak jerk: {Count.jerk.figure_with_unit(outcome, job)}."
      </strong>
      <small>{advice(concern, choice, job, outcome.verdict)}</small>
    </p>
    <button on.click={await Server.jobs.clear_choice(@decision.seen)}>"Clear choice"</button>
  </div>
}

fn advice(concern: Concern?, choice: Choice, job: Job, verdict: comparison.Verdict) -> Text {
  reason = concern else return "It's checked, within the limits and unbeaten."
  relied_on = describe_factors(choice.factors, with_jerk: job.counts_jerk())
  match reason {
    :retired => "It has since been retired."
    :changed => "Its factors have changed. They were {relied_on} when you chose it."
    :unchecked => "It has since lost its check."
    :not_smooth => "{reason.label}. {verdicts.explain(verdict)}."
    :over_limit | :beaten => "{verdicts.explain(verdict)}."
  }
}
