// How the catalog's curves do in one job.
import ../../share/comparison
import ../../share/job { Job }
import ../../share/listing { Listing }
import ../../src/jobs { MyJob }
import ./curve_forms { StandardCurvesButton }
import ./outcome_table { OutcomeTable }
import ./plot { Plot }
import ./shortlist { Shortlist }

// While a number is half typed, the last results stay in place, but are faded and can't be used.
// If the job is `saved`, a curve can be chosen for it.
pub view Results(curves: [Listing], job: Job, is_stale: Bool, saved: MyJob? = none) {
  live outcomes = comparison.compare(curves, job)
    .sorted_by(it => (it.curve.factors.speed, it.curve.factors.acceleration))

  if @outcomes.is_empty() {
    <div class="empty">
      <h2>"There are no curves to compare yet"</h2>
      <p>"Begin with the curves from the textbooks, or with one of your own."</p>
      <div class="row">
        <StandardCurvesButton class="primary"/>
        <a class="button" href="/curves/new">"Record a curve"</a>
      </div>
    </div>
  } else {
    <div class="results">
      if is_stale {
        <p class="alert warning" role="status">"Finish describing the job to compare curves."</p>
      }
      <div class="stack" inert={is_stale}>
        <div class="overview">
          <Plot
            heading="Speed against acceleration"
            outcomes={@outcomes}
            job={job}
            ringed={saved?.choice?.curve_id}
          />
          <Shortlist outcomes={@outcomes} job={job} saved={saved}/>
        </div>
        <OutcomeTable outcomes={@outcomes} job={job} saved={saved}/>
      </div>
    </div>
  }
}
