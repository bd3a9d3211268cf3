// The first screen, where a designer tries a job against the whole catalog.
import editing { Draft }
import ../../share/job { Job }
import ../../src/catalog
import ./job_fields { JobFields }
import ./layout { Shell }
import ./results { Results }

// The job is kept here, so that it's still there after a look at a curve's page.
var last_job = Job { distance: 50, timing: :time(0.2) }

view CompareScreen() at "/" in Shell {
  live curves = await Server.catalog.list()
  var first_job = @last_job
  var draft = Draft.of(@first_job)
  live typed_job = @draft.value()

  task remember {
    restart on @typed_job

    if @typed_job is some(job) { @last_job = job }
  }

  fn keep(job: Job) { @last_job = job }

  <title>"Compare curves"</title>
  <header>
    <hgroup>
      <h1>"Compare curves"</h1>
      <p>"Describe the move, and every curve in the catalog is scaled to it as you type."</p>
    </hgroup>
  </header>
  <form
    class="card job-form"
    edits={edit @draft}
    key={1}
    data-validate-on-blur=""
    on.submit={keep(form)}
  >
    <JobFields job={edit @draft}/>
  </form>
  <Results curves={@curves} job={@typed_job else @last_job} is_stale={@typed_job is none}/>
}
