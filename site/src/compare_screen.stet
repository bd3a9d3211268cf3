// The first screen, where a designer tries a job against the whole catalog.
import editing { Draft }
import notices { Notices }
import router
import widgets/dialog
import ../../share/job { Job }
import ../../src/catalog
import ../../src/jobs
import ../../src/saved_job { JobName, NamedJob }
import ./job_fields { JobFields }
import ./job_numbers { hide_padding, job_texts }
import ./kept_job
import ./layout { Field, Shell }
import ./lost_typing
import ./results { Results }

// The job is kept here, so that it's still there after a look at a curve's page.
var last_job = Job { distance: 50, timing: :time(0.2) }

// So is its spelling. The page would take her "2.50" for lost if that came back as anything else.
var last_draft = kept_job.restored() else Draft.of(@last_job).preset(hide_padding)

view CompareScreen() at "/" in Shell {
  live curves = await Server.catalog.list()
  var first_draft = @last_draft
  var draft = Draft<Job>.blank().preset((edit job) => { job = copy @first_draft })
  var is_naming = false
  live typed_job = @draft.value()

  task remember {
    restart on @draft

    @last_draft = @draft
    kept_job.keep(@draft)
    if @typed_job is some(job) { @last_job = job }
  }

  // This takes the job so that a number that's wrong stops the form before the dialog opens.
  fn ask_for_name(_job: Job) { @is_naming = true }

  fn save(job: Job, name: JobName) {
    saving = lost_typing.begin(:job(NamedJob { name, job }), job_texts(@draft) + [Text(name)])
    id = await Server.jobs.add(job, name)
    saving.finish()
    router.push("/jobs/{id}")
  }

  <title>"Compare curves"</title>
  <header>
    <hgroup>
      <h1>"Compare curves"</h1>
      <p>"Describe the move, and every curve in the catalog is scaled to it as you type."</p>
    </hgroup>
    <button class="primary" form="job">"Save as a job"</button>
  </header>
  <form
    id="job"
    class="card job-form"
    edits={edit @draft}
    key={1}
    data-validate-on-blur=""
    on.submit={if @is_naming { await save(form) } else { ask_for_name(form) }}
  >
    // kept_job stores all of these. The page would store only those that were typed in since this
    // screen opened, and a reload would mix them with the rest.
    <div data-never-store=""><JobFields job={edit @draft}/></div>

    // The page only counts a form's typing as saved if that form saves it. So the dialog is part of
    // this form, and doesn't have one of its own.
    if @is_naming { <NameDialog on.close={@is_naming = false}/> }
  </form>
  <Results curves={@curves} job={@typed_job else @last_job} is_stale={@typed_job is none}/>
  <lost_typing.Lookout place={:newest_job}/>
}

view NameDialog(on.close) {
  <dialog.Dialog aria-label="Save this job" on.close={on.close()}>
    <h2>"Save this job"</h2>
    <Field
      label="Name"
      hint="Only you will see it."
      name="name"
      required
      autofocus
      autocomplete="off"
    />

    // An error would otherwise go at the form's end, behind the dialog.
    <Notices class="form-error" fields_shown_elsewhere/>
    <footer>
      <button type="button" on.click={on.close()}>"Cancel"</button>
      <button class="primary">"Save"</button>
    </footer>
  </dialog.Dialog>
}
