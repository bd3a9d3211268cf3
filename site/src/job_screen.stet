// One saved job, compared with the catalog as that is today.
import browser
import calls
import editing { Draft }
import icons { Icon }
import router
import ../../src/catalog
import ../../src/jobs { MyJob }
import ./asking { AskingButton }
import ./choosing { ChoicePanel }
import ./duplicating { DuplicateButton }
import ./job_fields { JobFields }
import ./job_numbers { hide_padding, job_texts }
import ./job_words { describe_move }
import ./layout { Field, Shell }
import ./lost_typing
import ./results { Results }
import ./work { Work }

view JobScreen(id: Text) at "/jobs/{id}" in Shell {
  live saved = await Server.jobs.one(id)
  live curves = await Server.catalog.list()
  var draft = Draft.of(@saved.details).preset((edit details) => hide_padding(edit details.job))
  var is_renaming = false
  live typed_job = @draft.job.value()
  live is_changed = @draft.value() != @saved.details

  <title>{@saved.details.name}</title>
  <header>
    <hgroup>
      <h1>{@saved.details.name}</h1>
      <p>"{describe_move(@saved.details.job)}. Only you can see this job."</p>
    </hgroup>
    <div class="row job-actions">
      <button class="ghost" on.click={@is_renaming = true}>
        <Icon name={icons.pencil}/>"Rename"
      </button>
      <DuplicateButton
        saved={@saved}
        curves={@curves}
        is_unsaved={@is_changed}
        on.open={reset_form()}
      />
      <DeleteButton job={@saved}/>
    </div>
  </header>
  <ChoicePanel saved={@saved} curves={@curves}/>
  <form
    id="saved-job"
    class="card job-form"
    edits={edit @draft}
    key={id}
    data-validate-on-blur=""
    on.submit={
      typed = job_texts(@draft.job) + [Text(@draft.name.text())]
      saving = lost_typing.begin(@draft.value().map(it => Work.job(it)), typed)
      await Server.jobs.update(id, form)
      saving.finish()
      @is_renaming = false
    }
  >
    if @is_renaming or @draft.name.value() != @saved.details.name {
      <Field label="Name" value={edit @draft.name} required autofocus autocomplete="off"/>
    }
    <JobFields job={edit @draft.job}/>
    if @is_changed or @is_renaming {
      <footer>
        <button
          type="button"
          on.click={
            form.reset()
            @is_renaming = false
          }
        >
          "Discard"
        </button>
        <button class="primary">"Save changes"</button>
      </footer>
    }
  </form>
  <lost_typing.Lookout place={:saved(:job(@saved.details))}/>
  <Results
    curves={@curves}
    job={@typed_job else @saved.details.job}
    is_stale={@typed_job is none}
    saved={@saved}
  />
}

// Duplicate does this when the form has no changes to lose. Otherwise a number that was changed and
// changed back would be quoted as unsaved as the new job opens. A new `key` won't do, since the
// page puts no typing back in a form once a press has changed a var round it.
action reset_form() {
  skip if running

  await document.element("form#saved-job").reset()
}

view DeleteButton(job: MyJob) {
  live decision = calls.deciding_on(job)

  <AskingButton
    class="ghost"
    question="Delete {job.details.name}?"
    accept="Delete it"
    is_destructive
    on.accept={
      await Server.jobs.delete(@decision.seen)
      router.replace("/jobs")
    }
  >
    <Icon name={icons.trash}/>"Delete"
  </AskingButton>
}
