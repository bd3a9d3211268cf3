// Making a new job from a saved one.
import calls
import icons { Icon }
import router
import widgets/dialog
import ../../share/listing { Listing }
import ../../src/jobs { Duplicate, MyJob }
import ../../src/saved_job { JobName, NamedJob }
import ./layout { Field }
import ./lost_typing

pub view DuplicateButton(saved: MyJob, curves: [Listing], is_unsaved: Bool, on.open) {
  var is_naming = false

  <button
    class="ghost"
    disabled={is_unsaved}
    title={if is_unsaved { "Save your changes first." }}
    on.click={
      on.open()
      @is_naming = true
    }
  >
    <Icon name={icons.copy_plus}/>"Duplicate"
  </button>
  if @is_naming {
    <DuplicateDialog saved={saved} curves={curves} on.close={@is_naming = false}/>
  }
  <lost_typing.Lookout place={:duplicate_of(saved.id)}/>
}

view DuplicateDialog(saved: MyJob, curves: [Listing], on.close) {
  live job = saved.details.job
  live curve = curves.first_where(it => it.id == saved.choice?.curve_id)
  live choice = if @curve is some(curve) {
    saved.choice?.renewed(curve.status, curve.factors, @job)
  } else {
    none
  }

  // Nothing is overwritten, so only a change that comes while this is open need stop her.
  live decision = calls.deciding_on(Duplicate { job: @job, choice: @choice })

  fn save(name: JobName) {
    saving = lost_typing.begin(:duplicate(saved.id, NamedJob { name, job: @job }), [name])
    id = await Server.jobs.duplicate(saved.id, @decision.seen, name)
    saving.finish()
    router.push("/jobs/{id}")
  }

  <dialog.Dialog aria-label="Duplicate this job" on.close={on.close()}>
    // allow(unchecked-edit): The name is only a suggestion for a new job, and replaces nothing.
    <form on.submit={await save(form)}>
      <h2>"Duplicate this job"</h2>
      if @curve is some(curve) and saved.choice is some(made) {
        if @choice is none {
          <p class="alert warning">
            "{curve.name} can't be chosen as things stand, so the new job will be undecided."
          </p>
        } else if not made.is_current(curve.factors, @job) {
          <p class="alert warning">
            "{curve.name}'s factors have changed since you chose it. "
            "The new job will have it as it is today."
          </p>
        }
      }
      <Field
        label="Name"
        hint="Only you will see it."
        name="name"
        value={offered_name(saved.details.name)}
        required
        autofocus
        autocomplete="off"
      />
      <footer>
        <button type="button" on.click={on.close()}>"Cancel"</button>
        <button class="primary">"Save"</button>
      </footer>
    </form>
  </dialog.Dialog>
}

fn offered_name(name: JobName) -> JobName { JobName.of("{name} (copy)") else name }
