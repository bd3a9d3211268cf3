// A designer's saved jobs, which nobody else can see.
import calls { Edit, Seen }
import server/backend { Tx, User }
import server/private_rows { Private }
import ../share/choice { Choice }
import ../share/job { Job }
import ./access
import ./saved_job { JobName, NamedJob, SavedJob }
import ./state { State }

pub data MyJob { key id: Text, details: NamedJob, choice: Choice? }

fn MyJob.new(id: Str, saved: SavedJob) -> MyJob {
  MyJob { id, details: saved.details, choice: saved.choice }
}

export query list(user: User, db: State) -> List<MyJob> {
  access.job_ids(db, user).map(id => MyJob(id, access.job(db, user, id)))
}

export query one(user: User, db: State, id: Text) -> MyJob { MyJob(id, access.job(db, user, id)) }

// Returns the new job's id.
export mutation add(user: User, edit db: State, edit tx: Tx, job: Job, name: JobName) -> Text {
  id = tx.new_id()
  db.jobs.insert((user.id, id), Private(user.id, SavedJob { details: NamedJob { name, job } }))
  id
}

export mutation update(user: User, edit db: State, id: Text, change: Edit<NamedJob>) -> NamedJob {
  var saved = access.job(db, user, id)
  saved.details = change.over(saved.details)
  db.jobs.put((user.id, id), Private(user.id, saved))
  saved.details
}

export mutation delete(user: User, edit db: State, seen: Seen<MyJob>) {
  id = seen.value.id
  seen.check_unchanged(MyJob(id, access.job(db, user, id)))
  db.jobs.remove((user.id, id))
}

// All that the peaks on the designer's screen came from.
pub data Offer { job: Job, choice: Choice }

export mutation choose(user: User, edit db: State, id: Text, seen: Seen<Offer>) {
  curve_id = seen.value.choice.curve_id
  (saved, curve) = (access.job(db, user, id), access.curve(db, user, curve_id))
  (job, choice) = (saved.details.job, Choice { curve_id, factors: curve.details.factors })
  seen.check_unchanged(Offer { job, choice })
  if curve.status() is not :checked { fail calls.invalid("Only a checked curve can be chosen.") }
  if job.excess(choice.factors) is not none {
    fail calls.invalid("That curve is over this job's limits.")
  }

  db.jobs.put((user.id, id), Private(user.id, SavedJob { ..saved, choice }))
}

export mutation clear_choice(user: User, edit db: State, seen: Seen<MyJob>) {
  id = seen.value.id
  saved = access.job(db, user, id)
  seen.check_unchanged(MyJob(id, saved))
  db.jobs.put((user.id, id), Private(user.id, SavedJob { ..saved, choice: none }))
}
