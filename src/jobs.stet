// A designer's saved jobs, which nobody else can see.
import calls { Edit, Seen }
import server/backend { Tx, User }
import server/private_rows { Private }
import ../share/choice { Choice }
import ../share/formulas
import ../share/job { Job }
import ./access
import ./saved_job { JobName, NamedJob, SavedJob }
import ./state { State }

pub data MyJob { key id: Text, details: NamedJob, choice: Choice? }

fn MyJob.new(id: Str, saved: SavedJob) -> MyJob {
  MyJob { id, details: saved.details, choice: saved.choice }
}

export query list(user: User, db: State) -> List<MyJob> {
  claim if succeeds {
    every mine in result {
      access.own_job(db, user, mine.id) == SavedJob { details: mine.details, choice: mine.choice }
    }
  }

  claim if succeeds {
    every id: Text {
      if access.own_job(db, user, id) is not none { result.any(it => it.id == id) }
    }
  }

  access.job_ids(db, user).map(id => MyJob(id, access.job(db, user, id)))
}

export query one(user: User, db: State, id: Text) -> MyJob { MyJob(id, access.job(db, user, id)) }

// Returns the new job's id.
export mutation add(user: User, edit db: State, edit tx: Tx, job: Job, name: JobName) -> Text {
  claim succeeds
    and access.own_job(db, user, result) == SavedJob { details: NamedJob { name, job } }
  claim succeeds and db.jobs.differs_only_at(old db.jobs, (user.id, result))

  id = tx.new_id()
  db.jobs.insert((user.id, id), Private(user.id, SavedJob { details: NamedJob { name, job } }))
  id
}

// All that a duplicate will have, apart from its name.
pub data Duplicate { job: Job, choice: Choice? }

// Returns the new job's id.
export mutation duplicate(
  user: User,
  edit db: State,
  edit tx: Tx,
  id: Text,
  seen: Seen<Duplicate>,
  name: JobName,
) -> Text {
  spec shown = seen.value
  claim succeeds
    == (access.own_job(old db, user, id) is some(was) and duplicate_of(was, old db) == shown)
  claim if succeeds {
    access.own_job(db, user, result)
      == SavedJob { details: NamedJob { name, job: shown.job }, choice: shown.choice }
  }

  // No job that's already saved is touched, whoever's it is.
  claim if succeeds {
    not (old db.jobs).has((user.id, result))
      and db.jobs.differs_only_at(old db.jobs, (user.id, result))
  } else {
    identical(db.jobs, old db.jobs)
  }

  original = access.job(db, user, id)
  job = original.details.job
  var choice: Choice? = none
  if original.choice is some(made) {
    curve = access.curve(db, user, made.curve_id)
    choice = made.renewed(curve.status(), curve.details.factors, job)
  }

  seen.check_unchanged(Duplicate { job, choice })
  (new_id, details) = (tx.new_id(), NamedJob { name, job })
  db.jobs.insert((user.id, new_id), Private(user.id, SavedJob { details, choice }))
  new_id
}

// The rule in NOTES.md. This is none if the chosen curve is missing, though none is ever deleted.
spec fn duplicate_of(original: SavedJob, db: State) -> Duplicate? {
  job = original.details.job
  made = original.choice else return Duplicate { job, choice: none }
  curve = try db.curves.row(made.curve_id)
  factors = curve.details.factors
  can_be_chosen = curve.status() is :checked and formulas.suits(job, factors)
  if not can_be_chosen { return Duplicate { job, choice: none } }
  Duplicate { job, choice: Choice { curve_id: made.curve_id, factors } }
}

export mutation update(user: User, edit db: State, id: Text, change: Edit<NamedJob>) -> NamedJob {
  // The job keeps its chosen curve, even if that's over the new limits.
  claim if succeeds {
    access.own_job(old db, user, id) is some(was)
      and access.own_job(db, user, id) == SavedJob { details: result, choice: was.choice }
  }

  claim db.jobs.differs_only_at(old db.jobs, (user.id, id))

  var saved = access.job(db, user, id)
  saved.details = change.over(saved.details)
  db.jobs.put((user.id, id), Private(user.id, saved))
  saved.details
}

export mutation delete(user: User, edit db: State, seen: Seen<MyJob>) {
  claim if succeeds { access.own_job(db, user, seen.value.id) is none }
  claim db.jobs.differs_only_at(old db.jobs, (user.id, seen.value.id))

  id = seen.value.id
  seen.check_unchanged(MyJob(id, access.job(db, user, id)))
  db.jobs.remove((user.id, id))
}

// All that the peaks on the designer's screen came from.
pub data Offer { job: Job, choice: Choice }

export mutation choose(user: User, edit db: State, id: Text, seen: Seen<Offer>) {
  // `State.rules` would hold if every choice were refused. Being beaten is no reason to refuse one.
  spec offer = seen.value
  claim succeeds
    == (access.own_job(old db, user, id)?.details.job == offer.job
      and old db.curves.row(offer.choice.curve_id) is some(listed)
      and listed.status() is :checked
      and listed.details.factors == offer.choice.factors
      and formulas.suits(offer.job, offer.choice.factors))
  claim if succeeds {
    access.own_job(old db, user, id) is some(was)
      and access.own_job(db, user, id) == SavedJob { ..was, choice: offer.choice }
  }

  claim db.jobs.differs_only_at(old db.jobs, (user.id, id))

  curve_id = seen.value.choice.curve_id
  (saved, curve) = (access.job(db, user, id), access.curve(db, user, curve_id))
  (job, choice) = (saved.details.job, Choice { curve_id, factors: curve.details.factors })
  seen.check_unchanged(Offer { job, choice })
  if curve.status() is not :checked { fail calls.invalid("Only a checked curve can be chosen.") }
  if job.excess(choice.factors) is not none {
    fail calls.invalid("That curve is over this job's limits.")
  }

  if job.roughness(choice.factors.jerk) is not none {
    fail calls.invalid("That curve isn't smooth enough for this job.")
  }

  db.jobs.put((user.id, id), Private(user.id, SavedJob { ..saved, choice }))
}

export mutation clear_choice(user: User, edit db: State, seen: Seen<MyJob>) {
  claim if succeeds {
    access.own_job(db, user, seen.value.id) == SavedJob { details: seen.value.details }
  }

  claim db.jobs.differs_only_at(old db.jobs, (user.id, seen.value.id))

  id = seen.value.id
  saved = access.job(db, user, id)
  seen.check_unchanged(MyJob(id, saved))
  db.jobs.put((user.id, id), Private(user.id, SavedJob { ..saved, choice: none }))
}
