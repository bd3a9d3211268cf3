// Proves that nobody learns anything of a colleague's saved jobs. Each function makes a call before
// and after such a job changes, and finds no difference, even in a refusal. They never run.
import calls { Edit, Seen }
import server/backend { Tx, User }
import server/private_rows { Private }
import ./account
import ./catalog
import ./jobs { Duplicate, MyJob, Offer }
import ./saved_job { JobName, NamedJob, SavedJob }
import ./standard_curves
import ./state { State }

type Outcome<T, E> = replied(T) | refused(E)

fn outcome<T, E>(call: fn() -> T fails E) -> Outcome<T, E> {
  :replied(call() catch refusal { return :refused(refusal) })
}

// A job is saved or changed, or if there's no `row`, deleted.
pub data JobChange { owner_id: Text, id: Text, row: Private<SavedJob>? }

fn JobChange.applied_to(self, db: State) -> State {
  var changed = copy db
  key = (@owner_id, @id)
  if @row is some(row) { changed.jobs.put(key, row) } else { changed.jobs.remove(key) }
  changed
}

fn agree<T, E>(db: State, hidden: JobChange, call: fn(State) -> T fails E) -> ProofOnly<Bool> {
  changed = hidden.applied_to(db)
  (before, after) = (outcome(() => call(db)), outcome(() => call(changed)))
  proof_only(identical(before, after))
}

pub fn opening_tells_nothing(db: State, user: User, id: Text, hidden: JobChange) -> ProofOnly<Bool>
    fails nothing {
  claim result

  if hidden.owner_id == user.id { return proof_only(true) }
  agree(db, hidden, it => jobs.one(user, it, id))
}

pub fn listing_tells_nothing(db: State, user: User, hidden: JobChange) -> ProofOnly<Bool>
    fails nothing {
  claim result

  if hidden.owner_id == user.id { return proof_only(true) }

  // Her own keys are the same ones, and both lists are sorted, so their order tells nothing either.
  changed = hidden.applied_to(db)
  (keys, later_keys) = (db.jobs.keys_in(:under(user.id)), changed.jobs.keys_in(:under(user.id)))
  proof same_members_sorted(keys, later_keys, (a, b) => a < b)
  agree(db, hidden, it => jobs.list(user, it))
}

// Each mutation that changes a saved job.
pub type Write =
  | update(id: Text, change: Edit<NamedJob>)
  | delete(Seen<MyJob>)
  | choose(id: Text, seen: Seen<Offer>)
  | clear_choice(Seen<MyJob>)

fn reply_to(edit db: State, user: User, write: Write) -> NamedJob? {
  match write {
    :update(id, change) => return jobs.update(user, edit db, id, change)
    :delete(seen) => jobs.delete(user, edit db, seen)
    :choose(id, seen) => jobs.choose(user, edit db, id, seen)
    :clear_choice(seen) => jobs.clear_choice(user, edit db, seen)
  }

  none
}

pub fn writing_tells_nothing(
  db: State,
  user: User,
  write: Write,
  hidden: JobChange,
) -> ProofOnly<Bool> fails nothing {
  claim result

  if hidden.owner_id == user.id { return proof_only(true) }
  var unchanged = copy db, changed = hidden.applied_to(db)

  // allow(lost-edit): Only the reply matters.
  before = outcome(() => reply_to(edit unchanged, user, write))

  // allow(lost-edit): Only the reply matters.
  after = outcome(() => reply_to(edit changed, user, write))
  proof_only(identical(before, after))
}

pub fn duplicating_tells_nothing(
  db: State,
  user: User,
  tx: Tx,
  id: Text,
  seen: Seen<Duplicate>,
  name: JobName,
  hidden: JobChange,
) -> ProofOnly<Bool> fails nothing {
  claim result

  if hidden.owner_id == user.id { return proof_only(true) }
  agree(db, hidden, it => {
    var tried_db = copy it, tried_tx = copy tx

    // allow(lost-edit): Only the reply matters.
    jobs.duplicate(user, edit tried_db, edit tried_tx, id, seen, name)
  })
}

// Add each new query that reads the store to these.
pub fn catalog_tells_nothing(db: State, user: User, id: Text, hidden: JobChange) -> ProofOnly<Bool>
    fails nothing {
  claim result

  agree(
    db,
    hidden,
    it => (
      catalog.list(user, it),
      catalog.waiting(user, it),
      catalog.count_to_check(user, it),
      account.my_name(user, it),
      standard_curves.is_any_missing(user, it),
      outcome(() => catalog.page(user, it, id)),
    ),
  )
}
