// What the server saves, and the rules that it follows. Rows are held in memory, and each change is
// synced to a log on disk before the reply is sent.
import server/members
import server/private_rows { Private }
import server/saved_state { Tx }
import server/store
import ./curve { Curve, Happening, HistoryEntry, name_key }
import ./curve_rules
import ./roles { Role }
import ./saved_job { SavedJob }

// A form shows the message that follows each `where`.
pub type UserName = Text
  where not it.is_blank() and it.char_count() <= 100, "Enter a name of up to 100 characters."

pub type State {
  // By user id. Show these to others, and not email addresses.
  pub names: store.Table<Text, UserName> = store.Table(),
  pub curves: store.Table<Text, Curve, store.InMemory, CurveIndexes> = store.Table(),  // by id

  // By the curve's id, and then by an id that sorts in the order of time.
  pub history: store.Table<(Text, Text), HistoryEntry> = store.Table(),

  // By the owner's id, and then by the job's.
  pub jobs: store.Table<(Text, Text), Private<SavedJob>> = store.Table(),

  // The id of whoever each unused invitation is from, by the invitee's id. One from before this was
  // saved has no row.
  pub inviters: store.Table<Text, Text> = store.Table(),
}

pub State is store.Tables

pub data CurveIndexes { name: store.Index<Text> }

pub CurveIndexes is store.Indexes<Text, Curve> {
  fn add_keys(edit self, _id: Text, curve: Curve) {
    // This isn't unique, since earlier releases let in names that now count as the same.
    @name.add(name_key(curve.details.name))
  }
}

pub fn State.curves_named(self, name: Str) -> List<(Text, Curve)> {
  @curves.all_with_key(it => it.name, name_key(name)).to_list()
}

// Returns the new curve's id.
pub fn State.add_curve(edit self, edit tx: Tx, curve: Curve) -> Text {
  id = tx.new_id()
  @curves.insert(id, curve)
  @add_to_history(edit tx, id, :recorded(curve.details.factors))
  id
}

// Saves a curve as its next revision, and says why in its history.
pub fn State.save_curve(edit self, edit tx: Tx, id: Str, curve: Curve, why: Happening) {
  @curves.put(id, Curve { ..curve, revision: curve.revision + 1 })
  @add_to_history(edit tx, id, why)
}

pub fn State.add_to_history(edit self, edit tx: Tx, id: Str, happening: Happening) {
  @history.insert((id, tx.new_id()), HistoryEntry { user_id: tx.user_id, at: tx.now, happening })
}

pub const database = saved_state.Database<State>.new()

// Users sign in with an email address that they've shown is theirs. Their session is in a cookie.
pub const store_options: saved_state.Options = saved_state.Options {
  members: members.Options {
    token_transport: :cookie,
    names: :confirmed_emails,
    // So that an admin who leaves can be removed by another. Any admin can then demote or disable
    // the rest.
    top_role: Role.admin.rank(),
  },
}

pub State is saved_state.Stored {
  keeps_members = true
  keeps_jobs = true
  staff_role = Role.senior.rank()  // The lowest rank for an export that takes `Staff`.

  // This runs after every change, and if a rule is broken, nothing is saved. Each `proved require`
  // also has `stet prove` show that no mutation can break that rule. The functions that it calls
  // are below, under the same headings.
  fn rules(before: State, after: State, edit tx: Tx) {
    // A new table won't compile until it's listed here, which is a reminder to give it rules.
    State { names: _, inviters: _, curves: _, history: _, jobs: _ } = after
    is_senior = tx.role >= Role.senior.rank()

    // ## People
    tx.guard_rule(
      "only a senior can set someone else's name",
      only_seniors_name_others(before, after, tx, is_senior),
    )

    kept_inviters = tx.keeps_rule(
      "nobody sends an invitation in another's name",
      invites_in_own_name(before, after, tx),
    )
    proved require kept_inviters

    tx.guard_rule(
      "an unused invitation is from someone who could still send it",
      inviters_could_still_invite(after, tx),
    )

    // ## Curves
    tx.guard_rule("no curve is given another's name", new_names_are_free(before, after))

    kept_credit = tx.keeps_rule(
      "an entry and its factors bear their makers' names",
      makers_are_credited(before, after, tx),
    )
    proved require kept_credit

    kept_editors = tx.keeps_rule(
      "only its author or a senior changes a curve",
      editor_is_author_or_senior(before, after, tx, is_senior),
    )
    proved require kept_editors

    // ## Checks
    kept_independence =
      tx.keeps_rule("nobody checks her own entry", checker_is_no_maker(before, after))
    proved require kept_independence

    kept_signatures = tx.keeps_rule(
      "only a senior gives a check, in her own name",
      checker_is_this_senior(before, after, tx, is_senior),
    )
    proved require kept_signatures

    kept_fresh_checks = tx.keeps_rule(
      "changing a factor or the jerk removes the check",
      new_factors_are_unchecked(before, after),
    )
    proved require kept_fresh_checks

    kept_checks = tx.keeps_rule(
      "only new factors, retiring or a senior's withdrawal end a check",
      checks_end_for_cause(before, after, is_senior),
    )
    proved require kept_checks

    kept_restoring = tx.keeps_rule(
      "a restored curve needs a new check",
      restored_curves_are_unchecked(before, after),
    )
    proved require kept_restoring

    // ## History
    kept_revisions =
      tx.keeps_rule("each change to a curve makes a later revision", revisions_rise(before, after))
    proved require kept_revisions

    kept_past = tx.keeps_rule(
      "no curve is deleted, and no history is rewritten",
      nothing_is_erased(before, after),
    )
    proved require kept_past

    kept_record = tx.keeps_rule(
      "each change to a curve goes in its history",
      changes_add_history(before, after),
    )
    proved require kept_record

    kept_truth = tx.keeps_rule(
      "a line of history says who did what, and when",
      new_history_is_true(before, after, tx),
    )
    proved require kept_truth

    // ## Jobs
    kept_jobs =
      tx.keeps_rule("only its owner changes a job", changes_only_own_jobs(before, after, tx))
    proved require kept_jobs

    kept_choices = tx.keeps_rule(
      "only a checked curve that suits the job is chosen",
      new_choices_are_sound(before, after, tx),
    )
    proved require kept_choices
  }

  // This is about every row, so a start also tests it on what another release has saved.
  fn invariants(before: State, after: State, edit checks: saved_state.Checks) {
    is_cleared = after.curves.all_changes(before.curves, (_, _, now) => {
      now?.is_retired != true or now?.check is none
    })

    kept_retiring = checks.keeps_rule("a retired curve has no check", is_cleared)
    proved require kept_retiring
  }
}

// ## People

fn only_seniors_name_others(before: State, after: State, tx: Tx, is_senior: Bool) -> Bool {
  is_senior or after.names.all_changes(before.names, (id, _, _) => id == tx.user_id)
}

fn invites_in_own_name(before: State, after: State, tx: Tx) -> Bool {
  after.inviters.all_new_values(before.inviters, id => id, id => id == tx.user_id)
}

// This reads every invitation, since a change doesn't say whose account it has disabled.
fn inviters_could_still_invite(after: State, tx: Tx) -> Bool {
  after.inviters.all()
    .to_list()
    .all(((id, inviter_id)) => could_invite(tx.members.get(inviter_id), tx.members.get(id)))
}

fn could_invite(inviter: members.Member?, invitee: members.Member?) -> Bool {
  least = if invitee?.role == Role.designer.rank() { Role.senior } else { Role.admin }
  inviter is some(it) and not it.disabled and it.role >= least.rank()
}

// ## Curves

fn new_names_are_free(before: State, after: State) -> Bool {
  after.curves.all_new_values(
    before.curves,
    it => it.details.name,
    name => after.curves.count_by(it => it.name, name_key(name)) == 1,
  )
}

fn makers_are_credited(before: State, after: State, tx: Tx) -> Bool {
  after.curves.all_changes(before.curves, (_, was, now) => {
    curve_rules.credits_truly(was, now, tx.user_id)
  })
}

fn editor_is_author_or_senior(before: State, after: State, tx: Tx, is_senior: Bool) -> Bool {
  is_senior or after.curves.all_old_rows(before.curves, was => was.author_id == tx.user_id)
}

// ## Checks

fn checker_is_no_maker(before: State, after: State) -> Bool {
  after.curves.all_changes(before.curves, (_, was, now) => {
    curve_rules.is_checked_by_another(was, now)
  })
}

fn checker_is_this_senior(before: State, after: State, tx: Tx, is_senior: Bool) -> Bool {
  after.curves.all_new_values(
    before.curves,
    it => it.check,
    check => check is none or (is_senior and check?.checker_id == tx.user_id),
  )
}

fn new_factors_are_unchecked(before: State, after: State) -> Bool {
  after.curves.all_changes(before.curves, (_, was, now) => {
    was?.details.factors == now?.details.factors or now?.check is none
  })
}

fn checks_end_for_cause(before: State, after: State, is_senior: Bool) -> Bool {
  after.curves.all_changes(before.curves, (_, was, now) => {
    curve_rules.keeps_check(was, now, is_senior)
  })
}

fn restored_curves_are_unchecked(before: State, after: State) -> Bool {
  after.curves.all_changes(before.curves, (_, was, now) => {
    was?.is_retired != true or now?.check is none
  })
}

// ## History

// A senior's page quotes the revision, so this is what stops a check of an older entry.
fn revisions_rise(before: State, after: State) -> Bool {
  after.curves.all_changes(before.curves, (_, was, now) => curve_rules.is_later_revision(was, now))
}

fn nothing_is_erased(before: State, after: State) -> Bool {
  after.curves.all_changes(before.curves, (_, _, now) => now is not none)
    and after.history.all_old_rows(before.history, _ => false)
}

fn changes_add_history(before: State, after: State) -> Bool {
  after.curves.all_changes(before.curves, (id, _, _) => {
    after.history.count_under(id) > before.history.count_under(id)
  })
}

fn new_history_is_true(before: State, after: State, tx: Tx) -> Bool {
  after.history.all_changes(before.history, ((id, _), _, now) => {
    line = now else return true
    line.user_id == tx.user_id
      and line.at == tx.now
      and curve_rules.tells_truly(line.happening, before.curves.get(id), after.curves.get(id))
  })
}

// ## Jobs

fn changes_only_own_jobs(before: State, after: State, tx: Tx) -> Bool {
  after.jobs.all_old_rows(before.jobs, row => row.owner == tx.user_id)
    and after.jobs.all_new_values(before.jobs, row => row.owner, id => id == tx.user_id)
}

fn new_choices_are_sound(before: State, after: State, tx: Tx) -> Bool {
  after.jobs.all_changes(before.jobs, (_, was, now) => {
    reader = private_rows.read_as(tx.user_id)
    saved = now?.read(reader) else return true
    was?.read(reader)?.choice == saved.choice or after.has_sound_choice(saved)
  })
}

fn State.has_sound_choice(self, saved: SavedJob) -> Bool {
  choice = saved.choice else return true
  @curves.get(choice.curve_id) is some(curve)
    and curve.status() is :checked
    and curve.details.factors == choice.factors
    and saved.details.job.excess(choice.factors) is none
    and saved.details.job.roughness(choice.factors.jerk) is none
}
