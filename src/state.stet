// What the server saves, and the rules that it follows. Rows are held in memory, and each change is
// synced to a log on disk before the reply is sent.
import server/members
import server/private_rows { Private }
import server/saved_state
import server/store
import ./curve { Curve, Happening, HistoryEntry, name_key }
import ./curve_rules
import ./roles { Role }
import ./saved_job { SavedJob }

// A form shows the message that follows each `where`.
pub type UserName = Text
  where not it.is_blank() and it.char_count() <= 100, "Enter a name of up to 100 characters."

pub type State {
  // By user id. Show these to others, and not email addresses.
  pub names: store.Table<Text, UserName> = store.Table(),
  pub curves: store.Table<Text, Curve, store.InMemory, CurveIndexes> = store.Table(),  // by id

  // By the curve's id, and then by an id that sorts in the order of time.
  pub history: store.Table<(Text, Text), HistoryEntry> = store.Table(),

  // By the owner's id, and then by the job's.
  pub jobs: store.Table<(Text, Text), Private<SavedJob>> = store.Table(),

  // The id of whoever each unused invitation is from, by the invitee's id. One from before this was
  // saved has no row.
  pub inviters: store.Table<Text, Text> = store.Table(),
}

pub State is store.Tables

pub data CurveIndexes { name: store.Index<Text> }

pub CurveIndexes is store.Indexes<Text, Curve> {
  fn add_keys(edit self, _id: Text, curve: Curve) {
    // This isn't unique, since earlier releases let in names that now count as the same.
    @name.add(name_key(curve.details.name))
  }
}

pub fn State.curves_named(self, name: Str) -> List<(Text, Curve)> {
  @curves.all_with_key(it => it.name, name_key(name)).to_list()
}

// Returns the new curve's id.
pub fn State.add_curve(edit self, edit tx: saved_state.Tx, curve: Curve) -> Text {
  id = tx.new_id()
  @curves.insert(id, curve)
  @add_to_history(edit tx, id, :recorded(curve.details.factors))
  id
}

// Saves a curve as its next revision, and says why in its history.
pub fn State.save_curve(edit self, edit tx: saved_state.Tx, id: Str, curve: Curve, why: Happening) {
  @curves.put(id, Curve { ..curve, revision: curve.revision + 1 })
  @add_to_history(edit tx, id, why)
}

pub fn State.add_to_history(edit self, edit tx: saved_state.Tx, id: Str, happening: Happening) {
  @history.insert((id, tx.new_id()), HistoryEntry { user_id: tx.user_id, at: tx.now, happening })
}

pub const database = saved_state.Database<State>.new()

// Users sign in with an email address that they've shown is theirs. Their session is in a cookie.
pub const store_options: saved_state.Options = saved_state.Options {
  members: members.Options {
    token_transport: :cookie,
    names: :confirmed_emails,
    // So that an admin who leaves can be removed by another. Any admin can then demote or disable
    // the rest, so say that in your README.
    top_role: Role.admin.rank(),
  },
}

pub State is saved_state.Stored {
  keeps_members = true
  keeps_jobs = true
  staff_role = Role.senior.rank()  // The lowest rank for an export that takes `Staff`.

  // This runs after every change, and if a rule is broken, nothing is saved. Each `proved require`
  // also has `stet prove` show that no mutation can break that rule.
  fn rules(before: State, after: State, edit tx: saved_state.Tx) {
    State { names, curves, history, jobs, inviters } = after
    is_senior = tx.role >= Role.senior.rank()

    only_own_name = names.all_changes(before.names, (member_id, _, _) => member_id == tx.user_id)
    tx.guard_rule("only a senior can set someone else's name", only_own_name or is_senior)

    is_own_invitation = inviters.all_new_values(before.inviters, id => id, id => id == tx.user_id)
    kept_inviters = tx.keeps_rule("nobody sends an invitation in another's name", is_own_invitation)
    proved require kept_inviters

    // This reads every invitation, since a change doesn't say whose account it has disabled.
    is_backed = inviters.all()
      .to_list()
      .all(((id, inviter_id)) => { could_invite(tx.members.get(inviter_id), tx.members.get(id)) })

    tx.guard_rule("an unused invitation is from someone who could still send it", is_backed)

    is_named_freely = curves.all_new_values(
      before.curves,
      it => it.details.name,
      name => curves.count_by(it => it.name, name_key(name)) == 1,
    )
    tx.guard_rule("no curve is given another's name", is_named_freely)

    is_credited = curves.all_changes(before.curves, (_, was, now) => {
      curve_rules.credits_truly(was, now, tx.user_id)
    })

    kept_credit = tx.keeps_rule("an entry and its factors bear their makers' names", is_credited)
    proved require kept_credit

    only_own_curves = curves.all_old_rows(before.curves, was => was.author_id == tx.user_id)
    kept_editors =
      tx.keeps_rule("only its author or a senior changes a curve", only_own_curves or is_senior)
    proved require kept_editors

    is_independent = curves.all_changes(before.curves, (_, was, now) => {
      curve_rules.is_checked_by_another(was, now)
    })

    kept_independence = tx.keeps_rule("nobody checks her own entry", is_independent)
    proved require kept_independence

    is_signed = curves.all_new_values(
      before.curves,
      it => it.check,
      check => {
        check is none or (is_senior and check?.checker_id == tx.user_id)
      },
    )
    kept_signatures = tx.keeps_rule("only a senior gives a check, in her own name", is_signed)
    proved require kept_signatures

    no_stale_check = curves.all_changes(before.curves, (_, was, now) => {
      was?.details.factors == now?.details.factors or now?.check is none
    })

    kept_fresh_checks =
      tx.keeps_rule("changing a factor or the jerk removes the check", no_stale_check)
    proved require kept_fresh_checks

    ends_fairly = curves.all_changes(before.curves, (_, was, now) => {
      curve_rules.keeps_check(was, now, is_senior)
    })

    kept_checks =
      tx.keeps_rule("only new factors, retiring or a senior's withdrawal end a check", ends_fairly)
    proved require kept_checks

    starts_over = curves.all_changes(before.curves, (_, was, now) => {
      was?.is_retired != true or now?.check is none
    })

    kept_restoring = tx.keeps_rule("a restored curve needs a new check", starts_over)
    proved require kept_restoring

    // A senior's page quotes the revision, so this is what stops a check of an older entry.
    is_revised = curves.all_changes(before.curves, (_, was, now) => {
      curve_rules.is_later_revision(was, now)
    })

    kept_revisions = tx.keeps_rule("each change to a curve makes a later revision", is_revised)
    proved require kept_revisions

    is_kept = curves.all_changes(before.curves, (_, _, now) => now is not none)
      and history.all_old_rows(before.history, _ => false)
    kept_past = tx.keeps_rule("no curve is deleted, and no history is rewritten", is_kept)
    proved require kept_past

    is_recorded = curves.all_changes(before.curves, (id, _, _) => {
      history.count_under(id) > before.history.count_under(id)
    })

    kept_record = tx.keeps_rule("each change to a curve goes in its history", is_recorded)
    proved require kept_record

    is_truthful = history.all_changes(before.history, ((id, _), _, now) => {
      line = now else return true
      line.user_id == tx.user_id
        and line.at == tx.now
        and curve_rules.tells_truly(line.happening, before.curves.get(id), curves.get(id))
    })

    kept_truth = tx.keeps_rule("a line of history says who did what, and when", is_truthful)
    proved require kept_truth

    only_own_jobs = jobs.all_old_rows(before.jobs, row => row.owner == tx.user_id)
      and jobs.all_new_values(before.jobs, row => row.owner, id => id == tx.user_id)
    kept_jobs = tx.keeps_rule("only its owner changes a job", only_own_jobs)
    proved require kept_jobs

    is_sound = jobs.all_changes(before.jobs, (_, was, now) => {
      reader = private_rows.read_as(tx.user_id)
      saved = now?.read(reader) else return true
      was?.read(reader)?.choice == saved.choice or after.has_sound_choice(saved)
    })

    kept_choices = tx.keeps_rule("only a checked curve that suits the job is chosen", is_sound)
    proved require kept_choices
  }

  // This is about every row, so a start also tests it on what another release has saved.
  fn invariants(before: State, after: State, edit checks: saved_state.Checks) {
    is_cleared = after.curves.all_changes(before.curves, (_, _, now) => {
      now?.is_retired != true or now?.check is none
    })

    kept_retiring = checks.keeps_rule("a retired curve has no check", is_cleared)
    proved require kept_retiring
  }
}

fn could_invite(inviter: members.Member?, invitee: members.Member?) -> Bool {
  least = if invitee?.role == Role.designer.rank() { Role.senior } else { Role.admin }
  inviter is some(it) and not it.disabled and it.role >= least.rank()
}

fn State.has_sound_choice(self, saved: SavedJob) -> Bool {
  choice = saved.choice else return true
  @curves.get(choice.curve_id) is some(curve)
    and curve.status() is :checked
    and curve.details.factors == choice.factors
    and saved.details.job.excess(choice.factors) is none
    and saved.details.job.roughness(choice.factors.jerk) is none
}
