// These tests break each rule in `State.rules` on purpose. The mutations never do, so nothing else
// would notice if a rule were weakened or removed.
import ../share/choice { Choice }
import ../share/job { Job }
import ../share/factors { Factors }
import ./curve { Check, CurveName, Details }
import ./saved_job { NamedJob }
import ./testing/saved_jobs { timed_pusher }

// Ann and Bo are designers. Ann recorded curve "1", Sam corrected its speed factor, Sid its
// acceleration factor and Tia its jerk, and Sue checked it. Ann has a saved job.
fn sample_state() -> State {
  var sample = State {}
  sample.curves.insert("1", Curve {
    ..curve_by("ann"),
    speed_setter_id: "sam",
    acceleration_setter_id: "sid",
    jerk_setter_id: "tia",
    check: check_by("sue"),
  })

  sample.history.insert(("1", "first"), line_by("ann", :recorded(cubic.factors)))
  sample.jobs.insert(("ann", "1"), job_of("ann"))
  sample
}

const cubic = Details { name: "Cubic", factors: Factors { speed: 1.5, acceleration: 6 } }

fn curve_by(id: Str) -> Curve {
  Curve {
    details: cubic,
    author_id: id,
    speed_setter_id: id,
    acceleration_setter_id: id,
    jerk_setter_id: id,
  }
}

fn job_of(owner: Str) -> Private<SavedJob> {
  Private(owner, SavedJob { details: NamedJob { name: "Pusher", job: timed_pusher } })
}

fn check_by(checker_id: Str) -> Check { Check { checker_id, at: Moment.epoch() } }

fn line_by(user_id: Str, happening: Happening) -> HistoryEntry {
  HistoryEntry { user_id, at: Moment.epoch(), happening }
}

// Returns the name of the rule that an edit of the sample breaks, or "" if it's allowed.
fn broken_rule(user_id: Str, role: Role, make_edit: fn(edit State)) -> Text {
  broken_from(sample_state(), user_id, role, make_edit)
}

fn broken_from(before: State, user_id: Str, role: Role, make_edit: fn(edit State)) -> Text {
  var after = copy before, tx = saved_state.fake_tx(user_id, Moment.epoch(), role.rank())
  make_edit(edit after)
  saved_state.run_rules(before, after, edit tx)
  if tx.broken_rule is some(rule) { "{rule.text()}" } else { "" }
}

// Edits curve "1", and duly gives it a new revision and a true line in its history.
fn revise(edit db: State, user_id: Str, make_edit: fn(edit Curve)) {
  was = db.curves.get("1") else panic("the sample has it")
  var now = Curve { ..was, revision: was.revision + 1 }
  make_edit(edit now)
  db.history.insert(("1", "second"), line_by(user_id, happening_between(was, now)))
  db.curves.put("1", now)
}

fn happening_between(was: Curve, now: Curve) -> Happening {
  if now.is_retired != was.is_retired {
    return if now.is_retired { :retired } else { :restored }
  }

  if now.details != was.details { return :edited(was.details, now.details) }
  if now.check is none { :withdrew_check("No.") } else { :checked(now.details.factors) }
}

fn broken_by_edit(user_id: Str, role: Role, make_edit: fn(edit Curve)) -> Text {
  broken_rule(user_id, role, db => revise(edit db, user_id, make_edit))
}

// The sample, as if curve "1" had been saved otherwise.
fn sample_with(make_edit: fn(edit Curve)) -> State {
  var sample = sample_state()
  _ = sample.curves.update("1", it => make_edit(edit it))
  sample
}

fn broken_by_adding(user_id: Str, added: Curve, name: CurveName = "Another") -> Text {
  broken_rule(user_id, :designer, db => {
    db.curves.insert("2", Curve { ..added, details: Details { ..added.details, name } })
    db.history.insert(("2", "first"), line_by(user_id, :recorded(cubic.factors)))
  })
}

test "only a senior can set someone else's name" {
  expect broken_rule("ann", :designer, db => db.names.put("ann", "Ann")) == ""
  expect broken_rule("bo", :designer, db => db.names.put("ann", "Ann")) != ""
  expect broken_rule("sue", :senior, db => db.names.put("ann", "Ann")) == ""
}

test "nobody sends an invitation in another's name" {
  expect broken_rule("sam", :admin, db => db.inviters.put("flo", "sue"))
    == "nobody sends an invitation in another's name"
}

test "an unused invitation is from someone who could still send it" {
  (role, is_disabled, offered) = (each(Role.all), each(false, true), each(Role.all))
  var tx = saved_state.fake_tx("admin", Moment.epoch(), Role.admin.rank()), db = State {}
  (inviter, invitee) = (add_member(edit tx, "cy", role), add_member(edit tx, "di", offered))
  if is_disabled {
    members.disable(edit tx, inviter, members.allowed_by_app(), database)
  }

  db.inviters.put(invitee, inviter)
  saved_state.run_rules(db, db, edit tx)
  may_send = role is :admin or (role is :senior and offered is :designer)
  expect (tx.broken_rule is none) == (may_send and not is_disabled)
}

fn add_member(edit tx: saved_state.Tx, name: Str, role: Role) -> Text {
  added = members.add_account(edit tx, "{name}@example.com", members.no_password(), database)
  members.set_role(edit tx, added.id, role.rank(), members.allowed_by_app(), database)
  added.id
}

test "no curve is given another's name, though one that has it may keep it" {
  rule = "no curve is given another's name"
  expect broken_by_adding("bo", curve_by("bo"), name: each("Cubic", "CU BIC\u{200b}")) == rule

  var twins = sample_state()
  twins.curves.insert("2", curve_by("bo"))
  for (name, broken) in [("Cubic", ""), ("Cubic B", ""), ("Cu\u{ad}bic", rule)] {
    expect broken_from(twins, "ann", :designer, db => revise(edit db, "ann", it => {
      (it.details.name, it.details.notes) = (name, "Smooth")
    })) == broken
  }
}

test "an entry and its factors bear their makers' names" {
  rule = "an entry and its factors bear their makers' names"
  expect broken_by_adding("bo", curve_by("bo")) == ""
  expect broken_by_adding("bo", Curve { ..curve_by("bo"), author_id: "ann" }) == rule
  expect broken_by_adding("bo", Curve { ..curve_by("bo"), speed_setter_id: "ann" }) == rule
  expect broken_by_adding("bo", Curve { ..curve_by("bo"), acceleration_setter_id: "ann" }) == rule
  expect broken_by_adding("bo", Curve { ..curve_by("bo"), jerk_setter_id: "ann" }) == rule
  expect broken_by_edit("tia", :senior, it => { it.jerk_setter_id = none }) == rule
  expect broken_by_edit("sam", :senior, it => {
    it.details.factors.jerk = :infinite
    it.check = none
  }) == rule

  expect broken_by_edit("sam", :senior, it => { it.author_id = "sam" }) == rule
  expect broken_by_edit("sam", :senior, it => { it.speed_setter_id = "ann" }) == rule
  expect broken_by_edit("sam", :senior, it => {
    it.details.factors.acceleration = 7
    it.check = none
  }) == rule
}

test "only its author or a senior changes a curve" {
  expect broken_by_edit("ann", :designer, it => { it.details.notes = "Smooth" }) == ""
  expect broken_by_edit("sue", :senior, it => { it.details.notes = "Smooth" }) == ""
  expect broken_by_edit("bo", :designer, it => { it.details.notes = "Smooth" })
    == "only its author or a senior changes a curve"
}

test "nobody checks her own entry" {
  maker = each("ann", "sam", "sid", "tia")
  expect broken_by_edit(maker, :admin, it => { it.check = check_by(maker) })
    == "nobody checks her own entry"
}

test "only a senior gives a check, in her own name" {
  rule = "only a senior gives a check, in her own name"
  expect broken_by_edit("bo", :senior, it => { it.check = check_by("bo") }) == ""
  expect broken_by_edit("sam", :senior, it => { it.check = check_by("bo") }) == rule
  expect broken_by_edit("bo", :designer, it => { it.check = check_by("bo") }) != ""
}

type Changed = speed | acceleration | jerk

test "changing a factor or the jerk removes the check" {
  (changed, keeps_check) = (each(Changed.all), each(true, false))
  broken = broken_by_edit("ann", :designer, it => {
    match changed {
      :speed => (it.details.factors.speed, it.speed_setter_id) = (1.6, "ann")
      :acceleration => (it.details.factors.acceleration, it.acceleration_setter_id) = (7, "ann")
      :jerk => (it.details.factors.jerk, it.jerk_setter_id) = (:infinite, "ann")
    }

    if not keeps_check { it.check = none }
  })

  expect broken == if keeps_check { "changing a factor or the jerk removes the check" } else { "" }
}

test "only new factors, retiring or a senior's withdrawal end a check" {
  rule = "only new factors, retiring or a senior's withdrawal end a check"
  expect broken_by_edit("sam", :senior, it => { it.check = none }) == ""
  expect broken_by_edit("ann", :designer, it => { it.check = none }) == rule
  expect broken_by_edit("sam", :senior, it => {
    it.details.notes = "Smooth"
    it.check = none
  }) == rule
}

test "a retired curve has no check" {
  keeps_check = each(true, false)
  broken = broken_by_edit("ann", :designer, it => {
    it.is_retired = true
    if not keeps_check { it.check = none }
  })

  expect broken == if keeps_check { "a retired curve has no check" } else { "" }
}

test "a restored curve needs a new check" {
  retired = sample_with(it => { (it.is_retired, it.check) = (true, none) })
  is_checked = each(true, false)
  broken = broken_from(retired, "sue", :senior, db => revise(edit db, "sue", it => {
    it.is_retired = false
    if is_checked { it.check = check_by("sue") }
  }))

  expect broken == if is_checked { "a restored curve needs a new check" } else { "" }
}

test "each change to a curve makes a later revision" {
  expect broken_by_edit("ann", :designer, it => {
    it.details.notes = "Smooth"
    it.revision = each(0, -1)
  }) == "each change to a curve makes a later revision"
}

test "no curve is deleted, and no history is rewritten" {
  rule = "no curve is deleted, and no history is rewritten"
  expect broken_rule("ann", :admin, db => db.history.remove(("1", "first"))) == rule
  expect broken_rule("ann", :admin, db => {
    db.curves.remove("1")
    db.history.insert(("1", "second"), line_by("ann", :retired))
  }) == rule
}

test "each change to a curve goes in its history" {
  expect broken_rule("ann", :designer, db => {
    _ = db.curves.update("1", it => { it.revision += 1 })
  }) == "each change to a curve goes in its history"
}

const true_lines = "a line of history says who did what, and when"

test "a line of history bears its writer's name and the time, and is about a curve" {
  remark = line_by("bo", :remarked("Why?"))
  expect broken_rule("bo", :designer, db => db.history.put(("1", "second"), remark)) == ""
  (id, line) = each(
    ("1", HistoryEntry { ..remark, user_id: "ann" }),
    ("1", HistoryEntry { ..remark, at: Moment.epoch() + 1s }),
    ("2", remark),
  )

  expect broken_rule("bo", :designer, db => db.history.put((id, "second"), line)) == true_lines
}

test "each change to a curve is told by its own kind of line, and by no other" {
  smooth = Details { ..cubic, notes: "Smooth" }
  (plain, checked) = (curve_by("ann"), Curve { ..curve_by("ann"), check: check_by("sue") })
  retired = Curve { ..plain, is_retired: true }
  changes: List<(Curve, Curve, Happening)> = [
    (plain, Curve { ..plain, details: smooth }, :edited(cubic, smooth)),
    (plain, checked, :checked(cubic.factors)),
    (checked, plain, :withdrew_check("No.")),
    (checked, retired, :retired),
    (retired, plain, :restored),
  ]
  never_true: List<Happening> = [
    :recorded(cubic.factors),
    :edited(smooth, smooth),
    :edited(cubic, cubic),
    :remarked("Why?"),
    :checked(Factors { speed: 2, acceleration: 4 }),
  ]

  for (was, now, truth) in changes {
    for told in changes.map(it => it.2) + never_true {
      broken = broken_from(sample_with(it => { it = was }), "sue", :senior, db => {
        db.curves.put("1", Curve { ..now, revision: 1 })
        db.history.put(("1", "second"), line_by("sue", told))
      })

      expect broken == if told == truth { "" } else { true_lines }
    }
  }
}

test "only its owner changes a job" {
  rule = "only its owner changes a job"
  expect broken_rule("ann", :designer, db => db.jobs.remove(("ann", "1"))) == ""
  expect broken_rule("bo", :admin, db => db.jobs.remove(("ann", "1"))) == rule
  expect broken_rule("bo", :admin, db => db.jobs.put(("ann", "1"), job_of("bo"))) == rule
  expect broken_rule("bo", :admin, db => db.jobs.put(("ann", "2"), job_of("ann"))) == rule
}

test "only a checked curve that suits the job is chosen" {
  (is_checked, fits, is_current) = (each(true, false), each(true, false), each(true, false))
  is_smooth = each(true, false)
  job = Job {
    ..timed_pusher,
    acceleration_limit: if fits { 24 } else { 23.9999 },
    jerk: if is_smooth { :any } else { :finite },
  }

  factors = Factors { speed: if is_current { 1.5 } else { 1.4 }, acceleration: 6 }
  saved = SavedJob {
    details: NamedJob { name: "Pusher", job },
    choice: Choice { curve_id: "1", factors },
  }

  before = sample_with(it => if not is_checked { it.check = none })
  broken = broken_from(before, "ann", :designer, db => {
    db.jobs.put(("ann", "1"), Private("ann", saved))
  })

  is_sound = is_checked and fits and is_smooth and is_current
  expect broken == if is_sound { "" } else { "only a checked curve that suits the job is chosen" }
}
