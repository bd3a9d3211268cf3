# Mistakes for plant.py. Each has a title, a file, text that's in that file just once, what to put in
# its place, and the stet command that has to fail.

# The six that got past the first page tests.

Her oldest job is listed first
  in src/access.stet
  - .reversed().map(((_, id))
  + .map(((_, id))
  by test src/choosing.tests

Her list of jobs calls an undecided job sound
  in site/src/jobs_screen.stet
  - today: Text = "Undecided"
  + today: Text = "Still sound"
  by test src/choosing.tests

A gauge's bar shows what's left of the limit
  in site/src/shortlist.stet
  - style.width="{percent}%"
  + style.width="{100 - percent}%"
  by test src/compare.tests

A curve in between is called lowest on both
  in site/src/shortlist.stet
  - won.size == 2
  + won.size != 1
  by test src/compare.tests

A curve is said to beat a retired one
  in site/src/standing.stet
  - it.status is not :retired and 
  +
  by test src/compare.tests

A dot's tip has the speed twice
  in site/src/counts.stet
  - {Count.acceleration.figure_with_unit(
  + {Count.speed.figure_with_unit(
  by test src/plot.tests

# More in the page, and in the queries' unproved fields.

The shortlist highlights unchecked curves
  in site/src/shortlist.stet
  - it.verdict is :worth_considering)
  + it.verdict is :worth_considering | :awaiting_check)
  by test src/compare.tests

The shortlist says that no curve fits when an unchecked one does
  in site/src/shortlist.stet
  - "No checked curve is within these limits{smooth}."
  + "No curve is within these limits{smooth}."
  by test src/compare.tests

The table's badge highlights unchecked curves
  in site/src/verdicts.stet
  - class.primary={kind is :worth_considering}
  + class.primary={kind is :worth_considering | :awaiting_check}
  by test src/compare.tests

The plot draws unchecked curves as large as highlighted ones
  in site/src/plot.stet
  - r={if verdict is :worth_considering {
  + r={if verdict is :worth_considering | :awaiting_check {
  by test src/plot.tests

The plot's key leaves out the kinds that are shown
  in site/src/plot.stet
  - kind_of(it.verdict) == kind)
  + kind_of(it.verdict) != kind)
  by test src/plot.tests

The plot takes a cam's time for whole ten-thousandths
  in site/src/plot_layout.stet
  - F64(time.bottom)
  + 10_000.0
  by test src/plot.tests

The plot's staircase runs through unchecked curves
  in site/src/plot_layout.stet
  - it.verdict is :worth_considering and
  + it.verdict is :worth_considering | :awaiting_check and
  by test src/plot.tests

The download swaps the headings of the two factors
  in site/src/sheet.stet
  - "Speed factor", "Acceleration factor"
  + "Acceleration factor", "Speed factor"
  by test src/compare.tests

The download calls every curve checked
  in site/src/sheet.stet
  - curve.status.label
  + "Checked"
  by test src/compare.tests

The download leaves out the job's limits
  in site/src/sheet.stet
  - describe_limits(job)
  + describe_limits(Job { ..job, speed_limit: none })
  by test src/compare.tests

The table's heading has the wrong unit
  in site/src/outcome_table.stet
  - "Peak speed, m/s"
  + "Peak speed, mm/s"
  by test src/compare.tests

Results for a half-typed job can be used
  in site/src/results.stet
  - inert={is_stale}
  + inert={false}
  by test src/compare.tests

A saved job's results ignore what's typed
  in site/src/job_screen.stet
  - job={@typed_job else @saved.details.job}
  + job={@saved.details.job}
  by test src/jobs.tests

Choose is offered for an unchecked curve
  in site/src/choosing.stet
  - can_be_chosen(curve.status,
  + can_be_chosen(:checked,
  by test src/choosing.tests

Choose is offered for a curve over a limit
  in share/choice.stet
  - job.excess(factors) is none and 
  +
  by test src/choosing.tests

A curve with new factors can't be chosen again
  in site/src/choosing.stet
  - made.is_current(curve.factors,
  + made.is_current(made.factors,
  by test src/choosing.tests

A doubtful choice is shown in green
  in site/src/choosing.stet
  - class.good={concern is none}
  + class.good={true}
  by test src/choosing.tests

A chosen curve's peaks come from its old factors
  in site/src/choosing.stet
  - outcome_of(curve,
  + outcome_of(Listing { ..curve, factors: choice.factors },
  by test src/choosing.tests

Her list of jobs mislabels new factors
  in share/choice.stet
  - "Factors changed"
  + "Beaten"
  by test src/choosing.tests

The queue's button is offered to a curve's corrector
  in site/src/open_queue.stet
  - refusal is some(reason) {
  + refusal is some(reason) and reason.contains("own entry") {
  by test src/curves.tests

The queue puts hers to check last
  in site/src/open_queue.stet
  - it.refusal is not none
  + it.refusal is none
  by test src/checks.tests

A curve's page names the wrong author
  in src/catalog.stet
  - account.name_of(db, saved.author_id)
  + account.name_of(db, saved.speed_setter_id)
  by test src/curves.tests

A curve's page plots a retired curve
  in site/src/curve_screen.stet
  - if @page.status is not :retired {
  + if @page.status is :checked | :unchecked | :retired {
  by test src/curves.tests

Retire is offered to any reader
  in site/src/curve_screen.stet
  - page.allowed.has(:retire)
  + page.status is not :retired
  by test src/curves.tests

Restore is offered to any reader
  in site/src/curve_screen.stet
  - page.allowed.has(:restore)
  + page.status is :retired
  by test src/curves.tests

The history says restored for retired
  in site/src/history.stet
  - "retired it"
  + "restored it"
  by test src/curves.tests

The history shows a change of notes backward
  in site/src/history.stet
  - before={before.notes} after={after.notes}
  + before={after.notes} after={before.notes}
  by test src/curves.tests

The form doesn't warn of implausible factors
  in site/src/curve_forms.stet
  - is some(factors) { <Plaus
  + is some(factors) and factors.speed > 999 { <Plaus
  by test src/curves.tests

The form says that a new name removes the check
  in site/src/curve_forms.stet
  - @draft.factors.value() != @saved.factors
  + @draft.value() != @saved
  by test src/curves.tests

The catalog's badge is green for a retired curve
  in site/src/checking.stet
  - class.success={status is :checked}
  + class.success={status is not :unchecked}
  by test src/catalog.tests

A senior is offered every role to give
  in site/src/people_screen.stet
  - is_admin and it != person.role
  + (is_admin or it != person.role) and it != person.role
  by test src/people.tests

Enable disables
  in site/src/people_screen.stet
  - not person.is_disabled)
  + true)
  by test src/people.tests

A notice of lost typing goes once any of its words is saved
  in site/src/lost_typing.stet
  - .all(word =>
  + .any(word =>
  by test src/saving.tests --only quoted

A reload drops Compare's acceleration limit
  in site/src/job_numbers.stet
  - Spelling(job.acceleration_limit.text(), job.acceleration_limit.value())
  + Spelling("", job.acceleration_limit.value())
  by test src/keeping.tests --thorough

Compare's job is left on the device for the next person
  in site/src/kept_job.stet
  - [:session, :local]
  + [:session, :device]
  by test src/keeping.tests

A quote goes if the server has any record at all
  in site/src/lost_typing.stet
  - reads_alike(it.texts(), sent.record))
  + reads_alike(it.texts(), it.texts()))
  by test src/saving.tests --only dismiss

A move that would overshoot gets no warning
  in share/factors.stet
  - 4 * (least_speed - one)
  + 2 * least_speed
  by test share/factors.tests

# In the server, where only tests look.

A no-break space makes a taken name a new one
  in src/curves.stet
  - unicode.words(details.name)
  + unicode.trim(details.name).words().list()
  by test src/curves.tests --only spaced --thorough

A visitor can ask which standard curves are missing
  in src/standard_curves.stet
  - is_any_missing(_user: User, db: State) -> Bool {
  + is_any_missing(_user: User?, db: State) -> Bool by anyone {
  by test src/access.tests

Clearing a choice ignores a newer one
  in src/jobs.stet
  - seen.check_unchanged(MyJob(id, saved))
  +
  by test src/choosing.tests

An edit overwrites a colleague's
  in src/curves.stet
  - change.over(saved.details))
  + change.over(saved.details) catch _ { saved.details })
  by test src/model.tests --thorough

A factor may be over 1,000
  in share/factors.stet
  - 1_000, "Enter an acceleration
  + 1_001, "Enter an acceleration
  by test src/curves.tests

A check that wins a race makes the edit do nothing
  in src/curves.stet
  - if details != saved.details {
  + if details != saved.details and saved.check is none {
  by test src/checks.tests --only races --thorough

A curve that has often been changed can't be checked
  in src/access.stet
  - if has_set_factor { :corrector }
  + if has_set_factor or saved.revision > 2 { :corrector }
  by test src/model.tests --thorough

# Jerk, where only tests look.

Choose is offered for a curve that isn't smooth enough
  in share/choice.stet
  -  and job.roughness(factors.jerk) is none
  +
  by test src/smoothness.tests

A peak jerk loses the zeros after its point
  in share/job.stet
  - .zero_pad(4)
  + .zero_pad(1)
  by test share/job.tests

A jerk factor of 32 gets a warning
  in share/factors.stet
  - factor < 32
  + factor <= 32
  by test src/curves.tests --only below

A twin with a higher jerk is called in between
  in site/src/shortlist.stet
  - { "" } else { "In between" }
  + { "In between" } else { "In between" }
  by test src/smoothness.tests

The shortlist suggests a new jerk limit for an infinite jerk
  in site/src/shortlist.stet
  - :not_smooth(:over_limit)
  + :not_smooth(_)
  by test src/smoothness.tests

The plot has a shade where jerk counts
  in site/src/plot_layout.stet
  -  and not job.counts_jerk()
  +
  by test src/plot.tests

A check is said to set aside a smoother curve where jerk counts
  in site/src/standing.stet
  - newly_beaten(factors, curves, counts_jerk)
  + newly_beaten(factors, curves, false)
  by test src/smoothness.tests

A reload spoils a hidden jerk limit
  in site/src/job_numbers.stet
  - not job.jerk.limit.is_on()
  + job.jerk.limit.is_on()
  by test src/keeping.tests --only hidden --thorough

A lost jerk is taken to have been saved
  in site/src/work.stet
  -  + [details.factors.jerk.label()]
  +
  by test src/saving.tests --only differs

# Duplicating, where only tests look.

Duplicate works while just the name is unsaved
  in site/src/job_screen.stet
  - is_unsaved={@is_changed}
  + is_unsaved={@typed_job != @saved.details.job}
  by test src/duplicating.tests

Duplicate leaves typing that was changed back to be quoted
  in site/src/job_screen.stet
  - on.open={reset_form()}
  + on.open={if @is_changed { reset_form() }}
  by test src/duplicating.tests

A duplicate's dialog warns of a jerk that doesn't count
  in site/src/duplicating.stet
  - not made.is_current(curve.factors, @job)
  + made.factors != curve.factors
  by test src/duplicating.tests

A lost duplicate is taken for saved if it keeps its job's name
  in site/src/work.stet
  - newest.id != job_id
  + newest.id != ""
  by test src/saving.tests --only duplicate

# Invitations, the open queue, searches and names.

Invitations: an admin's outlast her demotion to senior
  in src/people.stet
  - role.rank() < was.role
  + role is :designer
  by test src/invitations.tests

Invitations: a promotion ends them
  in src/people.stet
  - role.rank() < was.role
  + role.rank() != was.role
  by test src/invitations.tests --only whatever --thorough

Invitations: everyone's end with hers
  in src/people.stet
  - from == inviter_id
  + from == inviter_id or from != id
  by test src/invitations.tests

Invitations: giving one the role that it has takes it over
  in src/people.stet
  - was.invited and role.rank() != was.role
  + was.invited
  by test src/invitations.tests --only whatever --thorough

Queue: a colleague's check removes a card
  in src/access.stet
  - saved.check?.checker_id == user.id
  + saved.check?.checker_id != none or user.id == ""
  by test src/queue.tests --only late

Queue: a card grows with its notes
  in site/src/held_heights.stet
  - ("height", "{heights[i]}px")
  + ("min-height", "{heights[i]}px")
  by test src/queue.tests --only arrives

Search: Chosen finds nothing
  in site/src/outcome_table.stet
  - also_shows: ["choice"]
  + also_shows: []
  by test src/searching.tests --only verdicts

Names: a variation selector makes a new one
  in src/curve.stet
  - unicode.is_default_ignorable(character)
  + character == '\u{34f}'
  by test src/curves.tests --only Unicode

Names: an old twin can't be edited
  in src/curves.stet
  - details.name != saved.details.name
  + details != saved.details
  by test src/upgrade.tests --only renamed

# In the proved code, to show that the claims aren't empty.

Proved: a meter has too few microns
  in share/job.stet
  - = 1_000_000
  + = 100_000
  by prove share/job.stet

Proved: a cam turns 5° a second at 1 rpm
  in share/job.stet
  - bottom: 6 * turn
  + bottom: 5 * turn
  by prove share/job.stet

Proved: a time can be so short that a peak overflows
  in share/job.stet
  - Degrees where 1 <= it
  + Degrees where 0.01 <= it
  by prove share/job.stet

Proved: the wrong limit is named
  in share/job.stet
  - (true, true) => :both
  + (true, true) => :speed
  by prove share/job.stet

Proved: the wrong concern is raised
  in share/choice.stet
  - return :changed
  + return :beaten
  by prove share/choice.stet

Proved: a check would set aside what's already beaten
  in share/comparison.stet
  - and beaten_by(it.factors, catalog, counts_jerk) is none
  +
  by prove share/comparison.stet

Proved: the catalog leaves out retired curves
  in src/access.stet
  - db.curves.all().to_list() }
  + db.curves.all().to_list().filter(it => not it.1.is_retired) }
  by prove src/catalog.stet

Proved: a retired curve can be edited
  in src/access.stet
  - _               | _     | _                     | :retired   =>
  + _               | false | _                     | :retired   =>
  by prove src/access.stet

Proved: a check ignores a newer revision
  in src/catalog.stet
  - Entry { id, revision: saved.revision,
  + Entry { id, revision: 0,
  by prove src/catalog.stet

Proved: retiring keeps the check
  in src/curves.stet
  - is_retired: true, check: none
  + is_retired: true
  by prove

Proved: saving a curve keeps its revision
  in src/state.stet
  - curve.revision + 1
  + curve.revision
  by prove

Proved: the history has the wrong factors for a new curve
  in src/state.stet
  - :recorded(curve.details.factors))
  + :restored)
  by prove

Proved: a refusal gives away a colleague's job
  in src/access.stet
  - "You have no such job. It may have been deleted."
  + if db.jobs.has(("ann", id)) { "That job is Ann's." } else { "No such job." }
  by prove

Proved: deleting a job deletes nothing
  in src/jobs.stet
  - db.jobs.remove((user.id, id))
  + db.jobs.remove((id, user.id))
  by prove

Proved: a peak jerk that's at its limit is over it
  in share/job.stet
  - .units > limit.units
  + .units >= limit.units
  by prove share/job.stet

Proved: a curve with a higher jerk beats a smoother one
  in share/comparison.stet
  - low <= high
  + low >= high
  by prove share/comparison.stet

Proved: a new jerk is a new factor under Any
  in share/choice.stet
  - or not job.counts_jerk()
  + or job.counts_jerk()
  by prove share/choice.stet

Proved: whoever last changed a jerk may check it
  in src/curve.stet
  - curve.jerk_setter_id = editor_id
  + curve.jerk_setter_id = @author_id
  by prove

Proved: a duplicate loses a curve that's sound
  in share/choice.stet
  - if can_be_chosen(status, factors, job)
  + if can_be_chosen(status, factors, job) and job.counts_jerk()
  by prove share/choice.stet

Proved: a duplicate replaces its job
  in src/jobs.stet
  - db.jobs.insert((user.id, new_id),
  + db.jobs.remove((user.id, id)); db.jobs.insert((user.id, new_id),
  by prove

Proved: trying to duplicate gives away a colleague's job
  in src/jobs.stet
  - original = access.job(db, user, id)
  + original = access.job(db, user, id) catch e { if db.jobs.has(("ann", id)) { fail calls.forbidden("No.") }; fail e }
  by prove
