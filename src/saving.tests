// What a designer is told about whether her work was saved.
import test_tabs { BrowserTab, css }
import server/scenarios { TestClient, wait }
import ../share/job { CamTurn, Degrees, Job, Millimeters, Peak, Rpm, Seconds }
import ./catalog
import ./curve { Details }
import ./curves
import ./jobs
import ./main { play }
import ./saved_job { NamedJob }
import ./standard_curves
import ./testing/accounts { joined, senior }
import ./testing/catalogs {
  add_curve, check_curve, curve_id_of, details_of, page_of, rewrite, standard_catalog,
}
import ./testing/saved_jobs { add_job, jobs_of, open_job, timed_pusher }
import ./testing/screens { warnings }

with scenarios

// Returns the author of Harmonic, which is checked and is the catalog's only curve.
fn designer() -> TestClient {
  ann = joined("ann")
  check_curve(senior("sue"), add_curve(ann, "Harmonic", 1.5708, 4.9348))
  ann
}

fn dismiss(tab: BrowserTab, beginning: Str) {
  at = tab.texts(css("#notices > *")).find_where(it => it.starts_with(beginning))
    else panic("that notice is showing")
  tab.click(css("#notices > :nth-child({at + 1}) button"))
  wait(1s)
}

fn peaks(tab: BrowserTab) -> List<Text> { tab.texts(css(".gauge .number")) }

const unlimited_pusher = Job { ..timed_pusher, acceleration_limit: none }

fn has_just_pusher(owner: TestClient) -> Bool {
  jobs_of(owner).map(it => it.details) == [NamedJob { name: "Pusher", job: unlimited_pusher }]
}

// Leaves the dialog open, with only Save left to press.
fn begin_saving_pusher(tab: BrowserTab) {
  tab.type("Distance mm", "40")
  tab.type("Time s", "0.1")
  tab.click("Save as a job")
  tab.type("Name", "Pusher")
}

test "a saved job opens with no warning, and none turns up on other screens" with test_tabs {
  play(() => {
    tab = designer().open_tab("/")
    begin_saving_pusher(tab)
    tab.click("Save")
    expect tab.title() == "Pusher" and peaks(tab) == ["0.6284 m/s", "19.7392 m/s²"]
    expect ["Distance mm", "Time s"].map(it => tab.value(it)) == ["40", "0.1"]
    expect warnings(tab) == []

    tab.click("My jobs")
    expect warnings(tab) == []
    if each(true, false) {
      tab.click("Compare")
    } else {
      tab.back()
      tab.back()
    }

    expect tab.title() == "Compare curves" and warnings(tab) == []
  })
}

test "a job that's timed by its cam is saved on a phone with no warning" with test_tabs {
  play(() => {
    tab = designer().open_tab("/")
    tab.resize(390, 800)
    tab.type("Distance mm", "40")
    tab.type("Timing", "By cam angle")
    tab.type("Cam angle °", "120")
    tab.type("Cam speed rpm", "300")
    tab.type("Speed limit m/s", "1.25")
    tab.type("Acceleration limit m/s²", "60")
    tab.click("Save as a job")
    tab.type("Name", "Pusher")
    tab.click("Save")
    expect tab.title() == "Pusher" and peaks(tab) == ["0.9425 m/s", "44.4132 m/s²"]
    expect warnings(tab) == []

    tab.reload()
    expect ["Distance mm", "Cam angle °", "Cam speed rpm"].map(it => tab.value(it))
      == ["40", "120", "300"]
    expect ["Speed limit m/s", "Acceleration limit m/s²"].map(it => tab.value(it)) == ["1.25", "60"]
    expect warnings(tab) == [] and not tab.is_visible("Save changes")
  })
}

test "a save with the network down says so, loses nothing, and works later" with test_tabs {
  play(() => {
    ann = designer()
    tab = ann.open_tab("/")
    begin_saving_pusher(tab)
    tab.set_network(:offline)
    tab.click("Save")
    wait(40s)

    // Behind the dialog, the message would be out of sight.
    expect tab.texts(css("dialog .form-error"))
      == ["The server can't be reached. Please try again."]
    expect ["Name", "Distance mm", "Time s"].map(it => tab.value(it)) == ["Pusher", "40", "0.1"]
    expect jobs_of(ann) == []

    tab.set_network(:ok)
    tab.click("Save")
    expect tab.title() == "Pusher" and has_just_pusher(ann)
    expect warnings(tab) == []
  })
}

test "a save whose first reply is lost makes one job, with no warning" with test_tabs {
  play(() => {
    ann = designer()
    tab = ann.open_tab("/")
    begin_saving_pusher(tab)
    tab.set_network(:lost_reply(1))
    tab.click("Save")
    wait(10s)
    expect tab.title() == "Pusher" and has_just_pusher(ann)
    expect warnings(tab) == []
  })
}

test "canceling a save keeps the numbers and the comparison, with no warning" with test_tabs {
  play(() => {
    ann = designer()
    tab = ann.open_tab("/")
    begin_saving_pusher(tab)
    tab.click("Cancel")
    expect ["Distance mm", "Time s"].map(it => tab.value(it)) == ["40", "0.1"]
    expect peaks(tab) == ["0.6284 m/s", "19.7392 m/s²"] and jobs_of(ann) == []
    expect warnings(tab) == []
  })
}

test "numbers outlast a change of timing, a reload and a look away, with no warning"
    with test_tabs {
  play(() => {
    tab = joined("ann").open_tab("/")
    tab.type("Time s", "0.10")
    tab.type("Timing", "By cam angle")
    tab.type("Cam angle °", "060")
    tab.reload()
    tab.click("My jobs")
    tab.back()
    expect tab.value("Cam angle °") == "060"
    tab.type("Timing", "By time")
    expect tab.value("Time s") == "0.10" and warnings(tab) == []
  })
}

test "a reload after a look at another screen keeps the job's limits" with test_tabs {
  play(() => {
    tab = designer().open_tab("/")
    tab.type("Distance mm", "40")
    tab.type("Speed limit m/s", "0.5")
    tab.click("My jobs")
    tab.click("Compare")
    tab.type("Time s", "0.1")
    tab.reload()
    expect ["Distance mm", "Time s", "Speed limit m/s"].map(it => tab.value(it))
      == ["40", "0.1", "0.5"]

    // Harmonic peaks at 0.6284 m/s.
    expect peaks(tab) == [] and warnings(tab) == []
  })
}

test "typing that was really lost stays quoted until all of it has been saved" with test_tabs {
  play(() => {
    ann = joined("ann")
    tab = open_job(ann, unlimited_pusher)
    tab.type("Distance mm", "45")
    tab.type("Time s", "3")
    tab.click("My jobs")
    tab.click("Pusher")
    tab.type("Distance mm", "45")
    tab.type("Time s", "30")
    tab.click("Save changes")
    expect tab.screen().contains("You had typed: “45 3”")
    tab.type("Time s", "3")
    tab.click("Save changes")
    expect warnings(tab) == []
  })
}

// What can come between filling in a form and the save that works.
type Mishap =
  | nothing
  | away_by_link
  | away_and_back
  | reload
  | lost_request
  | lost_reply
  | outage
  | outage_and_reload
  | reload_in_save

// Each piece of work that a designer can type in and save.
table Work      | button: Str {
  new_job       | "Save"
  changed_job   | "Save changes"
  duplicate     | "Save"
  new_curve     | "Record"
  changed_curve | "Save"
  remark        | "Post"
}

table links_to(work: Work) -> List<Text> {
  :new_job       => ["Compare"]
  :changed_job   => ["My jobs", "Lifter"]
  :duplicate     => ["My jobs", "Lifter"]
  :new_curve     => ["Catalog", "Record a curve"]
  :changed_curve => ["Catalog", "Harmonic", "Edit"]
  :remark        => ["Catalog", "Harmonic"]
}

fn go_to(tab: BrowserTab, work: Work) {
  for link in links_to(work) { tab.click(link) }
}

table entries(work: Work) -> List<(Text, Text)> {
  :new_job       => [("Distance mm", "40"), ("Time s", "0.1"), ("Name", "Pusher")]
  :changed_job   => [("Distance mm", "40"), ("Time s", "0.10")]
  :duplicate     => [("Name", "Pusher")]
  :new_curve     => [("Name", "Thirds"), ("Speed factor", "1.5"), ("Acceleration factor", "4.5")]
  :changed_curve => [("Speed factor", "1.5"), ("Notes", "From the 1956 tables.\nCheck it!")]
  :remark        => [("Remark", "Is this right?")]
}

fn times_saved(work: Work, ann: TestClient) -> Int {
  match work {
    :new_job | :changed_job => jobs_of(ann).count(it => it.details.job == unlimited_pusher)
    :duplicate => jobs_of(ann).count(it => it.details.name == "Pusher")
    :new_curve | :changed_curve =>
      ann.send(Server.catalog.list()).count(it => it.factors.speed == 1.5)
    :remark => page_of(ann, curve_id_of(ann, "Harmonic")).history.size - 1
  }
}

// Types whatever the form doesn't have already.
fn fill_in(tab: BrowserTab, work: Work) {
  for (label, text) in entries(work) {
    if not tab.is_visible(label) {
      tab.click(if work is :duplicate { "Duplicate" } else { "Save as a job" })
    }

    if tab.value(label) != text { tab.type(label, text) }
  }
}

// Saves something else that has every word of this work, where its screen can see that.
fn save_decoy(ann: TestClient, work: Work) {
  (id, words) = (curve_id_of(ann, "Harmonic"), entries(work).reversed().map(it => it.1).join(" "))
  match work {
    :new_job => _ = ann.send(Server.jobs.add(Job { distance: 0.1, timing: :time(40) }, "Pusher"))
    :duplicate => _ = add_job(ann, unlimited_pusher)
    :changed_job => {}  // Lifter has the same two numbers, the other way round.
    :new_curve | :changed_curve =>
      rewrite(ann, id, Details { ..details_of("Harmonic", 2, 5), notes: words })
    :remark => ann.send(Server.curves.remark(id, "{words} I doubt it."))
  }
}

// Returns a designer, and her tab with the form filled in.
fn begin(work: Work, has_decoy: Bool = false) -> (TestClient, BrowserTab) {
  ann = joined("ann")
  _ = add_curve(ann, "Harmonic", 1.5708, 4.9348)
  lifter = if has_decoy {
    Job { distance: 0.1, timing: :time(40) }
  } else {
    Job { distance: 7, timing: :time(2) }
  }

  _ = add_job(ann, lifter, "Lifter")
  if has_decoy { save_decoy(ann, work) }
  tab = ann.open_tab("/account")
  go_to(tab, work)
  fill_in(tab, work)
  (ann, tab)
}

test "in every form, a failed save says so and loses nothing, and a good one leaves no warning"
    with test_tabs {
  set_time_limit(2m)
  (work, mishap) = (each(Work.all), each(Mishap.all))
  play(() => {
    (ann, tab) = begin(work)
    match mishap {
      :nothing => {}
      :away_by_link | :away_and_back => {
        if work is :new_job | :duplicate { tab.click("Cancel") }  // A dialog covers the links.
        tab.click("Your account")
        _ = add_curve(ann, "Parabolic", 2, 4)  // The screen may have changed when she returns.
        if mishap is :away_by_link { go_to(tab, work) } else { tab.back() }
      }
      :reload => tab.reload()
      :lost_request => tab.set_network(:lost_request(1))
      :lost_reply => tab.set_network(:lost_reply(1))
      :reload_in_save => {
        tab.set_network(:lost_request(1))
        tab.click(work.button)
        tab.reload()
        wait(30s)
        dismiss(tab, "Your last change wasn't saved")
      }
      :outage | :outage_and_reload => {
        tab.set_network(:offline)
        tab.click(work.button)
        wait(40s)
        expect warnings(tab).has("The server can't be reached. Please try again.")
        for (label, text) in entries(work) { expect tab.value(label) == text }
        tab.set_network(:ok)
        if mishap is :outage_and_reload { tab.reload() }
      }
    }

    expect times_saved(work, ann) == 0
    fill_in(tab, work)
    tab.click(work.button)
    wait(10s)
    expect times_saved(work, ann) == 1
    expect warnings(tab) == []

    tab.click("Your account")
    go_to(tab, work)
    expect warnings(tab) == []
  })
}

test "after a reload in the middle of any save, she's warned only if it wasn't saved"
    with test_tabs {
  set_time_limit(2m)
  (work, is_saved) = (each(Work.all), each(true, false))
  play(() => {
    (ann, tab) = begin(work)
    tab.set_network(if is_saved { :lost_reply(1) } else { :lost_request(1) })
    tab.click(work.button)
    tab.reload()
    tab.click("Your account")
    wait(30s)
    if is_saved {
      expect times_saved(work, ann) == 1 and warnings(tab) == []
    } else if work is :new_job {
      // Compare keeps its numbers, so only the name has to be quoted.
      expect times_saved(work, ann) == 0 and warnings(tab).join(" ").contains("“Pusher”")
      tab.click("Compare")
      expect ["Distance mm", "Time s"].map(it => tab.value(it)) == ["40", "0.1"]
    } else {
      typed = entries(work).map(it => it.1.replace("\n", " ")).join(" ")
      expect times_saved(work, ann) == 0 and warnings(tab).join(" ").contains("“{typed}”")
    }
  })
}

test "a lost save stays quoted even if its number is in another of the job's fields"
    with test_tabs {
  play(() => {
    ann = joined("ann")
    tab = open_job(ann, unlimited_pusher)
    tab.type("Time s", "40")
    tab.set_network(:lost_request(1))
    tab.click("Save changes")
    tab.reload()
    wait(30s)
    expect tab.screen().contains("wasn't saved") and tab.screen().contains("You had typed: “40”")
  })
}

test "a lost duplicate stays quoted even if it was to have its job's own name" with test_tabs {
  play(() => {
    (_, tab) = begin(:duplicate)
    tab.type("Name", "Lifter")
    tab.set_network(:lost_request(1))
    tab.click("Save")
    tab.reload()
    wait(30s)
    dismiss(tab, "Your last change")
    expect tab.screen().contains("You had typed: “Lifter”")
  })
}

test "a lost jerk factor is quoted until it's saved" with test_tabs {
  play(() => {
    (ann, tab) = begin(:changed_curve)
    for is_lost in [true, false] {
      fill_in(tab, :changed_curve)
      tab.type("Jerk", "A jerk factor")
      tab.type("Jerk factor", "69.47")
      if is_lost { tab.set_network(:lost_request(1)) }
      tab.click("Save")
      if is_lost {
        tab.reload()
        wait(30s)
        dismiss(tab, "Your last change")
        expect warnings(tab).join(" ").contains("69.47")
      }
    }

    expect warnings(tab) == []
    expect ann.send(Server.catalog.list()).map(it => it.factors.jerk) == [:factor(69.47)]
  })
}

test "a lost save of a curve stays quoted even if just its jerk differs from the server's"
    with test_tabs {
  play(() => {
    ann = joined("ann")
    _ = add_curve(ann, "Thirds", 1.5, 4.5)
    tab = ann.open_tab("/curves/new")
    fill_in(tab, :new_curve)
    tab.type("Jerk", "Infinite")
    tab.set_network(:lost_request(1))
    tab.click("Record")
    tab.reload()
    wait(30s)
    dismiss(tab, "Your last change")
    expect has_quote(tab)
  })
}

test "dismissing the news that a save failed leaves the quote of what she typed" with test_tabs {
  play(() => {
    ann = joined("ann")
    ann.send(Server.standard_curves.record())
    tab = ann.open_tab("/curves/new")
    tab.type("Name", "Modified harmonic")
    tab.type("Speed factor", "2")
    tab.type("Acceleration factor", "5.528")
    tab.set_network(:lost_request(1))
    tab.click("Record")
    tab.reload()
    wait(30s)
    dismiss(tab, "Your last change")
    expect warnings(tab).join(" ").contains("You had typed: “Modified harmonic 2 5.528”")
  })
}

test "in every form, the quote of a save that failed stays until it's dismissed itself"
    with test_tabs {
  set_time_limit(2m)

  // The page learns that the save failed ten seconds after the reload.
  (work, delay) = (each(Work.all), each(2s, 30s))
  play(() => {
    (_, tab) = begin(work, has_decoy: true)
    tab.set_network(:lost_request(1))
    tab.click(work.button)
    tab.reload()
    wait(delay)
    dismiss(tab, "Your last change")
    wait(30s)
    last_typed = entries(work).last()?.1 else panic("each form has an entry")
    expect warnings(tab).join(" ").contains("{last_typed.replace("\n", " ")}”")
  })
}

fn has_quote(tab: BrowserTab) -> Bool { warnings(tab).join(" ").contains("You had typed") }

test "a lost remark that's then posted is no longer said to be unsaved" with test_tabs {
  play(() => {
    (_, tab) = begin(:remark)
    tab.set_network(:lost_request(1))
    tab.click("Post")
    tab.reload()
    wait(30s)
    expect has_quote(tab)
    fill_in(tab, :remark)
    tab.click("Post")
    expect not has_quote(tab)
  })
}

test "a senior's reason or invitation is no longer quoted once it's saved" with test_tabs {
  (is_invitation, is_cut_off) = each((true, false), (false, false), (false, true))
  play(() => {
    (id, sam) = (curve_id_of(designer(), "Harmonic"), senior("sam"))
    tab = sam.open_tab(if is_invitation { "/people" } else { "/curves/{id}" })
    button = if is_invitation { "Invite" } else { "Withdraw" }
    fill_in_as_senior(tab, is_invitation)
    if is_cut_off {
      tab.set_network(:lost_reply(1))
      tab.click(button)
    }

    tab.reload()
    expect has_quote(tab)
    if not is_cut_off {
      fill_in_as_senior(tab, is_invitation)
      tab.click(button)
    }

    wait(30s)
    expect warnings(tab) == []
  })
}

test "a lost withdrawal leaves the check, and is quoted until she withdraws it again"
    with test_tabs {
  play(() => {
    sue = standard_catalog().1
    id = curve_id_of(sue, "Cycloidal")
    tab = sue.open_tab("/curves/{id}")
    tab.click("Withdraw check")
    tab.type("Reason", "Wrong row.")
    tab.set_network(:lost_request(1))
    tab.click("Withdraw")
    tab.reload()
    wait(30s)
    expect page_of(sue, id).status is :checked
    expect warnings(tab).join(" ").contains("You had typed: “Wrong row.”")

    tab.click("Withdraw check")
    tab.type("Reason", "Wrong row.")
    tab.click("Withdraw")
    expect tab.is_visible("Awaiting check") and not has_quote(tab)
    expect tab.texts(css(".history p")).count(it => it == "sue withdrew the check") == 1
  })
}

fn fill_in_as_senior(tab: BrowserTab, is_invitation: Bool) {
  if is_invitation {
    tab.type("Their name", "Bo")
    tab.type("Their email", "bo@example.com")
  } else {
    tab.click("Withdraw check")
    tab.type("Reason", "It's from the wrong row.")
  }
}

// One number as people might spell it. Every field of a job accepts these.
table Spelling | typed: Str {
  whole        | "40"
  fraction     | "1.5"
  padded       | "2.50"
  spaced       | " 120 "
  leading_zero | "060"
}

type Step =
  | distance(Spelling)
  | time(Spelling)
  | cam(angle: Spelling, speed: Spelling)
  | limits(speed: Spelling, acceleration: Spelling)
  | jerk_limit(Spelling)
  | finite_jerk
  | away_by_link
  | away_and_back
  | reload
  | cancel
  | save

type Steps = List<Step> where it.size <= 8

// Types a number, and returns its value.
fn enter<D: Decimal>(tab: BrowserTab, label: Str, number: Spelling) -> D {
  tab.type(label, number.typed)
  D.read(number.typed.trim()) else panic("each spelling is of a number")
}

test "whatever a designer does on Compare, just what she saves is saved, and she's never warned" (
  steps: Steps,
) with test_tabs {
  set_time_limit(2m)
  play(() => {
    ann = joined("ann")
    tab = ann.open_tab("/")
    var job = Job { distance: 50, timing: :time(0.2) }, saved = List<NamedJob>()
    for step in steps + [Step.save] {
      match step {
        :distance(distance) => job.distance = enter<Millimeters>(tab, "Distance mm", distance)
        :time(time) => {
          tab.type("Timing", "By time")
          job.timing = :time(enter<Seconds>(tab, "Time s", time))
        }
        :cam(angle, speed) => {
          tab.type("Timing", "By cam angle")
          job.timing = :cam(CamTurn {
            angle: enter<Degrees>(tab, "Cam angle °", angle),
            speed: enter<Rpm>(tab, "Cam speed rpm", speed),
          })
        }
        :limits(speed, acceleration) => {
          job.speed_limit = enter<Peak>(tab, "Speed limit m/s", speed)
          job.acceleration_limit = enter<Peak>(tab, "Acceleration limit m/s²", acceleration)
        }
        :jerk_limit(limit) => {
          tab.type("Jerk", "A limit")
          job.jerk = :limit(enter<Peak>(tab, "Jerk limit m/s³", limit))
        }
        :finite_jerk => {
          tab.type("Jerk", "Finite")
          job.jerk = :finite
        }
        :away_by_link | :away_and_back => {
          tab.click("My jobs")
          if step is :away_by_link { tab.click("Compare") } else { tab.back() }
        }
        :reload => tab.reload()
        :cancel | :save => {
          tab.click("Save as a job")
          tab.type("Name", "Pusher")
          tab.click(if step is :save { "Save" } else { "Cancel" })
          if step is :save {
            saved.push(NamedJob { name: "Pusher", job })
            tab.click("Compare")
          }
        }
      }

      expect warnings(tab) == []
    }

    expect jobs_of(ann).map(it => it.details) == saved.reversed()
  })
}
