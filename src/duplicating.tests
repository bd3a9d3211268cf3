// Duplicating a saved job.
import calls { Edit, Seen }
import tasks
import test_tabs { BrowserTab, css }
import server/scenarios { TestClient, kill, start, wait }
import ../share/job { Job }
import ./checks
import ./curves
import ./jobs { Duplicate, MyJob }
import ./main { play }
import ./saved_job { NamedJob }
import ./testing/accounts { joined, signed_in }
import ./testing/catalogs {
  as_seen, check_curve, curve_id_of, details_of, rewrite, set_jerk, standard_catalog,
}
import ./testing/races { Lag }
import ./testing/saved_jobs {
  add_job, cam_pusher, duplicate, finite_pusher, jobs_of, just_like, offer_of, open_job,
}
import ./testing/screens { column, comes_to_say, warnings }

with scenarios

// Returns Ann, Sue and the id of Ann's Pusher.
fn with_sine_chosen() -> (TestClient, TestClient, Text) {
  (ann, sue) = standard_catalog()
  (ann, sue, add_job(ann, finite_pusher, choosing: "Modified sine"))
}

test "a duplicate has its job's numbers and choice, comes first, and outlasts a restart" {
  play(() => {
    (ann, _, id) = with_sine_chosen()
    original = ann.send(Server.jobs.one(id))
    new_id = duplicate(ann, id, "Fast pusher")
    kill()
    start([])
    details = NamedJob { name: "Fast pusher", job: finite_pusher }
    expect jobs_of(ann) == [MyJob { id: new_id, details, choice: original.choice }, original]
  })
}

test "anyone else who tries to duplicate a job is refused as if it had never existed" {
  play(() => {
    (ann, sue, id) = with_sine_chosen()
    original = ann.send(Server.jobs.one(id))
    for other in [sue, signed_in("admin")] {
      for tried in [copy id, "never-existed"] {
        expect other.send(Server.jobs.duplicate(tried, just_like(original), "Mine")) fails e
          and e.kind is :not_found
          and e.message == "You have no such job. It may have been deleted."
      }

      expect jobs_of(other) == []
    }

    expect jobs_of(ann) == [original]
  })
}

// Each way in which a job comes to have a curve that couldn't be chosen now.
type Setback = retired | check_withdrawn | factors_unchecked | over_limit | not_smooth

fn suffer(setback: Setback, ann: TestClient, sue: TestClient) {
  sine = curve_id_of(ann, "Modified sine")
  match setback {
    :retired => ann.send(Server.curves.retire(as_seen(ann, sine)))
    :check_withdrawn => sue.send(Server.checks.withdraw(as_seen(sue, sine), "I'm not sure of it."))
    :factors_unchecked => rewrite(ann, sine, details_of("Modified sine", 1.75, 5.5, :factor(70)))

    // That's 60.0003 m/s².
    :over_limit => rewrite(ann, sine, details_of("Modified sine", 1.75, 6.6667, :factor(70)))
    :not_smooth => set_jerk(ann, sine, :infinite)
  }

  if setback is :over_limit | :not_smooth { check_curve(sue, sine) }
}

test "a duplicate can't be given a curve that couldn't be chosen, though its job keeps that" {
  setback = each(Setback.all)
  play(() => {
    (ann, sue, id) = with_sine_chosen()
    original = ann.send(Server.jobs.one(id))
    suffer(setback, ann, sue)
    for choice in [original.choice, some(offer_of(ann, "Modified sine").value.choice)] {
      forced = Server.jobs.duplicate(id, Seen.of(Duplicate { job: finite_pusher, choice }), "Copy")
      expect ann.send(forced) fails e and e.code == "changed_elsewhere"
    }

    undecided = Seen.of(Duplicate { job: finite_pusher, choice: none })
    new_id = ann.send(Server.jobs.duplicate(id, undecided, "Copy"))
    details = NamedJob { name: "Copy", job: finite_pusher }
    expect jobs_of(ann) == [MyJob { id: new_id, details, choice: none }, original]
  })
}

test "duplicates that race with an edit or a delete each have the job as it was, or add nothing" (
  lags: [Lag; 3],
  is_deleting: Bool,
) {
  set_time_limit(2m)
  play(() => {
    (ann, _, id) = with_sine_chosen()
    original = ann.send(Server.jobs.one(id))
    shorter = NamedJob { name: "Pusher", job: Job { ..finite_pusher, distance: 20 } }
    new_ids = simulate(only: [], () => tasks.map_index(3, i => {
      wait(1ms * lags[i])
      if i > 0 {
        return some(ann.send(Server.jobs.duplicate(id, just_like(original), "Copy")) catch e {
          expect if is_deleting { e.kind is :not_found } else { e.code == "changed_elsewhere" }
          return none
        })
      }

      if is_deleting {
        ann.send(Server.jobs.delete(Seen.of(original)))
      } else {
        _ = ann.send(Server.jobs.update(id, Edit.of(original.details, shorter)))
      }

      none
    })).filter_map(it => it)

    details = NamedJob { name: "Copy", job: finite_pusher }
    var expected = new_ids.sorted().reversed().map(it => MyJob { ..original, id: it, details })
    if not is_deleting { expected.push(MyJob { ..original, details: shorter }) }
    expect jobs_of(ann) == expected
  })
}

// ## On the page

fn duplicate_as(tab: BrowserTab, name: Str) {
  tab.click("Duplicate")
  tab.type("Name", name)
  tab.click("Save")
}

fn values(tab: BrowserTab, labels: [Str]) -> List<Text> { labels.map(it => tab.value(it)) }

fn cautions(tab: BrowserTab) -> List<Text> { tab.texts(css("dialog .alert")) }

const limit_labels: [Str] = ["Speed limit m/s", "Acceleration limit m/s²", "Jerk"]

test "a duplicate opens ready to go on with, and then neither job affects the other"
    with test_tabs {
  play(() => {
    (ann, _, id) = with_sine_chosen()
    tab = ann.open_tab("/jobs/{id}")
    tab.click("Duplicate")
    expect tab.value("Name") == "Pusher (copy)" and cautions(tab) == []
    tab.type("Name", "Fast pusher")
    tab.click("Save")
    for is_reloaded in [false, true] {
      if is_reloaded { tab.reload() }
      expect tab.title() == "Fast pusher" and not tab.is_visible("Duplicate this job")
      expect values(tab, ["Distance mm", "Timing", "Cam angle °", "Cam speed rpm"])
        == ["40", "cam", "120", "300"]
      expect values(tab, limit_labels) == ["1.25", "60", "finite"]
      expect comes_to_say(
        tab,
        "You chose Modified sine, which peaks at 1.0558 m/s and 49.7520 m/s²",
      )
      expect comes_to_say(tab, "Peak jerk: 9,377.9640 m/s³.")
      expect warnings(tab) == [] and not tab.is_visible("Save changes")
    }

    tab.click("My jobs")
    expect column(tab, 1) == ["Fast pusher", "Pusher"]
    expect column(tab, 5) == ["Still sound", "Still sound"] and warnings(tab) == []

    tab.click("Fast pusher")
    tab.type("Cam speed rpm", "320")
    tab.click("Save changes")
    expect comes_to_say(tab, "1.1262 m/s and 56.6068 m/s². Peak jerk: 11,381.3750 m/s³.")
    tab.click("My jobs")
    expect column(tab, 2) == ["40 mm in 120° at 320 rpm", "40 mm in 120° at 300 rpm"]
    tab.click("Pusher")
    expect warnings(tab) == []
    tab.click("Clear choice")
    tab.click("Delete")
    tab.click("Delete it")
    expect [1, 4, 5].flat_map(it => column(tab, it))
      == ["Fast pusher", "Modified sine", "Still sound"]
  })
}

test "an undecided job's duplicate is undecided, and has the same blank limits" with test_tabs {
  play(() => {
    (ann, feeder) =
      (standard_catalog().0, Job { distance: 25, timing: :time(0.2), jerk: :limit(250) })
    tab = open_job(ann, feeder, "Feeder")
    tab.click("Duplicate")
    tab.click("Save")
    expect tab.title() == "Feeder (copy)"
    expect values(tab, ["Distance mm", "Timing", "Time s"]) == ["25", "time", "0.2"]
    expect values(tab, limit_labels) == ["", "", "limit"] and tab.value("Jerk limit m/s³") == "250"
    tab.click("My jobs")
    expect column(tab, 5) == ["Undecided", "Undecided"]
  })
}

test "a duplicate keeps a curve that's beaten, and says so too" with test_tabs {
  play(() => {
    (ann, _, id) = with_sine_chosen()
    tab = ann.open_tab("/jobs/{id}")
    tab.type("Jerk", "Any")
    tab.click("Save changes")
    duplicate_as(tab, "Copy")
    expect tab.title() == "Copy" and comes_to_say(tab, "Beaten by Simple harmonic.")
    expect warnings(tab) == []
    tab.click("My jobs")
    expect column(tab, 4) == ["Modified sine", "Modified sine"]
    expect column(tab, 5) == ["Beaten", "Beaten"]
  })
}

test "the name that's offered ends in (copy) if that fits in 80 characters" with test_tabs {
  (letter, (length, ending)) = (each("a", "é"), each((73, " (copy)"), (74, ""), (80, "")))
  play(() => {
    (ann, name) = (joined("ann"), letter.repeat(length))
    id = add_job(ann, finite_pusher, name)
    tab = ann.open_tab("/jobs/{id}")
    tab.click("Duplicate")
    expect tab.value("Name") == name + ending
    tab.click("Save")
    expect jobs_of(ann).map(it => Text(it.details.name)) == [name + ending, name]
    expect tab.address() == "/jobs/{jobs_of(ann)[0].id}" and warnings(tab) == []
  })
}

test "a name that's blank or too long is refused and kept, and Cancel adds nothing" with test_tabs {
  play(() => {
    ann = joined("ann")
    tab = open_job(ann, finite_pusher)
    before = jobs_of(ann)
    tab.click("Duplicate")
    for name in [Text(""), "  ", "a".repeat(81)] {
      tab.type("Name", name)
      tab.click("Save")
      expect tab.count(css("dialog .field-error")) == 1 and tab.value("Name") == name
    }

    expect warnings(tab) == ["Enter a name of up to 80 characters."]
    tab.click("Cancel")
    tab.click("Duplicate")
    expect tab.value("Name") == "Pusher (copy)" and warnings(tab) == []
    tab.click("Cancel")
    tab.click("My jobs")
    expect jobs_of(ann) == before and warnings(tab) == []
  })
}

test "Duplicate waits for unsaved changes, and then makes one job though its reply is lost"
    with test_tabs {
  (label, text) = each(("Cam speed rpm", "320"), ("Cam speed rpm", "fast"), ("Name", "Lifter"))
  play(() => {
    (ann, _, id) = with_sine_chosen()
    tab = ann.open_tab("/jobs/{id}")
    if label == "Name" { tab.click("Rename") }
    tab.type(label, text)
    expect tab.is_disabled("Duplicate")
    expect tab.attribute("Duplicate", "title") == "Save your changes first."
    tab.click("Discard")
    expect tab.attribute("Duplicate", "title") is none

    tab.click("Duplicate")
    tab.set_network(:lost_reply(1))
    tab.click("Save")
    wait(10s)
    expect jobs_of(ann).map(it => Text(it.details.name)) == ["Pusher (copy)", "Pusher"]
    expect tab.title() == "Pusher (copy)" and warnings(tab) == []
  })
}

test "typing that left the job as it's saved raises no warning on its duplicate" with test_tabs {
  is_hidden = each(true, false)
  play(() => {
    tab = open_job(joined("ann"), finite_pusher)
    if is_hidden {
      tab.type("Timing", "By time")
      tab.type("Time s", "3")
      tab.type("Timing", "By cam angle")
    } else {
      for speed in ["320", "300"] { tab.type("Cam speed rpm", speed) }
    }

    tab.click("Duplicate")
    expect values(tab, ["Distance mm", "Timing", "Cam speed rpm"]) == ["40", "cam", "300"]
    tab.click("Save")
    expect tab.title() == "Pusher (copy)" and warnings(tab) == []
    tab.back()
    expect tab.title() == "Pusher" and warnings(tab) == [] and not tab.is_visible("Save changes")
  })
}

test "after Duplicate is canceled, what she types outlasts a reload or a look away" with test_tabs {
  is_reloaded = each(true, false)
  play(() => {
    (ann, _, id) = with_sine_chosen()
    tab = ann.open_tab("/jobs/{id}")
    tab.click("Duplicate")
    tab.click("Cancel")
    tab.type("Cam speed rpm", "320")
    if is_reloaded {
      tab.reload()
    } else {
      tab.click("My jobs")
      tab.back()
    }

    expect tab.value("Cam speed rpm") == "320" and warnings(tab) == []
    expect jobs_of(ann).map(it => it.details.job) == [finite_pusher]
    tab.click("Save changes")
    expect comes_to_say(tab, "Modified sine, which peaks at 1.1262 m/s and 56.6068 m/s²")
    expect jobs_of(ann).size == 1 and warnings(tab) == []
  })
}

test "if the job is deleted while she names its duplicate, she's told, and nothing is added"
    with test_tabs {
  is_on_its_way = each(true, false)
  play(() => {
    (ann, _, id) = with_sine_chosen()
    (tab, other_tab) = (ann.open_tab("/jobs/{id}"), ann.open_tab("/jobs/{id}"))
    tab.click("Duplicate")
    tab.type("Name", "Fast pusher")
    if is_on_its_way {
      tab.set_network(:late_request(5s))
      tab.click("Save")
    }

    other_tab.click("Delete")
    other_tab.click("Delete it")
    wait(30s)
    expect tab.is_visible("You have no such job. It may have been deleted.")
    expect tab.screen().contains("You had typed: “Fast pusher”")
    expect jobs_of(ann) == []
  })
}

// ## When the chosen curve has changed

const will_be_undecided =
  "Modified sine can't be chosen as things stand, so the new job will be undecided."

test "she's told first if the duplicate can't have her curve" with test_tabs {
  set_time_limit(2m)
  setback = each(Setback.all)
  play(() => {
    (ann, sue, id) = with_sine_chosen()
    suffer(setback, ann, sue)
    tab = ann.open_tab("/jobs/{id}")
    tab.click("Duplicate")
    expect cautions(tab) == [will_be_undecided]
    tab.click("Save")
    tab.click("My jobs")
    expect column(tab, 5)[0] == "Undecided" and column(tab, 4)[1] == "Modified sine"
  })
}

test "a duplicate made after her own edit put the curve over a limit is undecided" with test_tabs {
  play(() => {
    (ann, _, id) = with_sine_chosen()
    tab = ann.open_tab("/jobs/{id}")
    tab.type("Cam speed rpm", "400")
    tab.click("Save changes")
    tab.click("Duplicate")
    expect cautions(tab) == [will_be_undecided]
    tab.click("Save")
    tab.click("My jobs")
    expect column(tab, 5) == ["Undecided", "Over a limit"]
  })
}

test "a duplicate has today's factors, and she's told first if its job warns of them"
    with test_tabs {
  counts_jerk = each(true, false)
  play(() => {
    ((ann, sue), job) = (standard_catalog(), cam_pusher(if counts_jerk { :finite } else { :any }))
    (id, mcv) = (add_job(ann, job, choosing: "MCV 25"), curve_id_of(ann, "MCV 25"))
    set_jerk(ann, mcv, :factor(100))
    check_curve(sue, mcv)
    tab = ann.open_tab("/jobs/{id}")
    tab.click("Duplicate")
    caution =
      "MCV 25's factors have changed since you chose it. The new job will have it as it is today."
    expect cautions(tab).join("") == if counts_jerk { caution } else { "" }
    tab.click("Save")
    expect jobs_of(ann)[0].choice == offer_of(ann, "MCV 25").value.choice
    tab.click("My jobs")
    expect column(tab, 5)
      == ["Still sound", if counts_jerk { "Factors changed" } else { "Still sound" }]
  })
}

test "if her curve loses its check while the dialog is open, Save is stopped once" with test_tabs {
  play(() => {
    (ann, sue, id) = with_sine_chosen()
    tab = ann.open_tab("/jobs/{id}")
    tab.click("Duplicate")
    tab.type("Name", "Fast pusher")
    suffer(:check_withdrawn, ann, sue)
    wait(2s)
    tab.click("Save")
    expect jobs_of(ann).size == 1 and tab.count(css("dialog .form-error")) == 1
    expect cautions(tab) == [will_be_undecided] and tab.value("Name") == "Fast pusher"
    tab.click("Save")
    expect tab.title() == "Fast pusher" and jobs_of(ann)[0].choice is none and warnings(tab) == []
  })
}
