// Jobs that ask for a smooth curve, against the standard curves.
import calls { Edit }
import test_tabs { BrowserTab, css }
import server/scenarios { becomes_true }
import ../share/job { CamTurn, Job, Limit }
import ./checks
import ./jobs
import ./main { play }
import ./saved_job { NamedJob }
import ./testing/accounts { joined, senior }
import ./testing/catalogs {
  add_curve, as_seen, check_curve, curve_id_of, details_of, rewrite, set_jerk, standard_catalog,
}
import ./testing/saved_jobs {
  add_job, cam_pusher, finite_pusher, offer_of, open_job, type_cam_pusher,
}
import ./testing/screens { column, comes_to_say, merits, shortlist, standing }

with scenarios

fn highlighted(tab: BrowserTab) -> List<Text> { tab.texts(css("tr:has(.badge.primary) a")) }

// A curve's peak jerk, its verdict and the reason.
fn row_of(tab: BrowserTab, name: Str) -> List<Text> {
  at = column(tab, 1).find(name) else panic("it's in the table")
  [4, 5, 6].map(number => copy column(tab, number)[at])
}

test "under Any, jerk is shown but affects no verdict" with test_tabs {
  play(() => {
    tab = open_job(standard_catalog().0, cam_pusher(:any))
    expect highlighted(tab) == ["MCV 25", "2-3 polynomial", "Simple harmonic", "Parabolic"]
    expect row_of(tab, "Modified sine") == ["9,377.9640", "Beaten", "Beaten by Simple harmonic"]
  })
}

test "under Finite, the curves that jump are neither highlighted nor chosen" with test_tabs {
  play(() => {
    ann = standard_catalog().0
    tab = open_job(ann, finite_pusher)
    smooth: List<Text> = [
      "MCV 25", "Modified sine", "3-4-5 polynomial", "Modified trapezoid", "Cycloidal",
    ]
    expect highlighted(tab) == smooth and tab.texts(css("tr:has([aria-label^=Choose]) a")) == smooth
    expect column(tab, 4)[..5]
      == ["14,011.1910", "9,377.9640", "8,100.0000", "8,292.5100", "5,329.5840"]
    expect row_of(tab, "Double harmonic")[1] == "Over a limit"

    id = copy ann.send(Server.jobs.list())[0].id
    for name in ["Parabolic", "Simple harmonic", "2-3 polynomial"] {
      expect row_of(tab, name) == ["Infinite", "Not smooth enough", "Its jerk is infinite"]
      expect ann.send(Server.jobs.choose(id, offer_of(ann, name, finite_pusher))) fails e
        and e.message == "That curve isn't smooth enough for this job."
    }
  })
}

test "Finite outlasts a reload, and is in the download and the saved job" with test_tabs {
  play(() => {
    tab = standard_catalog().0.open_tab("/")
    type_cam_pusher(tab)
    tab.type("Jerk", "Finite")
    tab.reload()
    expect tab.value("Jerk") == "finite" and highlighted(tab).size == 5

    tab.click("Download")
    lines = tab.downloads()[0].text().replace("\"", "").lines().map(line => Text(line))
    limits = "1.25 m/s, 60 m/s², Finite jerk"
    expect lines[1..].all(it => it.ends_with(",40 mm in 120° at 300 rpm,{limits}"))
    expect lines.filter(it => it.contains("Worth considering")).map(it => Text(it.cut(',').0))
      == highlighted(tab)
    expect lines[1].starts_with("MCV 25,1.4788,6.1943,103.7866,0.8873,55.7487,14011.1910,")
    expect lines[6..9].all(
      it => it.contains(",Infinite,Checked,Not smooth enough,Its jerk is infinite,")
    )

    tab.click("Save as a job")
    tab.type("Name", "Pusher")
    tab.click("Save")
    tab.click("My jobs")
    expect column(tab, 3) == [limits]
  })
}

test "a peak jerk that's at its limit is within it, and one that's a hair over isn't"
    with test_tabs {
  play(() => {
    tab = open_job(standard_catalog().0, cam_pusher(:any))
    tab.type("Jerk", "A limit")
    tab.type("Jerk limit m/s³", "8100")
    expect highlighted(tab) == ["3-4-5 polynomial", "Cycloidal"]
    tab.type("Jerk limit m/s³", "8099.9999")
    expect highlighted(tab) == ["Cycloidal"]
    expect row_of(tab, "3-4-5 polynomial")[1..] == ["Not smooth enough", "Over the jerk limit"]

    tab.type("Jerk limit m/s³", "0")
    tab.click("Save changes")
    expect tab.is_visible("Enter a jerk limit above 0.")
    tab.type("Jerk", "Finite")
    expect not tab.screen().contains("Enter a jerk limit") and highlighted(tab).size == 5

    tab.type("Jerk", "A limit")
    tab.type("Jerk limit m/s³", "5000")
    expect highlighted(tab).is_empty()
    tab.click("Save changes")
    tab.click("My jobs")
    expect column(tab, 3) == ["1.25 m/s, 60 m/s², 5,000 m/s³"]
  })
}

test "a chosen curve's new jerk is a new factor, until it isn't smooth enough" with test_tabs {
  play(() => {
    ((ann, sue), tia) = (standard_catalog(), senior("tia"))
    (tab, sine) = (open_job(ann, finite_pusher), curve_id_of(ann, "Modified sine"))
    tab.click(css(".shortlist [aria-label='Choose Modified sine']"))
    list = ann.open_tab("/jobs")
    expect column(list, 5) == ["Still sound"]

    stale = as_seen(sue, sine)
    set_jerk(tia, sine, :factor(70))
    expect becomes_true(2s, () => column(list, 5) == ["Factors changed"])
    page = ann.open_tab("/curves/{sine}")
    expect page.is_visible("tia changed the jerk from 69.4664 to 70.0000")
    expect page.is_visible("Awaiting check")
    expect check_curve(tia, sine) fails e and e.kind is :forbidden
    expect sue.send(Server.checks.give(stale)) fails e and e.code == "changed_elsewhere"

    check_curve(sue, sine)
    list.reload()
    expect column(list, 5) == ["Factors changed"]
    expect comes_to_say(tab, "They were 1.7596 and 5.5280 (jerk: 69.4664) when you chose it.")
    expect becomes_true(2s, () => tab.count(css("[aria-label='Choose Modified sine']")) == 2)

    set_jerk(ann, sine, :infinite)
    expect becomes_true(2s, () => column(list, 5) == ["Not smooth enough"])
    expect comes_to_say(tab, "Not smooth enough. Its jerk is infinite.")
  })
}

test "a chosen curve that's over a limit is said to be, even if it isn't smooth enough either"
    with test_tabs {
  play(() => {
    ann = standard_catalog().0
    limits: List<Limit> = [1.25, 1]
    for speed_limit in limits {
      pusher = NamedJob { name: "Pusher", job: cam_pusher(:any) }
      id = add_job(ann, pusher.job, pusher.name, choosing: "Parabolic")
      stricter = NamedJob { ..pusher, job: Job { ..finite_pusher, speed_limit } }
      _ = ann.send(Server.jobs.update(id, Edit.of(pusher, stricter)))
    }

    expect column(ann.open_tab("/jobs"), 5) == ["Over a limit", "Not smooth enough"]
  })
}

test "the harshest job's peaks are printed alike wherever they're shown" with test_tabs {
  play(() => {
    job = Job { distance: 10_000, timing: :cam(CamTurn { angle: 1, speed: 20_000 }), jerk: :finite }
    tab = open_job(standard_catalog().0, job)
    tab.click(css(".shortlist [aria-label='Choose Cycloidal']"))
    (speed, acceleration) = ("2,400,000.0000", "904,780,800,000.0000")
    jerk = "682,186,752,000,000,000.0000"
    expect comes_to_say(
      tab,
      "peaks at {speed} m/s and {acceleration} m/s². Peak jerk: {jerk} m/s³.",
    )
    expect tab.texts(css(".shortlist li:has(.badge) .number"))
      == ["{speed} m/s", "{acceleration} m/s²", "{jerk} m/s³"]
    expect tab.texts(css("tr:has(.badge.success) td"))[..4]
      == ["Cycloidal", speed, acceleration, jerk]
    expect tab.attribute(css(".mark [aria-label^=Cycloidal]"), "aria-label")
      == "Cycloidal: {speed} m/s and {acceleration} m/s², with a jerk of {jerk} m/s³. "
        + "No checked curve beats it."
  })
}

// ## The shortlist

test "the shortlist has each peak jerk and its share of any limit, and names the lowest"
    with test_tabs {
  play(() => {
    tab = open_job(standard_catalog().0, finite_pusher)
    expect tab.texts(css(".shortlist li a")) == highlighted(tab)
    expect merits(tab)
      == ["Lowest speed", "In between", "In between", "Lowest acceleration", "Lowest jerk"]
    expect tab.texts(css(".gauge:last-child"))
      == ["14,011.1910", "9,377.9640", "8,100.0000", "8,292.5100", "5,329.5840"].map(
        it => "{it} m/s³"
      )

    tab.type("Jerk", "A limit")
    tab.type("Jerk limit m/s³", "8100")
    expect tab.texts(css(".gauge:last-child small")) == ["100% of the limit", "65% of the limit"]
    expect merits(tab) == ["Lowest speed · Lowest acceleration", "Lowest jerk"]
    tab.type("Jerk limit m/s³", "8099.9999")
    expect merits(tab) == ["Lowest speed · Lowest acceleration · Lowest jerk"]
    tab.type("Jerk", "Any")
    expect not tab.has_text(css(".shortlist"), "m/s³")
  })
}

test "a curve that's left alone is the lowest on both counts, or on all three" with test_tabs {
  play(() => {
    tab = open_job(standard_catalog().0, cam_pusher(:any))
    expect shortlist(tab) == ["MCV 25", "2-3 polynomial", "Simple harmonic", "Parabolic"]
    expect merits(tab) == ["Lowest speed", "In between", "In between", "Lowest acceleration"]
    tab.type("Speed limit m/s", "0.89")
    expect shortlist(tab) == ["MCV 25"] and merits(tab) == ["Lowest on both"]
    tab.type("Jerk", "Finite")
    expect merits(tab) == ["Lowest speed · Lowest acceleration · Lowest jerk"]
  })
}

test "a twin with a higher jerk stays highlighted, and isn't said to be in between" with test_tabs {
  play(() => {
    (ann, sue) = standard_catalog()
    tab = open_job(ann, Job { ..finite_pusher, speed_limit: none, acceleration_limit: none })
    expect row_of(tab, "4-5-6-7 polynomial")[2] == "Beaten by Cycloidal"
    six: List<Text> = [
      "MCV 50", "MCV 25", "Modified sine", "3-4-5 polynomial", "Modified trapezoid", "Cycloidal",
    ]
    expect highlighted(tab) == six

    check_curve(sue, add_curve(ann, "Twin", 2, 6.2832, :factor(45)))
    expect becomes_true(2s, () => highlighted(tab) == six + ["Twin"])
    expect tab.texts(css(".shortlist .title > div"))[6] == "Twin"
  })
}

fn advice(tab: BrowserTab) -> Text { tab.texts(css(".shortlist .empty")).join("") }

test "an empty shortlist's advice is something that would help" with test_tabs {
  play(() => {
    (ann, sue) = (joined("ann"), senior("sue"))
    check_curve(sue, add_curve(ann, "Parabolic", 2, 4, :infinite))
    tab = open_job(ann, finite_pusher)
    for speed_limit in ["0.1", "1.25"] {
      tab.type("Speed limit m/s", speed_limit)
      expect advice(tab).starts_with("No curve has a jerk factor. Give one to a curve")
    }

    cycloidal = add_curve(ann, "Cycloidal", 2, 6.2832, :factor(39.4784))
    expect becomes_true(2s, () => {
      advice(tab) == "No checked curve is within these limits and smooth enough."
    })

    check_curve(sue, cycloidal)
    tab.type("Jerk", "A limit")
    tab.type("Jerk limit m/s³", "5000")
    expect advice(tab).ends_with("Allow more time, shorten the move or raise the jerk limit.")

    // Parabolic is still within this, and no jerk limit would let it in.
    tab.type("Acceleration limit m/s²", "40")
    expect advice(tab).starts_with("No curve with a jerk factor is within these limits.")
  })
}

// ## A curve's page and the queue

test "a curve with a jerk factor is told how it stands in both kinds of job" with test_tabs {
  play(() => {
    (ann, sue) = standard_catalog()
    check_curve(sue, add_curve(ann, "Twin", 2, 6.2832, :factor(45)))
    tab = sue.open_tab("/curves/{curve_id_of(ann, "Cycloidal")}")
    expect standing(tab) == [
      "Where jerk doesn't count, it's beaten by Parabolic, at 2.0000 and 4.0000.",
      "Where jerk doesn't count, it beats Double harmonic and 4-5-6-7 polynomial.",
      "Where jerk counts, no checked curve beats it.",
      "Where jerk counts, it beats 4-5-6-7 polynomial.",
    ]

    tab.visit("/curves/{curve_id_of(ann, "4-5-6-7 polynomial")}")
    expect standing(tab)[1..]
      == ["Where jerk counts, it's beaten by Cycloidal, at 2.0000 and 6.2832 (jerk: 39.4784)."]

    // Cycloidal's jerk is lower than this, and 4-5-6-7 polynomial is beaten already.
    _ = add_curve(ann, "Hopeful", 1.8, 5.6, :factor(45))
    tab.visit("/checks")
    expect standing(tab) == [
      "Where jerk doesn't count, it's beaten by Simple harmonic, at 1.5708 and 4.9348.",
      "Where jerk counts, no checked curve beats it.",
      "Where jerk counts, once checked, it will set aside 3-4-5 polynomial and Twin.",
    ]
  })
}

test "a rival's jerk is given only where it counts, and the history always gives one"
    with test_tabs {
  play(() => {
    ann = standard_catalog().0
    sine = curve_id_of(ann, "Modified sine")
    rewrite(ann, sine, details_of("Modified sine", 1.7596, 6.5, :factor(110)))
    tab = ann.open_tab("/curves/{sine}")
    expect standing(tab) == [
      "Where jerk doesn't count, it's beaten by Simple harmonic, at 1.5708 and 4.9348.",
      "Where jerk counts, it's beaten by MCV 25, at 1.4788 and 6.1943 (jerk: 103.7866).",
    ]
    expect tab.is_visible("sue checked it as 1.7596 and 5.5280 (jerk: 69.4664)")
  })
}
