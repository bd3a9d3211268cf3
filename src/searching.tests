// Searching each table for the words that its rows show.
import test_tabs { BrowserTab, css }
import server/scenarios { TestClient, wait }
import ../share/choice { Concern }
import ../share/listing { Status }
import ./checks
import ./curves
import ./main { play }
import ./testing/catalogs {
  add_curve, as_seen, check_curve, curve_id_of, details_of, rewrite, set_jerk, standard_catalog,
}
import ./testing/saved_jobs { add_job, finite_pusher, open_job }

with scenarios

// Returns the first cell of each row that's found.
fn search(tab: BrowserTab, words: Str) -> List<Text> {
  tab.type("Search", words)
  wait(1s)
  tab.texts(css("tbody td:first-child a")).sorted()
}

// Returns Ann, who has the jobs A to D, and Sue.
fn with_four_jobs() -> (TestClient, TestClient) {
  (ann, sue) = standard_catalog()
  for (name, curve) in [("A", "Modified sine"), ("B", "MCV 25"), ("C", "Cycloidal")] {
    _ = add_job(ann, finite_pusher, name, choosing: curve)
  }

  _ = add_job(ann, finite_pusher, "D")
  sine = curve_id_of(ann, "Modified sine")
  rewrite(ann, sine, details_of("Modified sine", 1.7596, 6.5, :factor(69.4664)))
  check_curve(sue, sine)
  sue.send(Server.checks.withdraw(as_seen(sue, curve_id_of(sue, "MCV 25")), "I'm not sure of it."))
  (ann, sue)
}

test "My jobs is searched by how each job stands today" with test_tabs {
  play(() => {
    tab = with_four_jobs().0.open_tab("/jobs")
    expect search(tab, "Factors changed") == ["A"]
    expect search(tab, "No longer checked") == ["B"]
    expect search(tab, "Still sound") == ["C"]
    expect search(tab, "Undecided") == ["D"]
  })
}

test "a job's curves are searched by their verdicts, and for those that are unchecked"
    with test_tabs {
  play(() => {
    ann = standard_catalog().0
    tab = open_job(ann, finite_pusher)
    expect search(tab, "Not smooth enough") == ["2-3 polynomial", "Parabolic", "Simple harmonic"]
    expect search(tab, "Over a limit") == ["4-5-6-7 polynomial", "Double harmonic", "MCV 50"]
    _ = add_curve(ann, "New", 1.5, 7)
    expect search(tab, "unchecked") == ["New"]
    tab.type("Search", "")
    tab.click(css(".shortlist [aria-label='Choose MCV 25']"))
    expect search(tab, "Chosen") == ["MCV 25"]
  })
}

// ## Whatever a row shows

// Searches for each status, verdict and warning on the screen, whatever it says, and expects every
// row that shows it. Returns their words.
fn search_for_each_mark(tab: BrowserTab) -> Set<Text> {
  var rows_with = Map<Text, List<Text>>()
  for i, name in tab.texts(css("tbody td:first-child a")) {
    marks = css("tbody tr:nth-child({i + 1}) :is(.status, .badge, .warning, .danger, .muted)")
    for words in tab.texts(marks) { rows_with.get_or_insert(words, []).push(name) }
  }

  var missed = List<Text>()
  for words, names in rows_with {
    found = search(tab, words)
    if not names.all(name => found.has(name)) { missed.push(words) }
  }

  expect missed == []
  Set.of(rows_with.keys())
}

type Table = my_jobs | catalog | saved_job | compare

test "every table finds a row by each status, verdict and warning that it shows" with test_tabs {
  set_time_limit(2m)
  table = each(Table.all)
  play(() => {
    (ann, sue) = with_four_jobs()
    for name in ["Retiree", "Racer", "Rattler", "Laggard"] {
      check_curve(sue, add_curve(ann, name, 2.05, 6.6, :factor(300)))
      _ = add_job(ann, finite_pusher, "For {name}", choosing: name)
    }

    ann.send(Server.curves.retire(as_seen(ann, curve_id_of(ann, "Retiree"))))
    rewrite(ann, curve_id_of(ann, "Racer"), details_of("Racer", 3, 6.6, :factor(300)))
    set_jerk(ann, curve_id_of(ann, "Rattler"), :infinite)
    job = add_job(ann, finite_pusher, "E", choosing: "Cycloidal")
    marks = search_for_each_mark(ann.open_tab(match table {
      :my_jobs => "/jobs"
      :catalog => "/curves"
      :saved_job => "/jobs/{job}"
      :compare => "/"
    }))

    // A new warning or status fails here, until a row above has it.
    verdicts: List<Str> = ["Worth considering", "Awaiting check", "Beaten", "(unchecked)"]
    expected: List<Str> = match table {
      :my_jobs => Concern.all.map(it => it.label) + ["Still sound", "Undecided"]
      :catalog => Status.all.map(it => it.label)
      :saved_job => verdicts + ["Not smooth enough", "Over a limit", "Chosen"]
      :compare => verdicts
    }

    expect expected.filter(it => not marks.has(it)) == []
  })
}
