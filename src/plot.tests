// These read the plot as a person would, by holding each dot and line against the axes' numbers.
import test_tabs { BrowserTab, css }
import server/scenarios { becomes_true }
import ../share/job { Job }
import ./main { play }
import ./testing/accounts { joined, senior }
import ./testing/catalogs { add_curve, check_curve, curve_id_of, standard_catalog, stock_catalog }
import ./testing/plots { coordinate, read_dot, read_ring, read_spot }
import ./testing/saved_jobs { cam_pusher, open_job }

with scenarios

fn read_points(tab: BrowserTab, shape: Str) -> List<(F64, F64)> {
  points = tab.attribute(css(shape), "points") else panic("there's no such shape")
  numbers = points.replace(",", " ").split(' ').list().filter_map(it => it.to_float())
  List.filled_by(numbers.size / 2, i => (numbers[2 * i], numbers[2 * i + 1]))
}

fn read_staircase(tab: BrowserTab) -> List<Text> {
  read_points(tab, ".staircase").map(((x, y)) => read_spot(tab, x, y))
}

test "the plot has the curves within the limits at their peaks, and highlights the best"
    with test_tabs {
  play(() => {
    // The first job is 50 mm in 0.2 s, which multiplies the factors by 0.25 and 1.25.
    tab = stock_catalog().0.open_tab("/")
    tab.type("Speed limit m/s", "0.55")
    tab.type("Acceleration limit m/s²", "9")
    expect tab.count(css(".mark")) == 4
    expect tab.texts(css(".mark.worth_considering")).sorted() == ["Harmonic", "Parabolic"]
    expect tab.texts(css(".mark.awaiting_check")) == ["Thirds"]
    expect tab.texts(css(".mark.beaten")) == ["Cycloidal"]
    expect tab.texts(css(".mark:has(circle[r='7'])")).sorted() == ["Harmonic", "Parabolic"]
    expect tab.texts(css("figcaption span:has(.key)"))
      == ["Worth considering", "Awaiting check", "Beaten"]
    expect read_dot(tab, "Parabolic") == "0.500 5.000"
    expect read_dot(tab, "Thirds") == "0.375 5.625"
    expect read_dot(tab, "Cycloidal") == "0.500 7.854"
    expect tab.attribute(css(".mark.beaten a"), "data-tip")
      == "Cycloidal: 0.5000 m/s and 7.8540 m/s². Beaten by Parabolic."

    steps = read_staircase(tab)
    expect steps.size == 5 and steps[1].starts_with("0.393 6.16")
    expect steps[2].starts_with("0.500 6.16") and steps[3] == "0.500 5.000"

    x = coordinate(tab, css(".speed-limit"), "x1")
    y = coordinate(tab, css(".acceleration-limit"), "y1")
    expect read_spot(tab, x, y) == "0.550 9.000"

    tab.click("Show 1 over a limit")
    expect tab.texts(css(".mark.over_limit")) == ["Steady"]
    expect read_dot(tab, "Steady") == "0.319 10.016"
  })
}

test "the plot of a job that's timed by its cam has each dot at its peaks" with test_tabs {
  play(() => {
    // That's 50 mm in a fifteenth of a second, which multiplies the factors by 0.75 and 11.25.
    tab = stock_catalog().0.open_tab("/")
    tab.type("Timing", "By cam angle")
    tab.type("Cam angle °", "120")
    tab.type("Cam speed rpm", "300")
    expect read_dot(tab, "Parabolic") == "1.500 45.000"
    expect read_dot(tab, "Thirds") == "1.125 50.625"
  })
}

test "the plot is drawn for the most extreme jobs" with test_tabs {
  play(() => {
    tab = stock_catalog().0.open_tab("/")
    for (distance, time) in [("10000", "0.0001"), ("0.001", "3600")] {
      tab.type("Distance mm", distance)
      tab.type("Time s", time)
      expect tab.count(css(".mark")) == 5 and not tab.screen().contains("Finish describing")
    }
  })
}

test "a curve's page rings it, at its two factors" with test_tabs {
  play(() => {
    ann = stock_catalog().0
    tab = ann.open_tab("/curves/{curve_id_of(ann, "Thirds")}")
    expect read_ring(tab) == "1.500 4.500"
  })
}

fn speaks_of_shade(tab: BrowserTab) -> Bool { tab.screen().contains("shade") }

test "the plot speaks of its blue shade only once a check has given it one" with test_tabs {
  play(() => {
    ann = joined("ann")
    id = add_curve(ann, "Harmonic", 1.5708, 4.9348)
    tab = ann.open_tab(each("/", "/curves/{id}"))
    expect tab.count(css(".mark")) == 1 and tab.count(css(".beaten-zone")) == 0
    expect not speaks_of_shade(tab)

    check_curve(senior("sue"), id)
    expect becomes_true(2s, () => tab.count(css(".beaten-zone")) == 1)
    expect tab.is_visible("Lower left is better. The blue shade is beaten.")
  })
}

test "where jerk counts there's no shade, and a curve that isn't smooth enough is a cross"
    with test_tabs {
  play(() => {
    job = Job {
      ..cam_pusher(each(:finite, :limit(30_000))),
      speed_limit: none,
      acceleration_limit: 75,
    }

    tab = open_job(standard_catalog().0, job)
    expect tab.count(css(".beaten-zone, .staircase")) == 0 and not speaks_of_shade(tab)
    expect tab.count(css(".mark.worth_considering")) == 6
    expect tab.texts(css(".mark.beaten")) == ["4-5-6-7 polynomial"]
    expect tab.texts(css(".mark:has(.cross)")).sorted()
      == ["2-3 polynomial", "Parabolic", "Simple harmonic"]
    expect tab.texts(css("figcaption span:has(> .key .cross)")) == ["Not smooth enough"]
    expect read_dot(tab, "Parabolic") == "1.200 36.000"
    expect tab.attribute(css(".mark [aria-label^=Cycloidal]"), "data-tip")
      == "Cycloidal: 1.2000 m/s and 56.5488 m/s², with a jerk of 5,329.5840 m/s³. "
        + "No checked curve beats it."

    tab.type("Jerk", "Any")
    expect speaks_of_shade(tab) and tab.count(css(".cross")) == 0
  })
}

// In square pixels, by the shoelace formula.
fn shaded_area(tab: BrowserTab) -> F64 {
  if tab.count(css(".beaten-zone")) == 0 { return 0.0 }
  corners = read_points(tab, ".beaten-zone")
  var doubled = 0.0
  for i, (x, y) in corners {
    (next_x, next_y) = corners[(i + 1) % corners.size]
    doubled += x * next_y - next_x * y
  }

  doubled.abs() / 2.0
}

test "whatever the checks and the limits, the plot speaks of a shade just when one can be seen"
    with test_tabs {
  set_time_limit(2m)
  play(() => {
    // In the first job, these peak at 0.5 m/s and 5 m/s², and at 0.375 m/s and 5.625 m/s².
    (ann, sue) = (joined("ann"), senior("sue"))
    for id in [add_curve(ann, "Parabolic", 2, 4), add_curve(ann, "Thirds", 1.5, 4.5)] {
      if each(false, true) { check_curve(sue, id) }
    }

    tab = ann.open_tab("/")
    for speed_limit in ["", "0.3", "0.375", "0.5"] {
      tab.type("Speed limit m/s", speed_limit)
      for acceleration_limit in ["", "4", "5", "5.625"] {
        tab.type("Acceleration limit m/s²", acceleration_limit)
        expect speaks_of_shade(tab) == (shaded_area(tab) >= 1.0)
      }
    }
  })
}
