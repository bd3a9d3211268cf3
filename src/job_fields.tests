// How a job's numbers are written in its fields.
import calls { Edit }
import test_tabs { BrowserTab }
import server/scenarios { wait }
import ../share/job { Degrees, Job, Millimeters, Peak, Rpm, Seconds }
import ./jobs
import ./main { play }
import ./saved_job { NamedJob }
import ./testing/accounts { joined }
import ./testing/catalogs { stock_catalog }
import ./testing/saved_jobs { add_job, timed_pusher }

with scenarios

// The field has to hold exactly this number, with no zero at the end of its decimals.
fn expect_field<D: Decimal + Equal>(tab: BrowserTab, label: Str, number: D?) {
  text = tab.value(label)
  expect D.read(text) == number
  if text.has('.') { expect not text.ends_with("0") and not text.ends_with(".") }
}

fn expect_fields(tab: BrowserTab, job: Job) {
  expect_field<Millimeters>(tab, "Distance mm", job.distance)
  match job.timing {
    :time(time) => expect_field<Seconds>(tab, "Time s", time)
    :cam(turn) => {
      expect_field<Degrees>(tab, "Cam angle °", turn.angle)
      expect_field<Rpm>(tab, "Cam speed rpm", turn.speed)
    }
  }

  expect_field<Peak>(tab, "Speed limit m/s", job.speed_limit)
  expect_field<Peak>(tab, "Acceleration limit m/s²", job.acceleration_limit)
  expect tab.value("Jerk") == match job.jerk {
    :any => "any"
    :finite => "finite"
    :limit(_) => "limit"
  }

  if job.jerk is :limit(limit) { expect_field<Peak>(tab, "Jerk limit m/s³", limit) }
  expect not tab.is_visible("Save changes")
}

test "however a job gets into its fields, its numbers are exact and have no padding" (
  first: Job,
  second: Job,
) with test_tabs {
  play(() => {
    ann = joined("ann")
    id = add_job(ann, first)
    tab = ann.open_tab("/jobs/{id}")
    expect_fields(tab, first)

    tab.type("Distance mm", "")
    tab.click("Discard")
    expect_fields(tab, first)

    tab.click("Rename")
    tab.type("Name", "Lifter")
    tab.click("Save changes")
    expect_fields(tab, first)

    saved = ann.send(Server.jobs.one(id)).details
    expect saved.job == first
    _ = ann.send(Server.jobs.update(id, Edit.of(saved, NamedJob { ..saved, job: second })))
    wait(2s)
    expect_fields(tab, second)
  })
}

test "Compare begins with no padding, and leaves a half-typed number alone" with test_tabs {
  play(() => {
    // The plot has this run in Chromium, where a key's events come in their real order.
    tab = stock_catalog().0.open_tab("/")
    expect_fields(tab, Job { distance: 50, timing: :time(0.2) })
    var typed = "1"
    tab.type("Distance mm", typed)
    for character in [".", "0", "0", "5"] {
      tab.press_in("Distance mm", character)
      typed += character
      expect tab.value("Distance mm") == typed
    }
  })
}

test "two tabs' changes are merged with no padding, and only a real clash is asked about"
    with test_tabs {
  play(() => {
    ann = joined("ann")
    address = "/jobs/{add_job(ann, timed_pusher)}"
    (mine, other) = (ann.open_tab(address), ann.open_tab(address))
    mine.type("Distance mm", "45")
    other.type("Distance mm", "46")
    other.type("Time s", "2")
    other.click("Save changes")
    wait(2s)
    mine.click("Save changes")
    expect mine.count("Use theirs") == 1
    mine.click("Use theirs")
    expect_fields(mine, Job { ..timed_pusher, distance: 46, timing: :time(2) })
  })
}
