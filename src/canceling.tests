// A dialog that's canceled has to leave the page as if it had never been opened.
import test_tabs { css, role }
import server/scenarios
import ./jobs
import ./main { play }
import ./testing/accounts { joined, senior }
import ./testing/catalogs { add_curve, check_curve }
import ./testing/saved_jobs { open_job, timed_pusher }
import ./testing/screens { warnings }

with scenarios

type Screen = compare | job | curve

// Each button that opens a dialog beside a form.
table Opener     | screen: Screen | label: Str {
  save_as_job    | :compare       | "Save as a job"
  add_to_compare | :compare       | "Add the standard curves"
  duplicate      | :job           | "Duplicate"
  delete         | :job           | "Delete"
  add_to_job     | :job           | "Add the standard curves"
  retire         | :curve         | "Retire"
  withdraw       | :curve         | "Withdraw check"
}

test "whichever dialog is canceled, typing then outlasts a reload or a look away" with test_tabs {
  set_time_limit(2m)
  (opener, is_reloaded) = (each(Opener.all), each(true, false))
  play(() => {
    sue = senior("sue")
    tab = match opener.screen {
      :compare => sue.open_tab("/")
      :job => open_job(sue, timed_pusher)
      :curve => {
        id = add_curve(joined("ann"), "Cubic", 1.5, 6)
        check_curve(sue, id)
        sue.open_tab("/curves/{id}")
      }
    }

    for is_escaped in [true, false] {
      tab.click(opener.label)
      expect tab.count(css("dialog[open]")) == 1
      for name in ["Name", "Reason"].filter(it => tab.count(role(:field, it)) == 1) {
        tab.type(name, "No")
      }

      if is_escaped { tab.press("escape") } else { tab.click("Cancel") }
    }

    field = if opener.screen is :curve { "Remark" } else { "Distance mm" }
    tab.type(field, "32")
    if is_reloaded {
      tab.reload()
    } else {
      tab.click("My jobs")
      tab.back()
    }

    expect tab.value(field) == "32" and warnings(tab) == []
  })
}

test "Delete and Retire do nothing if they're canceled, and Cancel has the focus" with test_tabs {
  play(() => {
    ann = joined("ann")
    curve = ann.open_tab("/curves/{add_curve(ann, "Cubic", 1.5, 6)}")
    for (tab, label) in [(open_job(ann, timed_pusher), "Delete"), (curve, "Retire")] {
      tab.click(label)
      expect tab.is_focused("Cancel")
      tab.press("enter")
      expect tab.is_focused(label)
      tab.reload()
      expect tab.is_visible(label)
    }
  })
}

test "Delete is stopped once if the job changes while she's being asked" with test_tabs {
  play(() => {
    ann = joined("ann")
    tab = open_job(ann, timed_pusher)
    tab.click("Delete")
    other_tab = ann.open_tab(tab.address())
    other_tab.type("Distance mm", "32")
    other_tab.click("Save changes")
    scenarios.wait(2s)
    tab.click("Delete it")
    expect tab.screen().contains("has changed since") and ann.send(Server.jobs.list()).size == 1
    tab.click("Delete")
    tab.click("Delete it")
    expect tab.is_visible("You haven't saved a job yet") and warnings(tab) == []
  })
}
