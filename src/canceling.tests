// A dialog that's canceled has to leave the page as if it had never been opened.
import test_tabs { css }
import server/scenarios
import ./account { joined }
import ./checks { check_curve, senior }
import ./curves { add_curve }
import ./jobs { pusher }
import ./main { play }
import ./saving { warnings }
import ./smoothness { open_job }

with scenarios

type Screen = compare | job | curve

// Each button that opens a dialog beside a form.
table Opener     | screen: Screen | label: Str {
  save_as_job    | :compare       | "Save as a job"
  add_to_compare | :compare       | "Add the standard curves"
  duplicate      | :job           | "Duplicate"
  delete         | :job           | "Delete"
  add_to_job     | :job           | "Add the standard curves"
  retire         | :curve         | "Retire"
  withdraw       | :curve         | "Withdraw check"
}

test "whichever dialog is canceled, typing then outlasts a reload or a look away" with test_tabs {
  set_time_limit(2m)
  (opener, is_reloaded) = (each(Opener.all), each(true, false))
  play(() => {
    sue = senior("sue")
    tab = match opener.screen {
      :compare => sue.open_tab("/")
      :job => open_job(sue, pusher)
      :curve => {
        id = add_curve(joined("ann"), "Cubic", 1.5, 6)
        check_curve(sue, id)
        sue.open_tab("/curves/{id}")
      }
    }

    for is_escaped in [true, false] {
      tab.click(opener.label)
      expect tab.count(css("dialog[open]")) == 1
      if is_escaped { tab.press("escape") } else { tab.click("Cancel") }
    }

    field = if opener.screen is :curve { "Remark" } else { "Distance mm" }
    tab.type(field, "32")
    if is_reloaded {
      tab.reload()
    } else {
      tab.click("My jobs")
      tab.back()
    }

    expect tab.value(field) == "32" and warnings(tab) == []
  })
}
