// README.md's example, step by step.
import test_tabs { css, open_tab }
import server/scenarios { wait }
import ./main { play }
import ./testing/accounts { join_by_form, sign_in_by_form }
import ./testing/saved_jobs { type_cam_pusher }
import ./testing/screens { merits, shortlist }

test "a newcomer gets from an empty server to a job's five curves" with scenarios, test_tabs {
  play(() => {
    tab = open_tab("/")
    join_by_form(tab, "ann")
    tab.click("Add the standard curves")
    tab.click("Add them")
    tab.click("Sign out")
    sign_in_by_form(tab, "admin", "a-password")
    tab.click("To check (11)")
    for name in tab.texts(css(".queue h2")) {
      tab.click("Mark {name} as checked")
      wait(1s)
    }

    tab.click("Compare")
    type_cam_pusher(tab)
    tab.type("Jerk", "Finite")
    expect shortlist(tab)
      == ["MCV 25", "Modified sine", "3-4-5 polynomial", "Modified trapezoid", "Cycloidal"]
    expect merits(tab)
      == ["Lowest speed", "In between", "In between", "Lowest acceleration", "Lowest jerk"]
    expect tab.texts(css(".gauge .number")).chunks(3).map(it => it.join(", ")) == [
      "0.8873 m/s, 55.7487 m/s², 14,011.1910 m/s³",
      "1.0558 m/s, 49.7520 m/s², 9,377.9640 m/s³",
      "1.1250 m/s, 51.9615 m/s², 8,100.0000 m/s³",
      "1.2000 m/s, 43.9929 m/s², 8,292.5100 m/s³",
      "1.2000 m/s, 56.5488 m/s², 5,329.5840 m/s³",
    ]
  })
}
