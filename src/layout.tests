import test_tabs { css }
import server/scenarios
import ./compare { stock_catalog }
import ./curves { add_curve }
import ./jobs { pusher }
import ./main { play }

test "every screen fits a phone and a tablet, even with the longest names"
    with scenarios, test_tabs {
  set_time_limit(2m)
  play(() => {
    sue = stock_catalog().1
    curve = add_curve(sue, "W".repeat(60), 1.2, 4)
    job = sue.send(Server.jobs.add(pusher, "W".repeat(80)))
    tab = sue.open_tab("/")
    tab.resize(each(360, 780), 800)
    for address in ["/", "/jobs", "/jobs/{job}", "/curves", "/curves/{curve}", "/checks"] {
      tab.visit(address)
      expect not tab.overflows_horizontally(css("html"))
      expect not tab.bounding_box("People").overlaps(tab.bounding_box("Your account"))
    }
  })
}
