import test_tabs { css }
import server/scenarios
import ../share/job { Job }
import ./compare { stock_catalog }
import ./curves { add_curve }
import ./jobs { pusher }
import ./main { play }

test "every screen fits a phone and a tablet, even with the longest names"
    with scenarios, test_tabs {
  set_time_limit(2m)
  play(() => {
    sue = stock_catalog().1
    curve = add_curve(sue, "W".repeat(60), 1.2, 4, :factor(1_000))
    job = sue.send(
      Server.jobs.add(Job { ..pusher, jerk: :limit(900_000_000_000_000) }, "W".repeat(80))
    )
    tab = sue.open_tab("/")
    tab.resize(each(360, 780), 800)
    for address in [
      "/",
      "/jobs",
      "/jobs/{job}",
      "/curves",
      "/curves/{curve}",
      "/curves/{curve}/edit",
      "/checks",
    ] {
      tab.visit(address)
      expect not tab.overflows_horizontally(css("html"))
      expect not tab.bounding_box("People").overlaps(tab.bounding_box("Your account"))
    }
  })
}

test "a tablet shows each verdict and status without scrolling sideways" with scenarios, test_tabs {
  play(() => {
    tab = stock_catalog().0.open_tab("/")
    tab.resize(780, 800)
    for (address, marks) in [("/", "tbody .badge"), ("/curves", "tbody .status")] {
      tab.visit(address)
      boxes = tab.bounding_boxes(css(marks))
      expect boxes.size == 5 and boxes.all(it => it.x + it.width <= 750.0)
    }
  })
}
