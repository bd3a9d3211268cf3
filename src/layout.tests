import test_tabs { css }
import server/scenarios
import ../share/job { Job }
import ./curves
import ./jobs
import ./main { play }
import ./testing/catalogs { add_curve, as_seen, check_curve, stock_catalog }
import ./testing/saved_jobs { add_job, timed_pusher }

test "every screen fits a phone and a tablet, even with the longest names"
    with scenarios, test_tabs {
  set_time_limit(2m)
  play(() => {
    sue = stock_catalog().1
    curve = add_curve(sue, "W".repeat(60), 1.2, 4, :factor(1_000))
    job = sue.send(
      Server.jobs.add(Job { ..timed_pusher, jerk: :limit(900_000_000_000_000) }, "W".repeat(80))
    )
    tab = sue.open_tab("/")
    tab.resize(each(360, 780), 800)
    for address in [
      "/",
      "/jobs",
      "/jobs/{job}",
      "/curves",
      "/curves/{curve}",
      "/curves/{curve}/edit",
      "/checks",
    ] {
      tab.visit(address)
      expect not tab.overflows_horizontally(css("html"))
      expect not tab.bounding_box("People").overlaps(tab.bounding_box("Your account"))
    }
  })
}

test "a job's three buttons share a row on a phone, and Duplicate's dialog fits too"
    with scenarios, test_tabs {
  width = each(320, 360, 500)
  play(() => {
    ((ann, sue), curve_name) = (stock_catalog(), "W".repeat(60))
    curve = add_curve(ann, curve_name, 1.2, 4)
    check_curve(sue, curve)
    job = add_job(ann, timed_pusher, "W".repeat(80), choosing: curve_name)
    ann.send(Server.curves.retire(as_seen(ann, curve)))
    tab = ann.open_tab("/jobs/{job}")
    tab.resize(width, 800)
    boxes = ["Rename", "Duplicate", "Delete"].map(it => tab.bounding_box(it))
    expect boxes.all(it => it.y == boxes[0].y and it.x >= 0.0 and it.x + it.width <= F64(width))
    expect not boxes[0].overlaps(boxes[1]) and not boxes[1].overlaps(boxes[2])

    tab.click("Duplicate")
    for part in ["dialog", "dialog .alert"] { expect not tab.overflows_horizontally(css(part)) }
  })
}

test "a tablet shows each verdict and status without scrolling sideways" with scenarios, test_tabs {
  play(() => {
    tab = stock_catalog().0.open_tab("/")
    tab.resize(780, 800)
    for (address, marks) in [("/", "tbody .badge"), ("/curves", "tbody .status")] {
      tab.visit(address)
      boxes = tab.bounding_boxes(css(marks))
      expect boxes.size == 5 and boxes.all(it => it.x + it.width <= 750.0)
    }
  })
}
