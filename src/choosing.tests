// Choosing a curve for a saved job.
import calls { Seen }
import test_tabs { css }
import server/scenarios { wait }
import ../share/job { Job }
import ./checks
import ./curves
import ./jobs
import ./main { play }
import ./testing/accounts { joined }
import ./testing/catalogs {
  as_seen, check_curve, curve_id_of, details_of, rewrite, set_jerk, stock_catalog,
}
import ./testing/plots { read_ring }
import ./testing/saved_jobs { add_job, offer_of, timed_pusher }
import ./testing/screens { column, comes_to_say }

with scenarios

test "a designer is told of each thing that befalls the curve she chose" with test_tabs {
  play(() => {
    ((ann, sue), bo) = (stock_catalog(), joined("bo"))
    (job, harmonic) = (add_job(bo, timed_pusher), curve_id_of(bo, "Harmonic"))
    tab = bo.open_tab("/jobs/{job}")
    tab.click(css(".shortlist [aria-label='Choose Harmonic']"))
    expect comes_to_say(tab, "You chose Harmonic, which peaks at 0.6284 m/s and 19.7392 m/s².")
    expect comes_to_say(tab, "Peak jerk: Not stated.")
    expect comes_to_say(tab, "It's checked, within the limits and unbeaten.")
    expect read_ring(tab) == "0.628 19.739" and tab.count(css(".banner.good")) == 1

    check_curve(sue, curve_id_of(sue, "Thirds"))
    expect comes_to_say(tab, "Beaten by Thirds.")
    expect tab.count(css(".banner.good")) == 0 and tab.count(css(".banner.doubtful")) == 1
    sue.send(Server.checks.withdraw(as_seen(sue, harmonic), "I'm not sure of it."))
    expect comes_to_say(tab, "It has since lost its check.")
    rewrite(ann, harmonic, details_of("Harmonic", 1.4, 7.5))
    check_curve(sue, harmonic)
    expect comes_to_say(tab, "They were 1.5708 and 4.9348 when you chose it.")
    expect comes_to_say(tab, "0.5600 m/s and 30.0000 m/s²")
    rewrite(ann, harmonic, details_of("Harmonic", 1.4, 7.5001))
    expect comes_to_say(tab, "Over the acceleration limit.")
    ann.send(Server.curves.retire(as_seen(ann, harmonic)))
    expect comes_to_say(tab, "It has since been retired.")

    tab.click("My jobs")
    expect column(tab, 4) == ["Harmonic"] and column(tab, 5) == ["Retired"]
    tab.click("Pusher")
    tab.click("Clear choice")
    expect bo.send(Server.jobs.one(job)).choice is none
  })
}

test "only a checked curve within the limits can be chosen, though it may be beaten"
    with test_tabs {
  play(() => {
    (ann, sue) = stock_catalog()
    job = add_job(ann, timed_pusher)
    tab = ann.open_tab("/jobs/{job}")
    offered = css("tr:has([aria-label^=Choose]:enabled) a")
    expect tab.texts(offered) == ["Harmonic", "Parabolic", "Cycloidal"]
    tab.type("Distance mm", "39")
    expect tab.texts(offered).is_empty()

    expect ann.send(Server.jobs.choose(job, offer_of(ann, "Thirds"))) fails e
      and e.message == "Only a checked curve can be chosen."
    expect ann.send(Server.jobs.choose(job, offer_of(ann, "Steady"))) fails e
      and e.message == "That curve is over this job's limits."
    choosing = Server.jobs.choose(job, offer_of(ann, "Cycloidal"))
    expect sue.send(choosing) fails e and e.kind is :not_found
    ann.send(choosing)

    tab.click("Save changes")
    wait(1s)
    tab.click(css("td [aria-label='Choose Parabolic']"))
    expect comes_to_say(tab, "You chose Parabolic, which peaks at 0.7800 m/s and 15.6000 m/s².")
    expect comes_to_say(tab, "Peak jerk: Infinite.")
    tab.click(css("td [aria-label='Choose Cycloidal']"))
    expect comes_to_say(tab, "Peak jerk: 1,539.6576 m/s³.")
  })
}

test "a curve isn't chosen on the strength of peaks that are out of date" {
  play(() => {
    (ann, sue) = stock_catalog()
    (job, stale) = (add_job(ann, timed_pusher), offer_of(ann, "Harmonic"))
    rewrite(ann, curve_id_of(ann, "Harmonic"), details_of("Harmonic", 1.6, 5))
    check_curve(sue, curve_id_of(sue, "Harmonic"))
    for offer in [stale, offer_of(ann, "Harmonic", Job { ..timed_pusher, distance: 20 })] {
      expect ann.send(Server.jobs.choose(job, offer)) fails e and e.code == "changed_elsewhere"
    }
  })
}

test "her list of jobs has the newest first, and says how each choice stands" with test_tabs {
  play(() => {
    ann = stock_catalog().0
    for name in ["Parabolic", "Cycloidal"] {
      _ = add_job(ann, timed_pusher, "With {name}", choosing: name)
    }

    _ = add_job(ann, timed_pusher, "New")
    tab = ann.open_tab("/jobs")
    expect column(tab, 1) == ["New", "With Cycloidal", "With Parabolic"]
    expect column(tab, 5) == ["Undecided", "Beaten", "Still sound"]
  })
}

test "her list warns of new factors, a lost check and a limit, until she chooses again"
    with test_tabs {
  play(() => {
    (ann, sue) = stock_catalog()
    for name in ["Parabolic", "Harmonic", "Cycloidal"] {
      _ = add_job(ann, timed_pusher, "With {name}", choosing: name)
    }

    rewrite(ann, curve_id_of(ann, "Cycloidal"), details_of("Cycloidal", 2, 7.5001))
    sue.send(
      Server.checks.withdraw(as_seen(sue, curve_id_of(sue, "Harmonic")), "I'm not sure of it.")
    )
    rewrite(ann, curve_id_of(ann, "Parabolic"), details_of("Parabolic", 2, 4.1))
    check_curve(sue, curve_id_of(sue, "Parabolic"))
    tab = ann.open_tab("/jobs")
    expect column(tab, 5) == ["Over a limit", "No longer checked", "Factors changed"]

    tab.click("With Parabolic")
    tab.click(css("td [aria-label='Choose Parabolic']"))
    expect comes_to_say(tab, "It's checked, within the limits and unbeaten.")
  })
}

test "a new jerk costs a chosen curve only its check, if the job takes any jerk" with test_tabs {
  play(() => {
    (ann, sue) = stock_catalog()
    (job, harmonic) =
      (add_job(ann, timed_pusher, choosing: "Harmonic"), curve_id_of(ann, "Harmonic"))
    set_jerk(ann, harmonic, :infinite)
    tab = ann.open_tab("/jobs/{job}")
    expect comes_to_say(tab, "It has since lost its check.")
    check_curve(sue, harmonic)
    expect comes_to_say(tab, "It's checked, within the limits and unbeaten.")
    expect tab.texts(css("tr:has(.badge.success) a")) == ["Harmonic"]
  })
}

test "a page that's behind can't clear a newer choice" {
  play(() => {
    ann = stock_catalog().0
    job = add_job(ann, timed_pusher, choosing: "Harmonic")
    stale = Seen.of(ann.send(Server.jobs.one(job)))
    ann.send(Server.jobs.choose(job, offer_of(ann, "Parabolic")))
    expect ann.send(Server.jobs.clear_choice(stale)) fails e and e.code == "changed_elsewhere"
    expect ann.send(Server.jobs.one(job)).choice?.curve_id == curve_id_of(ann, "Parabolic")
  })
}
