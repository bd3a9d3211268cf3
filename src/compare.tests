// The screen that compares curves. Each figure here was worked out by hand.
import test_tabs { css }
import server/scenarios { becomes_true }
import ./curves
import ./main { play }
import ./testing/accounts { joined, senior }
import ./testing/catalogs {
  add_curve, as_seen, check_curve, curve_id_of, details_of, rewrite, stock_catalog,
}
import ./testing/screens { column, shortlist }

with scenarios

test "each curve is scaled to the job, and given its verdict" with test_tabs {
  play(() => {
    // Distance over time is 0.4 m/s, and over time squared it's 4 m/s².
    tab = stock_catalog().0.open_tab("/")
    tab.type("Distance mm", "40")
    tab.type("Time s", "0.1")
    tab.type("Speed limit m/s", "0.8")
    tab.type("Acceleration limit m/s²", "30")
    expect tab.texts(css("thead th"))[..4]
      == ["Curve", "Peak speed, m/s", "Peak acceleration, m/s²", "Peak jerk, m/s³"]
    expect column(tab, 1) == ["Harmonic", "Parabolic", "Thirds (unchecked)", "Cycloidal", "Steady"]
    expect column(tab, 2) == ["0.6284", "0.8000", "0.6000", "0.8000", "0.5102"]
    expect column(tab, 3) == ["19.7392", "16.0000", "18.0000", "25.1328", "32.0508"]
    expect column(tab, 4) == ["Not stated", "Infinite", "Not stated", "1,579.1360", "8,055.2280"]
    expect column(tab, 5)
      == ["Worth considering", "Worth considering", "Awaiting check", "Beaten", "Over a limit"]
    expect column(tab, 6)[3..] == ["Beaten by Parabolic", "Over the acceleration limit"]
    expect tab.texts(css("tr:has(.badge.primary) a")) == ["Harmonic", "Parabolic"]

    expect shortlist(tab) == ["Harmonic", "Parabolic"] and tab.is_visible("2 of 5")
    expect tab.texts(css(".gauge .number"))
      == ["0.6284 m/s", "19.7392 m/s²", "0.8000 m/s", "16.0000 m/s²"]
    expect tab.texts(css(".gauge small")) == [78, 65, 100, 53].map(it => "{it}% of the limit")
    expect tab.texts(css(".merit")) == ["Lowest speed", "Lowest acceleration"]
    expect tab.is_visible("1 curve that may suit is awaiting a check.")
    expect tab.attribute(css("li:last-child .gauge:last-child .bar > div"), "style")
      == "width: 53%;"

    tab.type("Speed limit m/s", "0.7999")
    expect shortlist(tab) == ["Harmonic"] and tab.texts(css(".merit")) == ["Lowest on both"]
  })
}

test "the table is sorted by the size of each peak jerk, and searched by it" with test_tabs {
  play(() => {
    tab = stock_catalog().0.open_tab("/")
    tab.click(css("th button", text: "Peak jerk, m/s³"))
    expect column(tab, 4)[..2] == ["246.7400", "1,258.6294"]
    for (typed, name) in [("246.74", "Cycloidal"), ("Infinite", "Parabolic")] {
      tab.type("Search", typed)
      expect becomes_true(2s, () => column(tab, 1) == [name])
    }
  })
}

test "a job can be timed by its cam, and outlasts a look at a curve" with test_tabs {
  play(() => {
    tab = stock_catalog().0.open_tab("/")
    tab.type("Timing", "By cam angle")
    expect tab.is_visible("Finish describing the job to compare curves.")
    expect tab.count(css("[inert] .shortlist")) == 1

    // That's 50 mm in a fifteenth of a second.
    tab.type("Cam angle °", "120")
    tab.type("Cam speed rpm", "300")
    expect tab.count(css(".results [inert]")) == 0
    tab.click(css(".shortlist a", text: "Parabolic"))
    tab.click("Compare")
    expect tab.texts(css(".gauge .number"))[4..] == ["1.5000 m/s", "45.0000 m/s²"]
  })
}

test "a job that's impossible, or that no curve can do, is explained" with test_tabs {
  play(() => {
    tab = stock_catalog().0.open_tab("/")
    tab.type("Speed limit m/s", "0.3")
    tab.type("Acceleration limit m/s²", "10")
    expect shortlist(tab).is_empty() and tab.screen().contains("No curve is within these limits.")
    expect column(tab, 6)[..2] == ["Over both limits", "Over the speed limit"]

    // Only Thirds fits these.
    tab.type("Speed limit m/s", "0.375")
    tab.type("Acceleration limit m/s²", "5.625")
    expect shortlist(tab).is_empty() and tab.is_visible("No checked curve is within these limits.")

    tab.type("Time s", "0")
    tab.focus("Distance mm")
    expect tab.is_visible("Enter a time above 0, up to 3,600 s.")
    tab.type("Timing", "By cam angle")
    expect not tab.screen().contains("Enter a time") and not tab.is_visible("Time s")
  })
}

test "an open comparison follows checks as they're given and lost" with test_tabs {
  play(() => {
    tab = joined("bo").open_tab("/")
    expect tab.is_visible("There are no curves to compare yet")
    (ann, sue) = stock_catalog()
    expect becomes_true(2s, () => shortlist(tab) == ["Steady", "Harmonic", "Parabolic"])
    check_curve(sue, curve_id_of(sue, "Thirds"))
    expect becomes_true(2s, () => shortlist(tab) == ["Steady", "Thirds", "Parabolic"])
    rewrite(ann, curve_id_of(ann, "Thirds"), details_of("Thirds", 1, 0))
    expect becomes_true(2s, () => shortlist(tab) == ["Steady", "Harmonic", "Parabolic"])
  })
}

test "the comparison downloads as a spreadsheet" with test_tabs {
  play(() => {
    tab = stock_catalog().0.open_tab("/")
    tab.click("Download")
    lines = tab.downloads()[0].text().replace("\"", "").lines().map(line => Text(line))
    expect lines.size == 6
    expect lines[5].starts_with(
      "Cycloidal,2.0000,6.2832,39.4784,0.5000,7.8540,246.7400,Checked,Beaten,"
    )
    expect lines[5].ends_with(",Beaten by Parabolic,50 mm in 0.2 s,None")
  })
}

test "the download has every curve's figures, status and verdict under their headings"
    with test_tabs {
  play(() => {
    tab = stock_catalog().0.open_tab("/")
    tab.type("Speed limit m/s", "0.5")
    tab.type("Acceleration limit m/s²", "9")
    tab.click("Download")
    text = tab.downloads()[0].text().replace("\"", "").replace("\u{feff}", "")
    (job, unbeaten) = ("50 mm in 0.2 s,0.5 m/s, 9 m/s²", "No checked curve beats it")
    expect text.lines().map(line => Text(line)) == [
      "Curve,Speed factor,Acceleration factor,Jerk factor,Peak speed (m/s),"
        + "Peak acceleration (m/s²),Peak jerk (m/s³),Status,Verdict,Why,Move,Limits",
      "Harmonic,1.5708,4.9348,Not stated,0.3927,6.1685,Not stated,Checked,Worth considering,"
        + "{unbeaten},{job}",
      "Parabolic,2.0000,4.0000,Infinite,0.5000,5.0000,Infinite,Checked,Worth considering,"
        + "{unbeaten},{job}",
      "Thirds,1.5000,4.5000,Not stated,0.3750,5.6250,Not stated,Awaiting check,Awaiting check,"
        + "Unbeaten, but not checked yet,{job}",
      "Cycloidal,2.0000,6.2832,39.4784,0.5000,7.8540,246.7400,Checked,Beaten,"
        + "Beaten by Parabolic,{job}",
      "Steady,1.2753,8.0127,201.3807,0.3189,10.0159,1258.6294,Checked,Over a limit,"
        + "Over the acceleration limit,{job}",
    ]
  })
}

test "the page is exact for the largest numbers that it accepts" with test_tabs {
  play(() => {
    ann = joined("ann")
    check_curve(senior("sue"), add_curve(ann, "Hammer", 999.9999, 999.9999, :factor(1_000)))
    tab = ann.open_tab("/")
    tab.type("Distance mm", "9999.999")
    tab.type("Timing", "By cam angle")
    tab.type("Cam angle °", "1")
    tab.type("Cam speed rpm", "20000")
    tab.type("Acceleration limit m/s²", "900000000000000")
    expect column(tab, 3) == ["143,999,971,200,001.4400"] and tab.is_visible("15% of the limit")
    tab.type("Distance mm", "10000")
    expect column(tab, 4) == ["17,280,000,000,000,000,000.0000"]
  })
}

test "a retired curve leaves the comparison, the queue and other curves' pages" with test_tabs {
  play(() => {
    (ann, sue) = stock_catalog()
    for name in ["Cycloidal", "Thirds"] {
      ann.send(Server.curves.retire(as_seen(ann, curve_id_of(ann, name))))
    }

    tab = sue.open_tab("/")
    expect column(tab, 1) == ["Steady", "Harmonic", "Parabolic"]
    expect tab.texts(css(".merit")) == ["Lowest speed", "In between", "Lowest acceleration"]
    tab.click(css(".mark [aria-label^=Parabolic] circle"))
    expect tab.texts(css(".standing p")) == ["Where jerk doesn't count, no checked curve beats it."]
    tab.click("To check")
    expect tab.is_visible("No curve is awaiting a check")
  })
}
