import test_tabs { css, open_tab }
import server/scenarios { anonymous, wait }
import ./curves
import ./main { play }
import ./standard_curves
import ./testing/accounts { join_by_form, joined, senior }
import ./testing/catalogs { add_curve, as_seen, check_curve, curve_id_of, stock_catalog }
import ./testing/screens { column }

test "a visitor has to join to see the catalog, which starts empty" with scenarios, test_tabs {
  play(() => {
    expect anonymous().send(Server.catalog.list()) fails e and e.kind is :signed_out
    tab = open_tab("/curves")
    join_by_form(tab, "ann")
    expect tab.is_visible("No curves have been recorded yet.")
  })
}

test "the catalog is searched by its notes too, and filtered by status" with scenarios, test_tabs {
  play(() => {
    ann = joined("ann")
    ann.send(Server.standard_curves.record())
    check_curve(senior("sue"), curve_id_of(ann, "Cycloidal"))
    tab = ann.open_tab("/curves")
    expect not tab.is_visible("Add the standard curves")
    tab.type("Search", "conveyor")
    wait(1s)
    tab.click("MCV 50")
    tab.back()
    expect tab.texts(css("tbody a")) == ["MCV 50"] and column(tab, 6) == ["Awaiting check"]
    tab.visit("/curves?filter=status:checked")
    expect tab.texts(css("tbody a")) == ["Cycloidal"] and column(tab, 6) == ["Checked"]
  })
}

test "the catalog keeps a retired curve, and shows only a checked one in green"
    with scenarios, test_tabs {
  play(() => {
    ann = stock_catalog().0
    ann.send(Server.curves.retire(as_seen(ann, curve_id_of(ann, "Harmonic"))))
    tab = ann.open_tab("/curves")
    expect column(tab, 6) == ["Checked", "Retired", "Checked", "Checked", "Awaiting check"]
    expect tab.texts(css("tr:has(.success) a")) == ["Cycloidal", "Parabolic", "Steady"]
  })
}

test "the catalog is sorted by the size of each jerk factor, and searched by jerk"
    with scenarios, test_tabs {
  play(() => {
    ann = joined("ann")
    _ = add_curve(ann, "Cubic", 1.5, 6, :infinite)
    _ = add_curve(ann, "MCV 25", 1.4788, 6.1943, :factor(103.7866))
    _ = add_curve(ann, "Quintic", 1.875, 5.7735, :factor(60))
    tab = ann.open_tab("/curves")
    tab.click(css("th button", text: "Jerk factor"))
    expect column(tab, 4) == ["60.0000", "103.7866", "Infinite"]
    tab.type("Search", "Infinite")
    wait(1s)
    expect tab.texts(css("tbody a")) == ["Cubic"]
  })
}
