// What a senior's open list of curves to check does as her colleagues work.
import test_tabs { BrowserTab, css }
import server/scenarios { TestClient, wait }
import ./account { joined }
import ./checks { as_seen, check_curve, senior }
import ./compare { id_of }
import ./curves { add_curve, page_of }
import ./main { play }

with scenarios

// Ann records three curves, none of which beats another. Returns her, and the seniors Sue and Tom.
fn three_waiting() -> (TestClient, TestClient, TestClient) {
  ann = joined("ann")
  _ = add_curve(ann, "First", 1.5, 7)
  _ = add_curve(ann, "Second", 1.6, 6)
  _ = add_curve(ann, "Third", 1.7, 5.5)
  (ann, senior("sue"), senior("tom"))
}

fn cards(tab: BrowserTab) -> List<Text> { tab.texts(css(".queue h2")) }

fn pressable(tab: BrowserTab) -> List<Text> { tab.texts(css(".queue li:has(button) h2")) }

test "a curve that a colleague checks keeps its place, so a late press checks no other"
    with test_tabs {
  play(() => {
    (ann, sue, tom) = three_waiting()
    tab = sue.open_tab("/checks")
    tab.hover("Mark First as checked")
    check_curve(tom, id_of(tom, "First"))
    wait(2s)
    tab.pointer_down()
    tab.pointer_up()
    expect ["Second", "Third"].all(it => page_of(ann, id_of(ann, it)).status is :unchecked)
    expect cards(tab) == ["First", "Second", "Third"] and pressable(tab) == ["Second", "Third"]
    expect tab.has_text(css(".queue li:first-child"), "Checked by tom")
    expect tab.is_visible("To check (2)")
    tab.reload()
    expect cards(tab) == ["Second", "Third"]
  })
}

test "a retired curve keeps its place, a new one goes last, and her own check removes its card"
    with test_tabs {
  play(() => {
    (ann, sue, _) = three_waiting()
    tab = sue.open_tab("/checks")
    ann.send(Server.curves.retire(as_seen(ann, id_of(ann, "First"))))
    _ = add_curve(ann, "Fourth", 1.8, 5)
    wait(2s)
    expect cards(tab) == ["First", "Second", "Third", "Fourth"]
    expect pressable(tab) == ["Second", "Third", "Fourth"]
    expect tab.has_text(css(".queue li:first-child"), "Retired")
    tab.click("Mark Third as checked")
    expect cards(tab) == ["First", "Second", "Fourth"] and tab.is_visible("To check (2)")
  })
}
