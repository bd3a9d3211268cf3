// What a senior's open list of curves to check does as her colleagues work.
import test_tabs { BoundingBox, BrowserTab, css }
import server/scenarios { TestClient, wait }
import ./catalog
import ./checks
import ./curves
import ./main { play }
import ./testing/accounts { joined, senior }
import ./testing/catalogs { add_curve, as_seen, check_curve, curve_id_of, page_of, rewrite }
import ./testing/saved_jobs { open_job, timed_pusher }
import ./testing/screens { warnings }

with scenarios

// Ann records three curves, none of which beats another. Returns her, and the seniors Sue and Tom.
fn three_waiting() -> (TestClient, TestClient, TestClient) {
  ann = joined("ann")
  _ = add_curve(ann, "First", 1.5, 7)
  _ = add_curve(ann, "Second", 1.6, 6)
  _ = add_curve(ann, "Third", 1.7, 5.5)
  (ann, senior("sue"), senior("tom"))
}

fn cards(tab: BrowserTab) -> List<Text> { tab.texts(css(".queue h2")) }

fn pressable(tab: BrowserTab) -> List<Text> { tab.texts(css(".queue li:has(button) h2")) }

test "a curve that a colleague checks keeps its place, so a late press checks no other"
    with test_tabs {
  play(() => {
    (ann, sue, tom) = three_waiting()
    tab = sue.open_tab("/checks")
    tab.hover("Mark First as checked")
    check_curve(tom, curve_id_of(tom, "First"))
    wait(2s)
    tab.pointer_down()
    tab.pointer_up()
    expect ["Second", "Third"].all(it => page_of(ann, curve_id_of(ann, it)).status is :unchecked)
    expect cards(tab) == ["First", "Second", "Third"] and pressable(tab) == ["Second", "Third"]
    expect tab.has_text(css(".queue li:first-child"), "Checked by tom")
    expect tab.is_visible("To check (2)")
    tab.reload()
    expect cards(tab) == ["Second", "Third"]
  })
}

test "a retired curve keeps its place, a new one goes last, and her own check removes its card"
    with test_tabs {
  play(() => {
    (ann, sue, _) = three_waiting()
    tab = sue.open_tab("/checks")
    ann.send(Server.curves.retire(as_seen(ann, curve_id_of(ann, "First"))))
    _ = add_curve(ann, "Fourth", 1.8, 5)
    wait(2s)
    expect cards(tab) == ["First", "Second", "Third", "Fourth"]
    expect pressable(tab) == ["Second", "Third", "Fourth"]
    expect tab.has_text(css(".queue li:first-child"), "Retired")
    tab.click("Mark Third as checked")
    expect cards(tab) == ["First", "Second", "Fourth"] and tab.is_visible("To check (2)")
  })
}

test "opening the list again shows just what awaits a check" with test_tabs {
  way = each("by the menu", "from another screen", "by Back")
  play(() => {
    (_, sue, tom) = three_waiting()
    tab = sue.open_tab("/checks")
    check_curve(tom, curve_id_of(tom, "First"))
    wait(2s)
    if way != "by the menu" { tab.click("Catalog") }
    check_curve(tom, curve_id_of(tom, "Second"))
    wait(2s)
    if way == "by Back" { tab.back() } else { tab.click("To check (1)") }
    wait(2s)
    expect cards(tab) == ["Third"]
  })
}

test "a curve that she checked goes last if it comes back" with test_tabs {
  play(() => {
    (_, sue, tom) = three_waiting()
    tab = sue.open_tab("/checks")
    tab.click("Mark First as checked")
    tom.send(Server.checks.withdraw(as_seen(tom, curve_id_of(tom, "First")), "It's the wrong row."))
    wait(2s)
    expect cards(tab) == ["Second", "Third", "First"] and pressable(tab) == cards(tab)
  })
}

test "curves that come back keep their places, and her check in another tab removes a card"
    with test_tabs {
  play(() => {
    (ann, sue, tom) = three_waiting()
    (first, second) = (curve_id_of(ann, "First"), curve_id_of(ann, "Second"))
    tab = sue.open_tab("/checks")
    check_curve(tom, first)
    ann.send(Server.curves.retire(as_seen(ann, second)))
    wait(2s)
    expect tab.is_visible("To check (1)")

    tom.send(Server.checks.withdraw(as_seen(tom, first), "It's the wrong row."))
    ann.send(Server.curves.restore(as_seen(ann, second)))
    wait(2s)
    expect pressable(tab) == ["First", "Second", "Third"] and tab.is_visible("To check (3)")

    sue.open_tab("/curves/{second}").click("Mark Second as checked")
    wait(2s)
    expect cards(tab) == ["First", "Third"]
  })
}

test "a look at To check costs her nothing that she has typed in a job" with test_tabs {
  play(() => {
    tab = open_job(senior("sue"), timed_pusher)
    tab.type("Distance mm", "32")
    for _ in 0..2 { tab.click("To check") }
    tab.back()
    expect tab.value("Distance mm") == "32" and warnings(tab) == []
    tab.reload()
    expect tab.value("Distance mm") == "32" and warnings(tab) == []
  })
}

test "a card scrolls to new notes that don't fit, and takes its full height in a new width"
    with test_tabs {
  play(() => {
    (ann, sue, _) = three_waiting()
    tab = sue.open_tab("/checks")
    do_deed(:change_notes, curve_id_of(ann, "First"), ann, sue)
    wait(2s)
    about = css(".queue li:first-child .about")
    expect not shows_end_of_first_card(tab)
    tab.scroll_by(about, 0.0, 1000.0)
    expect shows_end_of_first_card(tab)
    tab.resize(360, 800)
    expect shows_end_of_first_card(tab)
      and tab.bounding_box(css(".queue li:first-child h2")).y >= tab.bounding_box(about).y
  })
}

fn shows_end_of_first_card(tab: BrowserTab) -> Bool {
  about = tab.bounding_box(css(".queue li:first-child .about"))
  last = tab.bounding_box(css(".queue li:first-child .about > :last-child"))
  last.y + last.height <= about.y + about.height
}

// ## Anything that a colleague can do

type Deed = check | withdraw | retire | restore | rename | change_notes | change_factors | record

// Each edit goes back and forth between a card that's short and one that's tall. A deed that the
// curve's status doesn't allow is left out.
fn do_deed(deed: Deed, id: Str, ann: TestClient, tom: TestClient) {
  (page, seen) = (page_of(tom, id), as_seen(tom, id))
  var details = copy page.entry.details
  match deed {
    :check => if page.allowed.has(:check) { check_curve(tom, id) }
    :withdraw => if page.status is :checked { tom.send(Server.checks.withdraw(seen, "No.")) }
    :retire => if page.status is not :retired { ann.send(Server.curves.retire(seen)) }
    :restore => if page.status is :retired { ann.send(Server.curves.restore(seen)) }
    :rename => details.name = if details.name.size < 50 { "{id} {"W".repeat(20)}" } else { id }
    :change_notes => details.notes = if details.notes == "" { "A line.\n".repeat(12) } else { "" }
    :change_factors => details.factors.acceleration = if details.factors.acceleration == 0 {
      9
    } else {
      0
    }
    :record => _ = add_curve(ann, "New {ann.send(Server.catalog.list()).size}", 2, 9)
  }

  if page.status is not :retired and details != page.entry.details { rewrite(ann, id, details) }
}

fn button_of(tab: BrowserTab, id: Str) -> BoundingBox? {
  button = css(".queue li:has(h2 a[href='/curves/{id}']) button")
  if tab.count(button) == 0 { none } else { tab.bounding_box(button) }
}

// Sue has the list open as each deed is done to the curve with that number, oldest first.
fn watch(steps: [(Deed, Size)], width: Int) {
  play(() => {
    (ann, sue, tom) = three_waiting()

    // Sue can't check First until Ann changes this factor. Third isn't in the list at first.
    var corrected = copy page_of(sue, curve_id_of(sue, "First")).entry.details
    corrected.factors.acceleration = 8
    rewrite(sue, curve_id_of(sue, "First"), corrected)
    check_curve(tom, curve_id_of(tom, "Third"))
    _ = add_curve(ann, "Fourth", 1.8, 5)

    tab = sue.open_tab("/checks")
    tab.resize(width, 800)
    var order: List<Text> = ["Second", "Fourth", "First"].map(it => curve_id_of(sue, it))
    var places = Map<Text, BoundingBox>()
    for id in order {
      if button_of(tab, id) is some(box) { places[id] = box }
    }

    for (deed, number) in steps {
      do_deed(deed, ann.send(Server.catalog.list())[number].id, ann, tom)
      wait(2s)
      waiting = sue.send(Server.catalog.waiting())
      order.append(waiting.map(it => copy it.entry.id).filter(id => not order.has(id)))
      expect cards(tab) == order.map(id => Text(page_of(sue, id).entry.details.name))
      for id in order {
        button = button_of(tab, id)
        expect (button is not none) == page_of(sue, id).allowed.has(:check)
        box = button else continue
        expect places.all((other, place) => other == id or not place.overlaps(box))
        expect places.get_or_insert(id, box).y == box.y
      }
    }
  })
}

type CurveNumber = Size where it < 4
type Steps = List<(Deed, CurveNumber)> where it.size <= 6

test "whatever her colleagues do, the list keeps its order and no button moves" (
  steps: Steps,
  is_phone: Bool,
) with test_tabs {
  set_time_limit(2m)
  watch(steps.map(((deed, number)) => (deed, Size(number))), if is_phone { 360 } else { 1280 })
}

test "no button moves as each thing is done to the first card, and to a curve that arrives"
    with test_tabs {
  set_time_limit(2m)
  edits: List<Deed> = [:change_notes, :rename, :change_factors, :record]
  deeds = edits + [Deed.check, :withdraw, :retire, :restore] + edits
  steps = deeds.map(it => (it, Size(1))) + deeds.map(it => (it, Size(2)))
  watch(steps + [(Deed.change_factors, Size(0))], each(360, 780, 1280))
}
