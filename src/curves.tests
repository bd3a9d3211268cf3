import tasks
import test_tabs { BrowserTab, css }
import server/scenarios { becomes_true, kill, start, wait }
import ../share/factors { Jerk }
import ./catalog
import ./checks
import ./main { play }
import ./standard_curves
import ./testing/accounts { joined, senior }
import ./testing/catalogs {
  add_curve, as_seen, check_curve, curve_id_of, details_of, name_is_taken, page_of, rewrite,
  set_jerk, standard_catalog,
}
import ./testing/races { Lag }

with scenarios

fn type_curve(tab: BrowserTab, name: Str, speed: Str, acceleration: Str) {
  tab.type("Name", name)
  tab.type("Speed factor", speed)
  tab.type("Acceleration factor", acceleration)
}

test "a designer records a curve, and a colleague reads it" with test_tabs {
  play(() => {
    tab = joined("ann").open_tab("/curves")
    tab.click("Record a curve")
    type_curve(tab, " Modified sine ", "1.7596", "5.528")
    tab.type("Notes", "Suits indexing drives.")
    tab.click("Record")
    expect tab.title() == "Modified sine"

    colleague = joined("bo").open_tab("/curves")
    expect colleague.texts(css("tbody a, .excerpt")) == ["Modified sine", "Suits indexing drives."]
    expect colleague.texts(css("tbody td"))[1..]
      == ["1.7596", "5.5280", "Not stated", "ann", "Awaiting check"]
    colleague.click("Modified sine")
    expect colleague.texts(css(".stats dd")) == ["1.7596", "5.5280", "Not stated"]
    expect colleague.is_visible("Suits indexing drives.")
    expect colleague.texts(css(".history p"))
      == ["ann recorded it as 1.7596 and 5.5280 (jerk: Not stated)"]
  })
}

test "a mistake in a new curve is explained, and nothing is saved" with test_tabs {
  play(() => {
    ann = joined("ann")
    _ = add_curve(ann, "Cubic", 1.5, 6)
    tab = ann.open_tab("/curves/new")
    for (name, speed, acceleration, message) in [
      ("Slow", "0.9999", "4", "Enter a speed factor from 1 to 1,000."),
      ("Fast", "1000.0001", "4", "Enter a speed factor from 1 to 1,000."),
      ("Harsh", "2", "1000.0001", "Enter an acceleration factor from 0 to 1,000."),
      ("Backward", "2", "-4", "Enter an acceleration factor from 0 to 1,000."),
      (" ", "2", "4", "Enter a name of up to 60 characters."),
      ("CUBIC ", "2", "4", "The catalog already has a curve with that name."),
    ] {
      type_curve(tab, name, speed, acceleration)
      tab.click("Record")
      expect tab.is_visible(message) and tab.value("Speed factor") == speed
    }

    expect ann.send(Server.catalog.list()).size == 1
  })
}

test "a second space doesn't make a taken name a new one" with test_tabs {
  play(() => {
    ann = joined("ann")
    _ = add_curve(ann, "Modified sine", 1.7596, 5.528)
    tab = ann.open_tab("/curves/new")
    type_curve(tab, "Modified  sine", "1.5", "6")
    tab.click("Record")
    expect tab.is_visible("The catalog already has a curve with that name.")
  })
}

test "a character that draws nothing doesn't make a taken name a new one" with test_tabs {
  play(() => {
    ann = joined("ann")
    ann.send(Server.standard_curves.record())
    mcv = curve_id_of(ann, "MCV 25")
    check_curve(senior("sue"), mcv)
    tab = ann.open_tab("/curves/{mcv}/edit")
    tab.type("Name", "Modified sine\u{200b}")
    tab.click("Save")
    expect tab.is_visible(name_is_taken)
    expect page_of(ann, mcv).entry.details.name == "MCV 25" and page_of(ann, mcv).status is :checked

    for name in ["Cyc\u{ad}loidal", "Cycloidal\u{200d}", "Cycloidal\u{2060}", "Cycloidal\u{fe0f}"] {
      expect add_curve(ann, name, 1.5, 6) fails e and e.message == name_is_taken
    }

    polydyne = add_curve(ann, "Poly\u{ad}dyne", 1.5, 6)
    expect page_of(ann, polydyne).entry.details.name == "Poly\u{ad}dyne"
    expect add_curve(ann, "polydyne", 1.5, 6) fails e and e.message == name_is_taken
  })
}

test "a name without its space is the same name, which only its own curve may take" {
  play(() => {
    ann = standard_catalog().0
    expect add_curve(ann, "MCV25", 1.5, 6) fails e and e.message == name_is_taken
    _ = add_curve(ann, "MCV 2.5", 1.5, 6)

    id = curve_id_of(ann, "MCV 25")
    rewrite(ann, id, Details { ..page_of(ann, id).entry.details, name: "MCV25" })
    expect curve_id_of(ann, "MCV25") == id and page_of(ann, id).status is :checked
    expect not ann.send(Server.standard_curves.is_any_missing())

    ann.send(Server.curves.retire(as_seen(ann, id)))
    expect add_curve(ann, "mcv 25", 1.5, 6) fails e
      and e.message == "The catalog already has a retired curve with that name."
  })
}

// A reader sees each of these as one space.
table Gap  | text: Str {
  space    | " "
  double   | "  "
  no_break | "\u{a0}"
  thin     | "\u{2009}"
  tab      | "\t"
  new_line | " \n"
}

data Respelling { gap: Gap, is_padded: Bool, is_shouted: Bool }

fn Respelling.of(self, name: Str) -> Text {
  edge = if @is_padded { @gap.text } else { "" }
  spaced = "{edge}{name.replace(" ", @gap.text)}{edge}"
  if @is_shouted { spaced.upper_ascii() } else { spaced }
}

test "however a name is spaced, no way of adding or renaming gives two curves that read alike" (
  first: Respelling,
  second: Respelling,
) {
  play(() => {
    ann = joined("ann")
    _ = add_curve(ann, first.of("Modified sine"), 1.7596, 5.528)
    twin = details_of(second.of("Modified sine"), 1.5, 6)
    expect ann.send(Server.curves.record(twin)) fails e and e.kind is :invalid
    expect rewrite(ann, add_curve(ann, "Cubic", 1.5, 6), twin) fails e and e.kind is :invalid

    ann.send(Server.standard_curves.record())
    names = ann.send(Server.catalog.list()).map(it => it.name.lower_ascii())
    expect names.filter(it => it.contains("modified") and it.contains("sine")) == ["modified sine"]
  })
}

// One of each kind of character that leaves no ink.
const blanks: List<Char> = [
  ' ', '\u{1}', '\u{7f}', '\u{ad}', '\u{34f}', '\u{180e}', '\u{200a}', '\u{200b}', '\u{200e}',
  '\u{2060}', '\u{2800}', '\u{3164}', '\u{fe0f}', '\u{feff}', '\u{fff9}', '\u{fffc}', '\u{1d159}',
  '\u{e0041}', '\u{e0100}',
]

// Each pair picks a place in a name, and a blank to put there.
type Disguise = List<(u8, u8)> where it.size <= 3

fn disguised(name: Str, disguise: Disguise) -> Text {
  var parts = List<Text>()
  for letter in name.chars { parts.push("{letter}") }
  for (place, blank) in disguise {
    parts.insert(Int(place) % (parts.size + 1), "{blanks[Int(blank) % blanks.size]}")
  }

  parts.join("")
}

test "whatever blanks are put in a name, it's free until it's used, and then it's taken" (
  first: Disguise,
  second: Disguise,
) {
  play(() => {
    ann = joined("ann")

    // An accent that a blank has parted from its letter is still drawn on it.
    _ = add_curve(ann, disguised("Came\u{301}e 2", first), 1.5, 6)
    twin = details_of(disguised("CAM\u{c9}E 2", second), 1.5, 6)
    expect ann.send(Server.curves.record(twin)) fails e and e.message == name_is_taken
    other = add_curve(ann, disguised("Camee 2", second), 1.5, 6)
    expect rewrite(ann, other, twin) fails e and e.message == name_is_taken

    _ = add_curve(ann, disguised("Cycloidal", first), 2, 6.2832)
    ann.send(Server.standard_curves.record())
    expect ann.send(Server.catalog.list()).count(it => it.factors.acceleration == 6.2832) == 1
  })
}

test "no character that Unicode calls invisible makes a new name, and each letter or digit does" {
  var db = State {}
  db.curves.insert("1", Curve(details_of("Cycloidal", 2, 6.2832), "ann"))
  for code in 0..0xe1000 {
    mark = Char.of(code) else continue
    is_invisible = unicode.is_default_ignorable(mark) or blanks.has(mark)
    if is_invisible or (code < 0x3000 and (unicode.is_letter(mark) or unicode.is_digit(mark))) {
      expect db.curves_named("Cyc{mark}loidal").is_empty() == not is_invisible
    }
  }
}

test "of three who give a curve the same name at once, in different spellings, one does" (
  lags: [Lag; 3],
) {
  set_time_limit(2m)
  play(() => {
    (ann, names) = (joined("ann"), ["MCV 25", "MCV25", "mcv 25\u{200b}"])
    replies = simulate(only: [], () => tasks.map_index(3, i => {
      wait(1ms * lags[i])
      ann.post_call(Server.curves.record(details_of(names[i], 1.5, 6)))
    }))

    expect replies.count(it => it.status() == 200) == 1
    expect replies.count(it => it.contains(name_is_taken)) == 2
  })
}

test "a look-alike letter from another alphabet makes a new name" {
  play(() => {
    ann = joined("ann")
    for name in ["Cycloidal", "\u{421}ycloidal"] { _ = add_curve(ann, name, 2, 6.2832) }
    expect ann.send(Server.catalog.list()).size == 2
  })
}

test "factors that no move could have get a warning, but are accepted" with test_tabs {
  play(() => {
    tab = joined("ann").open_tab("/curves/new")
    type_curve(tab, "Cubic", "1.5", "6")
    expect not tab.screen().contains("Is a factor mistyped?")
    tab.type("Acceleration factor", "0")
    expect tab.screen().contains("Is a factor mistyped?")
    tab.click("Record")
    expect tab.title() == "Cubic" and tab.screen().contains("Is a factor mistyped?")
  })
}

test "a speed factor that's mistyped as too high gets the warning too" with test_tabs {
  play(() => {
    // The cycloid's is 2. Reaching 3 and braking again at 6.2832 would overshoot the move.
    tab = joined("ann").open_tab("/curves/new")
    type_curve(tab, "Cycloidal", "3", "6.2832")
    expect tab.screen().contains("Is a factor mistyped?")
  })
}

test "a curve is recorded once whatever the network does, and outlasts a restart" with test_tabs {
  play(() => {
    ann = joined("ann")
    tab = ann.open_tab("/curves/new")
    type_curve(tab, "Cubic", "1.5", "6")
    tab.set_network(each(:lost_request(1), :lost_reply(1), :repeat(5s)))
    tab.click("Record")
    wait(45s)
    expect tab.title() == "Cubic"
    kill()
    start([])
    expect ann.send(Server.catalog.list()).map(it => it.name) == ["Cubic"]
  })
}

test "a curve's jerk is shown with its factors, wherever they are" with test_tabs {
  (option, shown) = each(("Infinite", "Infinite"), ("A jerk factor", "60.0000"))
  play(() => {
    tab = senior("sue").open_tab("/curves/new")
    expect not tab.is_visible("Jerk factor")
    type_curve(tab, "Quintic", "1.875", "5.7735")
    tab.type("Jerk", "A jerk factor")
    tab.type("Jerk factor", "60")
    tab.type("Jerk", option)
    tab.click("Record")
    expect tab.texts(css(".stats dd")) == ["1.8750", "5.7735", shown]
    expect tab.texts(css(".history p")) == ["sue recorded it as 1.8750 and 5.7735 (jerk: {shown})"]
    tab.click("To check")
    expect tab.texts(css(".queue dd")) == ["1.8750", "5.7735", shown]
    tab.click("Catalog")
    expect tab.texts(css("tbody td"))[1..4] == ["1.8750", "5.7735", shown]
  })
}

test "a jerk factor that's out of range is refused, until another jerk is picked" with test_tabs {
  play(() => {
    ann = joined("ann")
    tab = ann.open_tab("/curves/new")
    type_curve(tab, "Cycloidal", "2", "6.2832")
    tab.type("Jerk", "A jerk factor")
    for (typed, message) in [
      ("1000.0001", "Enter a jerk factor from 0 to 1,000."),
      ("39.47842", "at most 4 decimal places"),
      ("-1", "Enter a jerk factor from 0 to 1,000."),
      ("", "This is required."),
    ] {
      tab.type("Jerk factor", typed)
      tab.click("Record")
      expect tab.has_text(css(".field-error"), message)
    }

    expect ann.send(Server.catalog.list()).is_empty()
    tab.type("Jerk", "Infinite")
    expect tab.count(css(".field-error, .form-error")) == 0
    tab.click("Record")
    expect ann.send(Server.catalog.list()).map(it => it.factors.jerk) == [:infinite]
  })
}

test "a jerk factor below 32 gets a warning, but is accepted" with test_tabs {
  (typed, is_warned) = each(("0", true), ("31.9999", true), ("32", false), ("1000", false))
  play(() => {
    tab = senior("sue").open_tab("/curves/new")
    tab.type("Jerk", "A jerk factor")
    tab.type("Jerk factor", typed)
    expect tab.screen().contains("below 32") == is_warned
    type_curve(tab, "Gentle", "2", "8")
    tab.click("Record")
    expect tab.title() == "Gentle" and tab.screen().contains("below 32") == is_warned
    tab.click("To check")
    expect tab.screen().contains("below 32") == is_warned
  })
}

// ## Editing

test "stating a jerk warns first, removes the check and goes in the history" with test_tabs {
  play(() => {
    ann = joined("ann")
    id = add_curve(ann, "Cubic", 1.5, 6)
    check_curve(senior("sue"), id)
    tab = ann.open_tab("/curves/{id}/edit")
    expect not tab.screen().contains("removes the check")
    tab.type("Jerk", "Infinite")
    expect tab.screen().contains("removes the check")
    tab.click("Save")
    expect tab.is_visible("Awaiting check")
    expect tab.is_visible("ann changed the jerk from Not stated to Infinite")
  })
}

test "changing either factor warns first, and removes the check until it's renewed" with test_tabs {
  play(() => {
    (ann, sue) = (joined("ann"), senior("sue"))
    id = add_curve(ann, "Cubic", 1.5, 6)
    check_curve(sue, id)
    (label, typed, factors) = each(
      ("Speed factor", "1.5001", "1.5001 and 6.0000"),
      ("Acceleration factor", "5.9", "1.5000 and 5.9000"),
    )

    tab = ann.open_tab("/curves/{id}")
    tab.click("Edit")
    tab.type("Notes", "Simple.")
    expect not tab.screen().contains("removes the check")
    tab.type("Notes", "")
    tab.type(label, typed)
    expect tab.screen().contains("removes the check")
    tab.click("Save")
    expect tab.is_visible("Awaiting check")
    expect tab.is_visible("ann changed the factors from 1.5000 and 6.0000 to {factors}")

    // Putting the old number back doesn't bring the check back.
    rewrite(ann, id, details_of("Cubic", 1.5, 6))
    expect page_of(ann, id).status is :unchecked
    check_curve(sue, id)
    expect page_of(ann, id).status is :checked
  })
}

test "a new name or new notes keep the check, and saving no change makes no revision"
    with test_tabs {
  play(() => {
    ann = joined("ann")
    id = add_curve(ann, "Cubic", 1.5, 6)
    check_curve(senior("sue"), id)
    before = page_of(ann, id)
    rewrite(ann, id, details_of("Cubic ", 1.5, 6))
    expect page_of(ann, id) == before

    rewrite(ann, id, Details { ..details_of("CUBIC", 1.5, 6), notes: "Simple." })
    expect page_of(ann, id).status is :checked
    tab = ann.open_tab("/curves/{id}")
    expect tab.is_visible("ann renamed it from “Cubic” to “CUBIC”, and changed the notes")
    tab.click("See the change")
    expect tab.has_text(css(".history details"), "Simple.")
    expect tab.texts(css(".history details ins")) == ["Simple."]
  })
}

test "a senior can't check a factor that she set, even after someone changes the other" {
  play(() => {
    (ann, sue) = (joined("ann"), senior("sue"))
    id = add_curve(ann, "Cubic", 1.5, 6)
    rewrite(sue, id, each(details_of("Cubic", 1.6, 6), details_of("Cubic", 1.5, 7)))
    rewrite(ann, id, details_of("Cubic", 1.6, 7))
    expect check_curve(sue, id) fails e and e.message.starts_with("You set one of these factors")
    check_curve(senior("sam"), id)
  })
}

test "any change of jerk removes the check, and a new one needs another senior who has seen it" {
  jerks: List<Jerk> = [:not_stated, :infinite, :factor(60), :factor(60.0001)]
  (before, after) = (each(jerks), each(jerks))
  play(() => {
    (ann, sue, tia) = (joined("ann"), senior("sue"), senior("tia"))
    id = add_curve(ann, "Quintic", 1.875, 5.7735, before)
    check_curve(sue, id)
    stale = as_seen(sue, id)
    set_jerk(tia, id, after)
    expect (page_of(ann, id).status is :checked) == (after == before)
    if after == before { return }

    expect sue.send(Server.checks.give(stale)) fails e and e.code == "changed_elsewhere"
    rewrite(ann, id, details_of("Quintic", 1.9, 5.8, after))
    expect check_curve(tia, id) fails e and e.message.starts_with("You set one of these")
    check_curve(sue, id)
  })
}

test "a corrected curve stays its author's, and its corrector isn't offered the check"
    with test_tabs {
  play(() => {
    (ann, sue) = (joined("ann"), senior("sue"))
    id = add_curve(ann, "Cubic", 1.5, 6)
    rewrite(sue, id, details_of("Cubic", 1.6, 7))
    expect sue.send(Server.catalog.list()).map(it => it.author) == ["ann"]
    tab = sue.open_tab(each("/checks", "/curves/{id}"))
    expect tab.is_visible("Recorded by ann") and tab.screen().contains("You set one of these")
    expect not tab.is_visible("Mark Cubic as checked")
  })
}

test "a designer can't edit a colleague's curve, or give her own a name that's taken"
    with test_tabs {
  play(() => {
    bo = joined("bo")
    (anns, bos) = (add_curve(joined("ann"), "Cubic", 1.5, 6), add_curve(bo, "Parabolic", 2, 4))
    expect not bo.open_tab("/curves/{anns}").is_visible("Edit")
    expect rewrite(bo, anns, details_of("Cubic", 2, 4)) fails e and e.kind is :forbidden
    expect rewrite(bo, bos, details_of("Cubic", 2, 4)) fails e and e.message.contains("that name")
  })
}

test "a senior never checks factors that changed after she opened the page" with test_tabs {
  play(() => {
    (ann, sue) = (joined("ann"), senior("sue"))
    id = add_curve(ann, "Cubic", 1.5, 6)
    (tab, stale) = (sue.open_tab("/curves/{id}"), as_seen(sue, id))
    rewrite(ann, id, details_of("Cubic", 1.5, 0.6))
    expect sue.send(Server.checks.give(stale)) fails e and e.code == "changed_elsewhere"

    wait(2s)
    tab.click("Mark Cubic as checked")
    expect tab.screen().contains("has changed since") and page_of(ann, id).status is :unchecked
    tab.click("Mark Cubic as checked")
    expect page_of(ann, id).status is :checked
  })
}

test "an edit doesn't overwrite a colleague's until the person says so" with test_tabs {
  play(() => {
    (ann, sue) = (joined("ann"), senior("sue"))
    id = add_curve(ann, "Cubic", 1.5, 6)
    tab = ann.open_tab("/curves/{id}/edit")
    tab.type("Speed factor", "1.7")
    rewrite(sue, id, details_of("Cubic", 1.6, 6))
    tab.click("Save")
    expect page_of(ann, id).entry.details.factors.speed == 1.6
    tab.click("Keep mine")
    tab.click("Save")
    expect page_of(ann, id).entry.details.factors.speed == 1.7
  })
}

// ## Retiring and remarking

test "a retired curve can't be checked or edited, and once restored needs a new check"
    with test_tabs {
  play(() => {
    (ann, bo, sue) = (joined("ann"), joined("bo"), senior("sue"))
    id = add_curve(ann, "Cubic", 1.5, 6)
    check_curve(sue, id)
    expect bo.send(Server.curves.retire(as_seen(bo, id))) fails e and e.kind is :forbidden

    (tab, reader) = (ann.open_tab("/curves/{id}"), bo.open_tab("/curves/{id}"))
    expect reader.is_visible("Recorded by ann") and not reader.is_visible("Retire")
    tab.click("Retire")
    tab.click("Retire it")
    expect tab.is_visible("Retired") and tab.count(css(".standing, #plot")) == 0
    expect becomes_true(2s, () => reader.is_visible("Retired")) and not reader.is_visible("Restore")
    expect check_curve(sue, id) fails e and e.message == "This curve has been retired."
    expect rewrite(ann, id, details_of("Cubic", 2, 4)) fails e and e.kind is :forbidden
    expect add_curve(bo, "Cubic", 2, 4) fails e and e.message.contains("a retired curve")
    expect bo.send(Server.curves.restore(as_seen(bo, id))) fails e and e.kind is :forbidden

    tab.click("Restore")
    expect tab.is_visible("Awaiting check")
    expect tab.texts(css(".history p"))[..2] == ["ann restored it", "ann retired it"]
  })
}

test "anyone can remark on a curve, which doesn't stop a check that's under way" with test_tabs {
  play(() => {
    (ann, sue) = (joined("ann"), senior("sue"))
    id = add_curve(ann, "Cubic", 1.5, 6)
    seen = as_seen(sue, id)
    tab = joined("bo").open_tab("/curves/{id}")
    tab.type("Remark", "Which book is this from?")
    tab.click("Post")
    expect tab.is_visible("bo remarked") and tab.is_visible("Which book is this from?")
    sue.send(Server.checks.give(seen))
    expect ann.send(Server.curves.remark("nothing", "Hello")) fails e and e.kind is :not_found
  })
}
