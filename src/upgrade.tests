// Opens stores that earlier releases wrote.
import test_tabs { BrowserTab, css }
import server/scenarios { becomes_true, wait }
import ./catalog
import ./curve { Details }
import ./main { play_on }
import ./people
import ./standard_curves
import ./testing/accounts { accept, person_id, signed_in }
import ./testing/catalogs {
  add_curve, check_curve, curve_id_of, name_is_taken, page_of, rewrite, set_jerk,
}
import ./testing/screens { column, comes_to_say }

with scenarios

fn play_upgraded(store: [(Str, [u8])], scene: fn()) {
  paths = store.map(((name, _)) => "data/{name}")
  var files = List<(Str, [u8])>()
  for i, (_, bytes) in store { files.push((paths[i], bytes)) }
  play_on(files, () => {
    // Every scene numbers its calls alike, and the store remembers that one's for a day.
    wait(48h)
    scene()
  })
}

// ## The last release without jerks, which is commit d9a3ee4

// In a scene, Ann recorded Harmonic, Sue checked it, and Ann chose it for Pusher.
const before_jerks = embed "../test/before_jerks/"

test "an old curve keeps its check and its history, even once the standard curves are added"
    with test_tabs {
  play_upgraded(before_jerks, () => {
    ann = signed_in("ann")
    harmonic = curve_id_of(ann, "Harmonic")
    before = page_of(ann, harmonic)
    ann.send(Server.standard_curves.record())
    expect page_of(ann, harmonic) == before

    tab = ann.open_tab("/curves/{harmonic}")
    expect tab.texts(css(".stats dd")) == ["1.5708", "4.9348", "Not stated"]
    expect tab.has_text(css(".banner"), "Checked by sue")
    expect tab.texts(css(".history p")) == ["sue checked", "ann recorded"].map(
      it => "{it} it as 1.5708 and 4.9348 (jerk: Not stated)"
    )
  })
}

test "an old job takes any jerk, and keeps its choice whatever it's then asked for" with test_tabs {
  play_upgraded(before_jerks, () => {
    (ann, sue) = (signed_in("ann"), signed_in("sue"))
    (list, tab) = (ann.open_tab("/jobs"), ann.open_tab("/jobs"))
    tab.click("Pusher")
    expect tab.value("Jerk") == "any" and list_says(list, "Still sound")

    tab.type("Jerk", "Finite")
    tab.click("Save changes")
    expect list_says(list, "Not smooth enough") and comes_to_say(tab, "Its jerk isn't stated.")

    tab.type("Jerk", "Any")
    tab.click("Save changes")
    set_jerk(ann, curve_id_of(ann, "Harmonic"), :infinite)
    expect list_says(list, "No longer checked")
    check_curve(sue, curve_id_of(ann, "Harmonic"))
    expect list_says(list, "Still sound")
  })
}

fn list_says(list: BrowserTab, words: Str) -> Bool {
  becomes_true(2s, () => column(list, 4) == ["Harmonic"] and column(list, 5) == [words])
}

// ## The last release that didn't save who an invitation is from, which is commit a58b4c4

// In a scene, Cy, an admin, invited Di as a senior. Ann recorded Cycloidal, and a second curve of
// that name with a soft hyphen in it. Sue checked both.
const before_inviters = embed "../test/before_inviters/"

const code_for_di = "252d6b79f176d28f196324ba3b0f47cn"

test "an old invitation is from nobody, and is left to expire unless its role is changed"
    with test_tabs {
  is_changed = each(false, true)
  play_upgraded(before_inviters, () => {
    admin = signed_in("admin")
    expect admin.open_tab("/people").is_visible("senior, invited")
    if is_changed {
      signed_in("cy").send(Server.people.set_role(person_id(admin, "di"), :admin))
    }

    admin.send(Server.people.set_disabled(person_id(admin, "cy"), true))
    expect accept(code_for_di) == not is_changed
  })
}

test "two old curves with one name keep their checks, and either can be edited or renamed" {
  name = each("Cycloidal", "Cyc\u{ad}loidal")
  play_upgraded(before_inviters, () => {
    ann = signed_in("ann")
    id = curve_id_of(ann, name)
    noted = Details { ..page_of(ann, id).entry.details, notes: "One of two." }
    rewrite(ann, id, noted)
    expect rewrite(ann, id, Details { ..noted, name: "CYCLOIDAL" }) fails e
      and e.message == name_is_taken
    expect add_curve(ann, "Cycloidal\u{200b}", 2, 7) fails e and e.message == name_is_taken

    rewrite(ann, id, Details { ..noted, name: "Cycloidal B" })
    expect curve_id_of(ann, "Cycloidal B") == id
    expect ann.send(Server.catalog.list()).map(it => it.status) == [:checked, :checked]
  })
}
