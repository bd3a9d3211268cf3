// Opens a store that was written by the last release without jerks, which is commit d9a3ee4.
import test_tabs { BrowserTab, css }
import server/scenarios { becomes_true, wait }
import ./account { signed_in }
import ./checks { check_curve }
import ./choosing { comes_to_say }
import ./compare { column, id_of }
import ./curves { page_of, set_jerk }
import ./main { play_on }
import ./standard_curves

with scenarios

// In a scene, Ann recorded Harmonic, Sue checked it, and Ann chose it for Pusher.
const header: [u8] = embed "../test/before_jerks/state.0"
const journal: [u8] = embed "../test/before_jerks/state.1"
const journal_end: [u8] = embed "../test/before_jerks/state.end"
const repeats: [u8] = embed "../test/before_jerks/state.repeats"

fn play_upgraded(scene: fn()) {
  play_on(
    [
      ("data/state.0", header),
      ("data/state.1", journal),
      ("data/state.end", journal_end),
      ("data/state.repeats", repeats),
    ],
    () => {
      // Every scene numbers its calls alike, and the store remembers that one's for a day.
      wait(48h)
      scene()
    },
  )
}

test "an old curve keeps its check and its history, even once the standard curves are added"
    with test_tabs {
  play_upgraded(() => {
    ann = signed_in("ann")
    harmonic = id_of(ann, "Harmonic")
    before = page_of(ann, harmonic)
    ann.send(Server.standard_curves.record())
    expect page_of(ann, harmonic) == before

    tab = ann.open_tab("/curves/{harmonic}")
    expect tab.texts(css(".stats dd")) == ["1.5708", "4.9348", "Not stated"]
    expect tab.has_text(css(".banner"), "Checked by sue")
    expect tab.texts(css(".history p")) == ["sue checked", "ann recorded"].map(
      it => "{it} it as 1.5708 and 4.9348 (jerk: Not stated)"
    )
  })
}

test "an old job takes any jerk, and keeps its choice whatever it's then asked for" with test_tabs {
  play_upgraded(() => {
    (ann, sue) = (signed_in("ann"), signed_in("sue"))
    (list, tab) = (ann.open_tab("/jobs"), ann.open_tab("/jobs"))
    tab.click("Pusher")
    expect tab.value("Jerk") == "any" and list_says(list, "Still sound")

    tab.type("Jerk", "Finite")
    tab.click("Save changes")
    expect list_says(list, "Not smooth enough") and comes_to_say(tab, "Its jerk isn't stated.")

    tab.type("Jerk", "Any")
    tab.click("Save changes")
    set_jerk(ann, id_of(ann, "Harmonic"), :infinite)
    expect list_says(list, "No longer checked")
    check_curve(sue, id_of(ann, "Harmonic"))
    expect list_says(list, "Still sound")
  })
}

fn list_says(list: BrowserTab, words: Str) -> Bool {
  becomes_true(2s, () => column(list, 4) == ["Harmonic"] and column(list, 5) == [words])
}
