// What Compare's form holds after a designer has been elsewhere, or has reloaded.
import test_tabs { BrowserTab, css }
import server/scenarios
import ./account { joined }
import ./main { play }

with scenarios

table JobField       | label: Str                | first_text: Str | timing: Str? {
  distance           | "Distance mm"             | "50"            | none
  time               | "Time s"                  | "0.2"           | "By time"
  cam_angle          | "Cam angle °"             | ""              | "By cam angle"
  cam_speed          | "Cam speed rpm"           | ""              | "By cam angle"
  speed_limit        | "Speed limit m/s"         | ""              | none
  acceleration_limit | "Acceleration limit m/s²" | ""              | none
}

// She may leave a field with anything in it.
table Entry | typed: Str {
  whole     | "40"
  padded    | "2.50"
  blank     | ""
  too_low   | "0"
  no_number | "4o"
}

type Detour = by_link | there_and_back | reload | reload_elsewhere

data Step { field: JobField, entry: Entry, detours: List<Detour> } where detours.size <= 2

type Steps = List<Step> where it.size <= 4

fn make(tab: BrowserTab, detour: Detour) {
  if detour is :reload { return tab.reload() }
  tab.click("My jobs")
  if detour is :reload_elsewhere { tab.reload() }
  if detour is :there_and_back { tab.back() } else { tab.click("Compare") }
}

test "wherever a designer goes, each field of Compare stays as she left it" (steps: Steps)
    with test_tabs {
  set_time_limit(2m)
  play(() => {
    tab = joined("ann").open_tab("/")
    var texts = Map.of(JobField.all, it => (it, it.first_text)), timing: Str = "By time"
    for Step { field, entry, detours } in steps {
      timing = field.timing else timing
      tab.type("Timing", timing)
      tab.type(field.label, entry.typed)
      texts[field] = entry.typed
      for detour in detours { make(tab, detour) }
      expect tab.is_visible("Time s") == (timing == "By time")
      expect tab.texts(css("#notices")).all(it => it.is_blank())
    }

    for field, text in texts {
      tab.type("Timing", field.timing else timing)
      expect tab.value(field.label) == text
    }
  })
}
