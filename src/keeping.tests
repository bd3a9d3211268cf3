// What Compare's form holds after a designer has been elsewhere, or has reloaded.
import test_tabs { BrowserTab, css, open_blank_tab, open_tab }
import server/scenarios
import ../share/job { Job }
import ./jobs
import ./main { play }
import ./testing/accounts { joined, sign_in_by_form }
import ./testing/catalogs { standard_catalog }
import ./testing/screens { shortlist }

with scenarios

table JobField       | label: Str                | first_text: Str | timing: Str? {
  distance           | "Distance mm"             | "50"            | none
  time               | "Time s"                  | "0.2"           | "By time"
  cam_angle          | "Cam angle °"             | ""              | "By cam angle"
  cam_speed          | "Cam speed rpm"           | ""              | "By cam angle"
  speed_limit        | "Speed limit m/s"         | ""              | none
  acceleration_limit | "Acceleration limit m/s²" | ""              | none
}

fn JobField.accepts(self, text: Str) -> Bool {
  if text.is_empty() { return self is :speed_limit | :acceleration_limit }
  text.to_float() is some(number) and number > 0.0
}

// She may leave a field with anything in it.
table Entry | typed: Str {
  whole     | "40"
  padded    | "2.50"
  blank     | ""
  too_low   | "0"
  no_number | "4o"
}

type Detour = by_link | there_and_back | reload | reload_elsewhere

data Step { field: JobField, entry: Entry, detours: List<Detour> } where detours.size <= 2

type Steps = List<Step> where it.size <= 4

fn make(tab: BrowserTab, detour: Detour) {
  if detour is :reload { return tab.reload() }
  tab.click("My jobs")
  if detour is :reload_elsewhere { tab.reload() }
  if detour is :there_and_back { tab.back() } else { tab.click("Compare") }
}

test "wherever a designer goes, each field of Compare stays as she left it" (steps: Steps)
    with test_tabs {
  set_time_limit(2m)
  play(() => {
    tab = joined("ann").open_tab("/")
    var texts = Map.of(JobField.all, it => (it, it.first_text)), timing: Str = "By time"
    for Step { field, entry, detours } in steps {
      timing = field.timing else timing
      tab.type("Timing", timing)
      tab.type(field.label, entry.typed)
      texts[field] = entry.typed
      for detour in detours { make(tab, detour) }
      expect tab.is_visible("Time s") == (timing == "By time")
      expect tab.texts(css("#notices")).all(it => it.is_blank())
    }

    for field, text in texts {
      tab.type("Timing", field.timing else timing)
      expect tab.value(field.label) == text
    }

    // Each timing's numbers still count as numbers, and its mistakes as mistakes.
    for chosen in ["By time", "By cam angle"] {
      tab.type("Timing", chosen)
      tab.click("Save as a job")
      is_valid =
        texts.all((field, text) => (field.timing else chosen) != chosen or field.accepts(text))
      expect tab.is_visible("Save this job") == is_valid
      if is_valid { tab.click("Cancel") }
    }
  })
}

test "wherever a designer goes, Compare keeps her jerk, and a limit that's hidden" (
  entry: Entry,
  detours: [Detour; 2],
  choices: [JerkChoice; 2],
) with test_tabs {
  set_time_limit(2m)
  play(() => {
    tab = joined("ann").open_tab("/")
    tab.type("Jerk", "A limit")
    tab.type("Jerk limit m/s³", entry.typed)
    for i, choice in choices {
      tab.type("Jerk", choice.label)
      make(tab, detours[i])
      expect tab.value("Jerk") == choice.name
      expect tab.texts(css("#notices")).all(it => it.is_blank())
    }

    tab.type("Jerk", "A limit")
    expect tab.value("Jerk limit m/s³") == entry.typed
    tab.click("Save as a job")
    expect tab.is_visible("Save this job") == (entry is :whole | :padded)
  })
}

test "a mistyped distance and a hidden jerk limit outlast a reload, and then give a shortlist"
    with test_tabs {
  play(() => {
    tab = standard_catalog().0.open_tab("/")
    tab.type("Jerk", "A limit")
    tab.type("Jerk limit m/s³", "500.0")
    tab.type("Jerk", "Finite")
    tab.type("Speed limit m/s", "2.50")
    tab.type("Distance mm", "4o")
    tab.reload()
    expect ["Distance mm", "Speed limit m/s", "Jerk"].map(it => tab.value(it))
      == ["4o", "2.50", "finite"]
    expect tab.count(css("[inert] .shortlist")) == 1
    expect tab.texts(css("#notices")).all(it => it.is_blank())

    tab.type("Distance mm", "40")
    tab.type("Jerk", "A limit")
    expect tab.value("Jerk limit m/s³") == "500.0" and tab.value("Time s") == "0.2"
    expect shortlist(tab)
      == ["Modified sine", "3-4-5 polynomial", "Modified trapezoid", "Cycloidal"]
    expect tab.texts(css(".gauge:last-child small"))
      == [69, 60, 61, 39].map(it => "{it}% of the limit")
  })
}

table JerkChoice | label: Str {
  any            | "Any"
  finite         | "Finite"
  limit          | "A limit"
}

// This is as the last release without jerks kept it.
const kept_before_jerks = `{"distance":{"shown":"40","plain":"40.000"},"is_by_cam":false,`
  + `"time":{"shown":"0.2","plain":"0.2000"},"cam_angle":{"shown":"","plain":""},`
  + `"cam_speed":{"shown":"","plain":""},"speed_limit":{"shown":"1.25","plain":"1.2500"},`
  + `"acceleration_limit":{"shown":"","plain":""}}`

test "a job that was kept before there were jerks comes back, and takes any" with test_tabs {
  play(() => {
    tab = joined("ann").open_tab("/jobs")
    tab.store(:local, "compare", kept_before_jerks)
    tab.visit("/")
    expect ["Distance mm", "Speed limit m/s", "Jerk"].map(it => tab.value(it))
      == ["40", "1.25", "any"]
  })
}

// This is as it was kept while a jerk that has a limit was stored as an object.
const kept_with_limit = `{"distance":{"shown":"50","plain":"50.000"},"is_by_cam":true,`
  + `"time":{"shown":"0.2","plain":"0.2000"},"cam_angle":{"shown":"060","plain":"60.00"},`
  + `"cam_speed":{"shown":"300","plain":"300.00"},"speed_limit":{"shown":"4o","plain":"invalid"},`
  + `"acceleration_limit":{"shown":"","plain":""},"jerk":{"limit":500.0000},`
  + `"jerk_limit":{"shown":"500.0","plain":"500.0000"}}`

test "a job that an earlier release kept with a jerk limit comes back, with its hidden time"
    with test_tabs {
  play(() => {
    ann = joined("ann")
    tab = ann.open_tab("/jobs")
    tab.store(:local, "compare", kept_with_limit)
    tab.visit("/")
    expect ["Cam angle °", "Speed limit m/s", "Jerk", "Jerk limit m/s³"].map(it => tab.value(it))
      == ["060", "4o", "limit", "500.0"]

    tab.type("Speed limit m/s", "")
    tab.type("Timing", "By time")
    tab.click("Save as a job")
    tab.type("Name", "Pusher")
    tab.click("Save")
    expect ann.send(Server.jobs.list())[0].details.job
      == Job { distance: 50, timing: :time(0.2), jerk: :limit(500) }
  })
}

test "a timing that she has gone back to is still chosen after a reload" with test_tabs {
  play(() => {
    tab = joined("ann").open_tab("/")
    tab.type("Timing", "By cam angle")
    make(tab, :there_and_back)
    tab.type("Timing", "By time")
    tab.reload()
    expect tab.value("Time s") == "0.2"
  })
}

test "a number that's kept with a decimal comma is saved as that number" with test_tabs {
  play(() => {
    (ann, tab) = (joined("ann"), open_blank_tab())
    tab.set_language("de-DE")
    tab.visit("/")
    sign_in_by_form(tab, "ann", "a-password")
    tab.type("Distance mm", "2,5")
    make(tab, :reload_elsewhere)
    expect tab.value("Distance mm") == "2,5"
    tab.click("Save as a job")
    tab.type("Name", "Pusher")
    tab.click("Save")
    expect ann.send(Server.jobs.list())[0].details.job == Job { distance: 2.5, timing: :time(0.2) }
  })
}

test "each tab keeps its own job, which outlasts the tab but not a sign-out" with test_tabs {
  play(() => {
    (_, _, first) = (joined("ann"), joined("bo"), open_tab("/"))
    sign_in_by_form(first, "ann", "a-password")
    first.type("Distance mm", "777")
    first.close()
    (tab, other) = (open_tab("/"), open_tab("/"))
    other.type("Distance mm", "888")
    tab.reload()
    expect tab.value("Distance mm") == "777"

    tab.click("Sign out")
    sign_in_by_form(tab, "bo", "a-password")
    expect tab.value("Distance mm") == "50" and not tab.screen().contains("777")
  })
}
