// What a designer is told about whether her work was saved.
import test_tabs { BrowserTab, css }
import server/scenarios { TestClient, wait }
import ../share/job { Job }
import ./account { joined }
import ./checks { check_curve, senior }
import ./curves { add_curve }
import ./main { play }
import ./saved_job { NamedJob }
import ./jobs

with scenarios

// Returns the author of Harmonic, which is checked and is the catalog's only curve.
fn designer() -> TestClient {
  ann = joined("ann")
  check_curve(senior("sue"), add_curve(ann, "Harmonic", 1.5708, 4.9348))
  ann
}

// Every error and notice that's showing, whatever it says.
fn warnings(tab: BrowserTab) -> List<Text> {
  tab.texts(css("#notices, .form-error, .field-error")).filter(it => not it.is_blank())
}

fn saved_jobs(owner: TestClient) -> List<NamedJob> {
  owner.send(Server.jobs.list()).map(it => copy it.details)
}

fn peaks(tab: BrowserTab) -> List<Text> { tab.texts(css(".gauge .number")) }

const pusher = NamedJob { name: "Pusher", job: Job { distance: 40, timing: :time(0.1) } }

// Leaves the dialog open, with only Save left to press.
fn describe_pusher(tab: BrowserTab) {
  tab.type("Distance mm", "40")
  tab.type("Time s", "0.1")
  tab.click("Save as a job")
  tab.type("Name", "Pusher")
}

test "a saved job opens with no warning, and none turns up on other screens" with test_tabs {
  play(() => {
    tab = designer().open_tab("/")
    describe_pusher(tab)
    tab.click("Save")
    expect tab.title() == "Pusher" and peaks(tab) == ["0.6284 m/s", "19.7392 m/s²"]
    expect warnings(tab) == []

    tab.click("My jobs")
    expect warnings(tab) == []
    if each(true, false) {
      tab.click("Compare")
    } else {
      tab.back()
      tab.back()
    }

    expect tab.title() == "Compare curves" and warnings(tab) == []
  })
}

test "a job that's timed by its cam is saved on a phone with no warning" with test_tabs {
  play(() => {
    tab = designer().open_tab("/")
    tab.resize(390, 800)
    tab.type("Distance mm", "40")
    tab.type("Timing", "By cam angle")
    tab.type("Cam angle °", "120")
    tab.type("Cam speed rpm", "300")
    tab.type("Speed limit m/s", "1.25")
    tab.type("Acceleration limit m/s²", "60")
    tab.click("Save as a job")
    tab.type("Name", "Pusher")
    tab.click("Save")
    expect tab.title() == "Pusher" and peaks(tab) == ["0.9425 m/s", "44.4132 m/s²"]
    expect warnings(tab) == []

    tab.reload()
    expect warnings(tab) == [] and not tab.is_visible("Save changes")
  })
}

test "a save with the network down says so, loses nothing, and works later" with test_tabs {
  play(() => {
    ann = designer()
    tab = ann.open_tab("/")
    describe_pusher(tab)
    tab.set_network(:offline)
    tab.click("Save")
    wait(40s)

    // Behind the dialog, the message would be out of sight.
    expect tab.texts(css("dialog .form-error"))
      == ["The server can't be reached. Please try again."]
    expect ["Name", "Distance mm", "Time s"].map(it => tab.value(it)) == ["Pusher", "40", "0.1"]
    expect saved_jobs(ann) == []

    tab.set_network(:ok)
    tab.click("Save")
    expect tab.title() == "Pusher" and saved_jobs(ann) == [pusher]
    expect warnings(tab) == []
  })
}

test "a save whose first reply is lost makes one job, with no warning" with test_tabs {
  play(() => {
    ann = designer()
    tab = ann.open_tab("/")
    describe_pusher(tab)
    tab.set_network(:lost_reply(1))
    tab.click("Save")
    wait(10s)
    expect tab.title() == "Pusher" and saved_jobs(ann) == [pusher]
    expect warnings(tab) == []
  })
}

test "canceling a save keeps the numbers and the comparison, with no warning" with test_tabs {
  play(() => {
    ann = designer()
    tab = ann.open_tab("/")
    describe_pusher(tab)
    tab.click("Cancel")
    expect ["Distance mm", "Time s"].map(it => tab.value(it)) == ["40", "0.1"]
    expect peaks(tab) == ["0.6284 m/s", "19.7392 m/s²"] and saved_jobs(ann) == []
    expect warnings(tab) == []
  })
}
