import test_tabs { css }
import server/scenarios { kill, start }
import ./main { play }
import ./testing/accounts { joined, signed_in }
import ./testing/catalogs { stock_catalog }
import ./testing/saved_jobs { add_job, timed_pusher }
import ./testing/screens { column }

with scenarios

test "a designer saves a job, changes it after a restart, and deletes it" with test_tabs {
  play(() => {
    ann = stock_catalog().0
    tab = ann.open_tab("/")
    tab.type("Speed limit m/s", "0.45")
    tab.click("Save as a job")
    tab.type("Name", "Carton pusher")
    tab.click("Save")
    expect tab.title() == "Carton pusher" and tab.is_visible("2 of 5")

    kill()
    start([])
    tab.visit("/jobs")
    expect tab.texts(css("tbody td"))[..3] == ["Carton pusher", "50 mm in 0.2 s", "0.45 m/s"]
    tab.click("Carton pusher")
    tab.type("Time s", "2")
    expect tab.is_visible("3 of 5")
    tab.click("Discard")
    expect tab.is_visible("2 of 5")

    tab.type("Timing", "By cam angle")
    tab.type("Cam angle °", "90")
    tab.type("Cam speed rpm", "60")
    tab.type("Acceleration limit m/s²", "100")
    tab.click("Save changes")
    expect column(tab, 3)[..3] == ["6.4102", "3.9479", "3.2000"]
    tab.click("My jobs")
    expect tab.texts(css("tbody td"))[1..3] == ["50 mm in 90° at 60 rpm", "0.45 m/s, 100 m/s²"]

    tab.click("Carton pusher")
    tab.click("Rename")
    tab.type("Name", "Old pusher")
    tab.click("Save changes")
    expect tab.title() == "Old pusher"
    tab.click("Delete")
    tab.click("Delete it")
    expect tab.is_visible("You haven't saved a job yet")
  })
}

test "nobody else can read, change or delete a job, not even an admin" {
  play(() => {
    ann = joined("ann")
    id = add_job(ann, timed_pusher)
    job = ann.send(Server.jobs.one(id))
    renaming = Edit.of(job.details, NamedJob { ..job.details, name: "Mine" })
    for other in [joined("bo"), signed_in("admin")] {
      expect other.send(Server.jobs.list()).is_empty()
      expect other.send(Server.jobs.one(id)) fails e and e.kind is :not_found
      expect other.send(Server.jobs.update(id, renaming)) fails e and e.kind is :not_found
      expect other.send(Server.jobs.delete(Seen.of(job))) fails e and e.kind is :not_found
    }
  })
}

test "a page that's behind can't overwrite or delete a job" {
  play(() => {
    ann = joined("ann")
    id = add_job(ann, timed_pusher)
    stale = ann.send(Server.jobs.one(id))
    [first, second] = ["Lifter", "Folder"].map(name => Edit.of(stale.details, NamedJob {
      name,
      job: timed_pusher,
    })) else never

    _ = ann.send(Server.jobs.update(id, first))
    expect ann.send(Server.jobs.update(id, second)) fails e and e.code == "changed_elsewhere"
    expect ann.send(Server.jobs.delete(Seen.of(stale))) fails e and e.code == "changed_elsewhere"
  })
}
