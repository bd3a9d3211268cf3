import server/access_test { Customer }
import server/scenarios { TestClient, anonymous }
import server/two_worlds
import ./checks
import ./curves
import ./jobs
import ./main { play }
import ./people
import ./testing/accounts { invited, joined, signed_in }
import ./testing/catalogs { add_curve, as_seen, check_curve, details_of, rewrite, set_jerk }
import ./testing/saved_jobs { duplicate, offer_of, timed_pusher }

// This fails if a user can see or change what's another's, or use what's only for staff. It finds
// each export by itself. What the app is meant to share is listed.
test "each route keeps users apart" with scenarios {
  set_time_limit(5m)
  access_test.run(play, set_up_users, [
    :shared("/_calls/account/join"),
    :shared("/_calls/reset/*"),
    :shared("/_calls/catalog/*"),
    :shared("/_calls/curves/remark"),
    :shared_input("POST /_calls/jobs/choose", "curve_id"),  // Anyone's curve may be chosen.
  ])
}

// The test above lets a `:shared` route send anything. This one plays a scene twice, changing only
// a secret, and fails if any route then sends an outsider something different.
test "only seniors can tell what a designer's email address is" with scenarios {
  set_time_limit(5m)
  two_worlds.run(play, worlds => {
    (admin, (bo, _)) = (signed_in("admin"), invited("bo"))
    _ = worlds.secretly_either(
      owner: admin,
      outsiders: [bo, anonymous()],
      () => admin.post_call(Server.people.invite("Ann", "ann@example.com", :designer)),
      () => admin.post_call(Server.people.invite("Ann", "amy@example.com", :designer)),
    )
  })
}

test "nobody else can tell that a designer has saved a job" with scenarios {
  set_time_limit(5m)
  two_worlds.run(play, worlds => {
    ann = joined("ann")
    _ = add_curve(ann, "Cubic", 1.5, 6)
    _ = worlds.secretly(
      owner: ann,
      outsiders: [invited("bo").0, signed_in("admin"), anonymous()],
      () => ann.post_call(Server.jobs.add(timed_pusher, "Pusher")),
    )
  })
}

// List what a lower role may use after `except`, so that a route that's added later is refused too.
const only_for_admins = """
  /_calls/people/* except /_calls/people/list /_calls/people/invite /_calls/people/withdraw
  /_calls/people/set_disabled
  """

const not_for_visitors = """
  /_calls/* except /_calls/account/join /_calls/account/sign_in /_calls/reset/* /_calls/sign_out
  """

// This is called for each of two users, on one server. If the test can't make an export work, it
// prints a line to add here, and a release waits for that.
fn set_up_users(name: Str) -> Customer {
  (user, signed_out, admin) = (joined(name), joined("old-{name}"), signed_in("admin"))
  expect signed_out.post("/_calls/sign_out", "").status() == 204
  ((senior, _), (leaver, leaver_id)) =
    (invited("senior-{name}", :senior), invited("left-{name}", :senior))
  use_catalog(name, user, senior)
  Customer {
    people: [user],
    staff: [copy admin, copy senior],  // They may see every user's data.
    staff_only: ["/_calls/people/*", "/_calls/checks/*"],
    refused: [
      (signed_out, "/_calls/account/my_name"),
      (anonymous(), not_for_visitors),
      (senior, only_for_admins),
    ],
    leavers: [(leaver, admin.new_call(Server.people.set_disabled(leaver_id, true)))],
  }
}

// These calls only work with what the caller has seen, so the test can't make them up.
fn use_catalog(name: Str, designer: TestClient, senior: TestClient) {
  id = add_curve(designer, "Curve of {name}", 1.5, 6)
  rewrite(designer, id, details_of("Curve of {name}", 2, 4))
  set_jerk(designer, id, :infinite)
  set_jerk(designer, id, :factor(60))
  check_curve(senior, id)
  job = designer.send(Server.jobs.add(timed_pusher, "Job of {name}"))
  _ = duplicate(designer, job, "Undecided job of {name}")
  designer.send(Server.jobs.choose(job, offer_of(designer, "Curve of {name}")))
  _ = duplicate(designer, job, "Decided job of {name}")
  senior.send(Server.checks.withdraw(as_seen(senior, id), "It needs another look."))
  designer.send(Server.curves.retire(as_seen(designer, id)))
  designer.send(Server.curves.restore(as_seen(designer, id)))
}
