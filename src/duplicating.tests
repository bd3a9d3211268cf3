// Duplicating a saved job.
import calls { Edit, Seen }
import tasks
import server/scenarios { TestClient, kill, start, wait }
import ../share/choice { Choice }
import ../share/job { Job }
import ./account { signed_in }
import ./checks { Lag, as_seen, check_curve }
import ./choosing { offer_of }
import ./compare { id_of }
import ./curves { details_of, rewrite, set_jerk }
import ./jobs { Duplicate, MyJob }
import ./main { play }
import ./saved_job { NamedJob }
import ./smoothness { cam_pusher, standard_catalog }

with scenarios

const pusher = cam_pusher(:finite)

// Returns Ann, Sue and the id of Ann's Pusher, for which she has chosen Modified sine.
fn with_pusher() -> (TestClient, TestClient, Text) {
  (ann, sue) = standard_catalog()
  id = ann.send(Server.jobs.add(pusher, "Pusher"))
  ann.send(Server.jobs.choose(id, offer_of(ann, "Modified sine", pusher)))
  (ann, sue, id)
}

fn just_like(saved: MyJob) -> Seen<Duplicate> {
  Seen.of(Duplicate { job: saved.details.job, choice: saved.choice })
}

// This is for a job whose choice raises no concern.
pub fn duplicate(owner: TestClient, id: Str, name: Str) -> Text {
  owner.send(Server.jobs.duplicate(id, just_like(owner.send(Server.jobs.one(id))), name))
}

fn jobs_of(owner: TestClient) -> List<MyJob> { owner.send(Server.jobs.list()) }

test "a duplicate has its job's numbers and choice, comes first, and outlasts a restart" {
  play(() => {
    (ann, _, id) = with_pusher()
    original = ann.send(Server.jobs.one(id))
    new_id = duplicate(ann, id, "Fast pusher")
    kill()
    start([])
    details = NamedJob { name: "Fast pusher", job: pusher }
    expect jobs_of(ann) == [MyJob { id: new_id, details, choice: original.choice }, original]
  })
}

test "anyone else who tries to duplicate a job is refused as if it had never existed" {
  play(() => {
    (ann, sue, id) = with_pusher()
    original = ann.send(Server.jobs.one(id))
    for other in [sue, signed_in("admin")] {
      for tried in [copy id, "never-existed"] {
        expect other.send(Server.jobs.duplicate(tried, just_like(original), "Mine")) fails e
          and e.kind is :not_found
          and e.message == "You have no such job. It may have been deleted."
      }

      expect jobs_of(other) == []
    }

    expect jobs_of(ann) == [original]
  })
}

// Each way in which a job comes to have a curve that couldn't be chosen now.
type Setback = retired | check_withdrawn | factors_unchecked | over_limit | not_smooth

fn suffer(setback: Setback, ann: TestClient, sue: TestClient) {
  sine = id_of(ann, "Modified sine")
  match setback {
    :retired => ann.send(Server.curves.retire(as_seen(ann, sine)))
    :check_withdrawn => sue.send(Server.checks.withdraw(as_seen(sue, sine), "I'm not sure of it."))
    :factors_unchecked => rewrite(ann, sine, details_of("Modified sine", 1.75, 5.5, :factor(70)))

    // That's 60.0003 m/s².
    :over_limit => rewrite(ann, sine, details_of("Modified sine", 1.75, 6.6667, :factor(70)))
    :not_smooth => set_jerk(ann, sine, :infinite)
  }

  if setback is :over_limit | :not_smooth { check_curve(sue, sine) }
}

test "a duplicate can't be given a curve that couldn't be chosen, though its job keeps that" {
  setback = each(Setback.all)
  play(() => {
    (ann, sue, id) = with_pusher()
    original = ann.send(Server.jobs.one(id))
    suffer(setback, ann, sue)
    for choice in [original.choice, some(offer_of(ann, "Modified sine").value.choice)] {
      forced = Server.jobs.duplicate(id, Seen.of(Duplicate { job: pusher, choice }), "Copy")
      expect ann.send(forced) fails e and e.code == "changed_elsewhere"
    }

    undecided = Seen.of(Duplicate { job: pusher, choice: none })
    new_id = ann.send(Server.jobs.duplicate(id, undecided, "Copy"))
    details = NamedJob { name: "Copy", job: pusher }
    expect jobs_of(ann) == [MyJob { id: new_id, details, choice: none }, original]
  })
}

test "duplicates that race with an edit or a delete each have the job as it was, or add nothing" (
  lags: [Lag; 3],
  is_deleting: Bool,
) {
  set_time_limit(2m)
  play(() => {
    (ann, _, id) = with_pusher()
    original = ann.send(Server.jobs.one(id))
    shorter = NamedJob { name: "Pusher", job: Job { ..pusher, distance: 20 } }
    new_ids = simulate(only: [], () => tasks.map_index(3, i => {
      wait(1ms * lags[i])
      if i > 0 {
        return some(ann.send(Server.jobs.duplicate(id, just_like(original), "Copy")) catch e {
          expect if is_deleting { e.kind is :not_found } else { e.code == "changed_elsewhere" }
          return none
        })
      }

      if is_deleting {
        ann.send(Server.jobs.delete(Seen.of(original)))
      } else {
        _ = ann.send(Server.jobs.update(id, Edit.of(original.details, shorter)))
      }

      none
    })).filter_map(it => it)

    details = NamedJob { name: "Copy", job: pusher }
    var expected = new_ids.sorted().reversed().map(it => MyJob { ..original, id: it, details })
    if not is_deleting { expected.push(MyJob { ..original, details: shorter }) }
    expect jobs_of(ann) == expected
  })
}
