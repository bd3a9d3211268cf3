// The jobs that tests use, and saving them in a scene.
import calls { Seen }
import test_tabs { BrowserTab }
import server/scenarios { TestClient }
import ../../share/choice { Choice }
import ../../share/job { AllowedJerk, CamTurn, Job }
import ../jobs { Duplicate, MyJob, Offer }
import ./catalogs { curve_id_of, page_of }

// This goes with `stock_catalog`. It multiplies the speed factors by 0.4, and the acceleration
// factors by 4.
pub const timed_pusher = Job { distance: 40, timing: :time(0.1), acceleration_limit: 30 }

// This goes with `standard_catalog`. It multiplies the speed factors by 0.6, the acceleration
// factors by 9 and the jerks by 135.
pub fn cam_pusher(jerk: AllowedJerk) -> Job {
  timing = CamTurn { angle: 120, speed: 300 }
  Job { distance: 40, timing: :cam(timing), speed_limit: 1.25, acceleration_limit: 60, jerk }
}

pub const finite_pusher = cam_pusher(:finite)

// This leaves Jerk as it is.
pub fn type_cam_pusher(tab: BrowserTab) {
  for (label, text) in [
    ("Distance mm", "40"),
    ("Timing", "By cam angle"),
    ("Cam angle °", "120"),
    ("Cam speed rpm", "300"),
    ("Speed limit m/s", "1.25"),
    ("Acceleration limit m/s²", "60"),
  ] {
    tab.type(label, text)
  }
}

// Returns the new job's id. `choosing` is the name of a curve to choose for it.
pub fn add_job(owner: TestClient, job: Job, name: Str = "Pusher", choosing: Str? = none) -> Text {
  id = owner.send(Server.jobs.add(job, name))
  if choosing is some(curve) {
    owner.send(Server.jobs.choose(id, offer_of(owner, curve, job)))
  }

  id
}

pub fn open_job(owner: TestClient, job: Job, name: Str = "Pusher") -> BrowserTab {
  owner.open_tab("/jobs/{add_job(owner, job, name)}")
}

pub fn jobs_of(owner: TestClient) -> List<MyJob> { owner.send(Server.jobs.list()) }

pub fn offer_of(reader: TestClient, name: Str, job: Job = timed_pusher) -> Seen<Offer> {
  entry = page_of(reader, curve_id_of(reader, name)).entry
  Seen.of(Offer { job, choice: Choice { curve_id: entry.id, factors: entry.details.factors } })
}

pub fn just_like(saved: MyJob) -> Seen<Duplicate> {
  Seen.of(Duplicate { job: saved.details.job, choice: saved.choice })
}

// This is for a job whose choice raises no concern.
pub fn duplicate(owner: TestClient, id: Str, name: Str) -> Text {
  owner.send(Server.jobs.duplicate(id, just_like(owner.send(Server.jobs.one(id))), name))
}
