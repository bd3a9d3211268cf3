// Keeps Compare's form on the device as it was typed, until she signs out. Each tab has its own
// job, and a new tab begins with the latest, so closing one loses nothing.
import editing { Draft }
import json { Json }
import page { StorageArea }
import ../../share/job { AllowedJerk, CamTurn, Job }
import ./job_numbers { JobNumber, Spelling }

type JerkChoice = any | finite | limit

data KeptJob { is_by_cam: Bool, jerk: JerkChoice, numbers: Map<JobNumber, Spelling> }

KeptJob is Json

const storage_key = "compare"
const areas: [StorageArea] = [:session, :local]

pub fn keep(job: Draft<Job>) {
  earlier = stored()
  text = json.encode(KeptJob {
    is_by_cam: job.timing.cam.is_on(),
    jerk: JerkChoice.from_name(job.jerk.text()) else panic("AllowedJerk has the same cases"),
    numbers: Map.of(JobNumber.all, it => (it, spelling_to_keep(it, job, earlier))),
  })

  // If there's no room, an older job mustn't stay in this one's place.
  for area in areas {
    if not Storage.set(area, storage_key, text) { _ = Storage.set(area, storage_key, none) }
  }
}

// A number that's switched off can't be read, but can't be changed either, so it stays as it's
// kept.
fn spelling_to_keep(number: JobNumber, job: Draft<Job>, earlier: KeptJob?) -> Spelling {
  now = number.read(job)
  was = earlier?.numbers.get(number) else return now
  if number.is_switched_off(job) and was.shown == now.shown { was } else { now }
}

pub fn restored() -> Draft<Job>? {
  kept = try stored()
  var job = draft_with_cases(kept.is_by_cam, kept.jerk)
  for number, spelling in kept.numbers { number.write(edit job, spelling) }
  job
}

// Code can only choose a draft's case by giving it a value, so these numbers have to be replaced.
fn draft_with_cases(is_by_cam: Bool, jerk: JerkChoice) -> Draft<Job> {
  var job = Draft<Job>.blank()
  job.timing.set(if is_by_cam { :cam(CamTurn { angle: 1, speed: 1 }) } else { :time(1) })
  job.jerk.set(match jerk {
    :any => :any
    :finite => :finite
    :limit => :limit(1)
  })

  job
}

fn stored() -> KeptJob? {
  texts = areas.filter_map(area => Storage.get(area, storage_key))
  text = try texts.first()
  json.try_decode<KeptJob>(text) else (try json.try_decode<FlatJob>(text)).upgraded()
}

// ## As earlier releases kept it

// This is only read. Reading both layouts with `json.parse` would add 24 KB to the first download.
data FlatJob {
  distance: Spelling,
  is_by_cam: Bool,
  time: Spelling,
  cam_angle: Spelling,
  cam_speed: Spelling,
  speed_limit: Spelling,
  acceleration_limit: Spelling,

  // A job that was kept before there were jerks has neither of these.
  jerk: AllowedJerk = :any,
  jerk_limit: Spelling = Spelling {},
}

FlatJob is Json

fn FlatJob.upgraded(self) -> KeptJob {
  numbers: List<(JobNumber, Spelling)> = [
    (:distance, @distance),
    (:time, @time),
    (:cam_angle, @cam_angle),
    (:cam_speed, @cam_speed),
    (:speed_limit, @speed_limit),
    (:acceleration_limit, @acceleration_limit),
    (:jerk_limit, @jerk_limit),
  ]

  jerk: JerkChoice = match @jerk {
    :any => :any
    :finite => :finite
    :limit(_) => :limit
  }

  KeptJob { is_by_cam: @is_by_cam, jerk, numbers: Map.of(numbers, it => it) }
}
