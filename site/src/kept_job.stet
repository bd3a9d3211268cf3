// Keeps Compare's form on the device as it was typed, until she signs out. Each tab has its own
// job, and a new tab begins with the latest, so closing one loses nothing.
import editing { Draft, enter }
import json { Json }
import page { StorageArea }
import ../../share/job { AllowedJerk, CamTurn, Job }

// `shown` is as she spelled it, and `plain` is as a program would.
data KeptField { shown: Text, plain: Text }

data KeptJob {
  distance: KeptField,
  is_by_cam: Bool,
  time: KeptField,
  cam_angle: KeptField,
  cam_speed: KeptField,
  speed_limit: KeptField,
  acceleration_limit: KeptField,

  // A job that was kept before there were jerks has neither of these.
  jerk: AllowedJerk = :any,  // Only its case matters.
  jerk_limit: KeptField = KeptField { shown: "", plain: "" },
}

KeptJob is Json

const storage_key = "compare"
const areas: [StorageArea] = [:session, :local]

pub fn keep(job: Draft<Job>) {
  (time, cam) = (job.timing.time, job.timing.cam)
  var kept = KeptJob {
    distance: field_of(job.distance.text(), job.distance.value()),
    is_by_cam: job.timing.cam.is_on(),
    time: field_of(time.text(), time.value()),
    cam_angle: field_of(cam.angle.text(), cam.angle.value()),
    cam_speed: field_of(cam.speed.text(), cam.speed.value()),
    speed_limit: field_of(job.speed_limit.text(), job.speed_limit.value()),
    acceleration_limit: field_of(job.acceleration_limit.text(), job.acceleration_limit.value()),
    jerk: job.jerk.value() else :limit(1),
    jerk_limit: field_of(job.jerk.limit.text(), job.jerk.limit.value()),
  }

  // A draft gives no value for the time or the jerk limit while that's hidden, but it can't be
  // changed then either.
  if stored() is some(earlier) {
    if kept.is_by_cam and earlier.time.shown == kept.time.shown { kept.time = earlier.time }
    if kept.jerk is not :limit(_) and earlier.jerk_limit.shown == kept.jerk_limit.shown {
      kept.jerk_limit = earlier.jerk_limit
    }
  }

  // If there's no room, an older job mustn't stay in this one's place.
  for area in areas {
    if not Storage.set(area, storage_key, json.encode(kept)) {
      _ = Storage.set(area, storage_key, none)
    }
  }
}

pub fn restored() -> Draft<Job>? {
  kept = try stored()
  var job = Draft<Job>.blank()

  // These choose the timing and the kind of jerk. Their numbers are replaced below.
  job.jerk.set(kept.jerk)
  job.timing.set(if kept.is_by_cam { :cam(CamTurn { angle: 1, speed: 1 }) } else { :time(1) })
  enter(edit job.distance, kept.distance.plain, shown: kept.distance.shown)
  enter(edit job.timing.time, kept.time.plain, shown: kept.time.shown)
  enter(edit job.timing.cam.angle, kept.cam_angle.plain, shown: kept.cam_angle.shown)
  enter(edit job.timing.cam.speed, kept.cam_speed.plain, shown: kept.cam_speed.shown)
  enter(edit job.speed_limit, kept.speed_limit.plain, shown: kept.speed_limit.shown)
  enter(
    edit job.acceleration_limit,
    kept.acceleration_limit.plain,
    shown: kept.acceleration_limit.shown,
  )
  enter(edit job.jerk.limit, kept.jerk_limit.plain, shown: kept.jerk_limit.shown)
  job
}

fn stored() -> KeptJob? {
  texts = areas.filter_map(area => Storage.get(area, storage_key))
  json.try_decode<KeptJob>(try texts.first())
}

fn field_of<D: Decimal>(shown: Str, value: D?) -> KeptField {
  // Text that was refused stays so, even if a program could read it, as with "1.500" in Germany.
  plain = value.map(it => it.text()) else if shown.is_blank() { "" } else { "invalid" }
  KeptField { shown, plain }
}
