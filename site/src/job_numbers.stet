// A job's seven numbers as a form holds them, for code that does the same to each.
import editing { Draft, enter }
import ../../share/job { Job }

// kept_job.stet stores each under its name here.
pub type JobNumber =
  | distance
  | time
  | cam_angle
  | cam_speed
  | speed_limit
  | acceleration_limit
  | jerk_limit

// `shown` is as she spelled it, and `plain` is as a program would.
pub data Spelling { shown: Text = "", plain: Text = "" }

fn Spelling.new<D: Decimal>(shown: Str, value: D?) -> Spelling {
  // Text that was refused stays so, even if a program could read it, as with "1.500" in Germany.
  plain = value.map(it => it.text()) else if shown.is_blank() { "" } else { "invalid" }
  Spelling { shown, plain }
}

pub fn JobNumber.read(self, job: Draft<Job>) -> Spelling {
  match self {
    :distance => Spelling(job.distance.text(), job.distance.value())
    :time => Spelling(job.timing.time.text(), job.timing.time.value())
    :cam_angle => Spelling(job.timing.cam.angle.text(), job.timing.cam.angle.value())
    :cam_speed => Spelling(job.timing.cam.speed.text(), job.timing.cam.speed.value())
    :speed_limit => Spelling(job.speed_limit.text(), job.speed_limit.value())
    :acceleration_limit => Spelling(job.acceleration_limit.text(), job.acceleration_limit.value())
    :jerk_limit => Spelling(job.jerk.limit.text(), job.jerk.limit.value())
  }
}

// A number that's a case by itself has no value while another case is chosen. `read` then calls it
// invalid, whatever it shows.
pub fn JobNumber.is_switched_off(self, job: Draft<Job>) -> Bool {
  (self is :time and not job.timing.time.is_on())
    or (self is :jerk_limit and not job.jerk.limit.is_on())
}

pub fn JobNumber.write(self, edit job: Draft<Job>, spelling: Spelling) {
  Spelling { shown, plain } = spelling
  match self {
    :distance => enter(edit job.distance, plain, shown: shown)
    :time => enter(edit job.timing.time, plain, shown: shown)
    :cam_angle => enter(edit job.timing.cam.angle, plain, shown: shown)
    :cam_speed => enter(edit job.timing.cam.speed, plain, shown: shown)
    :speed_limit => enter(edit job.speed_limit, plain, shown: shown)
    :acceleration_limit => enter(edit job.acceleration_limit, plain, shown: shown)
    :jerk_limit => enter(edit job.jerk.limit, plain, shown: shown)
  }
}

// What's in each of a job's fields, as it was typed.
pub fn job_texts(job: Draft<Job>) -> List<Text> { JobNumber.all.map(it => it.read(job).shown) }

// A draft shows every decimal place. This changes only what it shows, since the form would take
// any other change for an edit.
pub fn hide_padding(edit draft: Draft<Job>) {
  // A fresh draft has just the numbers that the job uses, so hidden fields are left as they are.
  used = Draft.of(draft.value() else return)
  for number in JobNumber.all {
    plain = number.read(used).plain
    if plain.is_empty() { continue }
    number.write(edit draft, Spelling { shown: plain.without_trailing_zeros(), plain })
  }
}
