// The words that sum up a job.
import ../../share/job { Job }

pub fn describe_move(job: Job) -> Text {
  match job.timing {
    :time(time) => "{plain(job.distance)} mm in {plain(time)} s"
    :cam(turn) => "{plain(job.distance)} mm in {plain(turn.angle)}° at {plain(turn.speed)} rpm"
  }
}

pub fn describe_limits(job: Job) -> Text {
  var limits = List<Text>()
  if job.speed_limit is some(limit) { limits.push("{plain(limit)} m/s") }
  if job.acceleration_limit is some(limit) { limits.push("{plain(limit)} m/s²") }
  match job.jerk {
    :any => {}
    :finite => limits.push("Finite jerk")
    :limit(limit) => limits.push("{plain(limit)} m/s³")
  }

  if limits.is_empty() { "None" } else { limits.join(", ") }
}

fn plain<D: Decimal>(number: D) -> Text { number.text().without_trailing_zeros().with_commas() }
