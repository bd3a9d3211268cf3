// The fields that describe a job, and the words that sum one up.
import editing { Draft }
import notices
import ../../share/job { Job }

pub view JobFields(edit job: Draft<Job>) {
  <div class="job-fields">
    <Measure label="Distance" unit="mm" value={edit @job.distance}/>
    <label>
      "Timing"
      <select value={edit @job.timing} on.change={clear_timing_errors()}>
        <option value="time">"By time"</option>
        <option value="cam">"By cam angle"</option>
      </select>
    </label>

    // The other timing's fields are only hidden, since the page reports a removed one's text as lost.
    <div class="timing" hidden={not @job.timing.cam.is_on()}>
      <Measure label="Cam angle" unit="°" value={edit @job.timing.cam.angle}/>
      <Measure label="Cam speed" unit="rpm" value={edit @job.timing.cam.speed}/>
    </div>
    <div class="timing" hidden={@job.timing.cam.is_on()}>
      <Measure label="Time" unit="s" value={edit @job.timing.time}/>
    </div>
    <Measure label="Speed limit" unit="m/s" placeholder="None" value={edit @job.speed_limit}/>
    <Measure
      label="Acceleration limit"
      unit="m/s²"
      placeholder="None"
      value={edit @job.acceleration_limit}
    />
  </div>
}

// An error in a field that's now hidden no longer matters.
fn clear_timing_errors() {
  for notice in notices.all.filter(it => it.kind is :invalid | :blank) {
    if notice.field is some(name) and name.contains("timing.") { notice.choose(:dismiss) }
  }
}

view Measure(label: Str, unit: Str, ...input) {
  <div>
    <label>
      {label}
      <span class="input">
        <input inputmode="decimal" autocomplete="off" .../><span>" {unit}"</span>
      </span>
    </label>
  </div>
}

// What's in each of a job's fields, as it was typed.
pub fn texts_of(job: Draft<Job>) -> List<Text> {
  [
    job.distance.text(), job.timing.time.text(), job.timing.cam.angle.text(),
    job.timing.cam.speed.text(), job.speed_limit.text(), job.acceleration_limit.text(),
  ]
}

pub fn describe_move(job: Job) -> Text {
  match job.timing {
    :time(time) => "{plain(job.distance)} mm in {plain(time)} s"
    :cam(turn) => "{plain(job.distance)} mm in {plain(turn.angle)}° at {plain(turn.speed)} rpm"
  }
}

pub fn describe_limits(job: Job) -> Text {
  var limits = List<Text>()
  if job.speed_limit is some(limit) { limits.push("{plain(limit)} m/s") }
  if job.acceleration_limit is some(limit) { limits.push("{plain(limit)} m/s²") }
  if limits.is_empty() { "None" } else { limits.join(", ") }
}

fn plain<D: Decimal>(number: D) -> Text { number.text().without_trailing_zeros().with_commas() }
