// The fields that describe a job, and the words that sum one up.
import editing { Draft }
import ../../share/job { Job }

pub view JobFields(edit job: Draft<Job>) {
  <div class="job-fields">
    <Measure label="Distance" unit="mm" value={edit @job.distance}/>
    <label>
      "Timing"
      <select value={edit @job.timing}>
        <option value="time">"By time"</option>
        <option value="cam">"By cam angle"</option>
      </select>
    </label>
    if @job.timing.cam.is_on() {
      <Measure label="Cam angle" unit="°" value={edit @job.timing.cam.angle}/>
      <Measure label="Cam speed" unit="rpm" value={edit @job.timing.cam.speed}/>
    } else {
      <Measure label="Time" unit="s" value={edit @job.timing.time}/>
    }
    <Measure label="Speed limit" unit="m/s" placeholder="None" value={edit @job.speed_limit}/>
    <Measure
      label="Acceleration limit"
      unit="m/s²"
      placeholder="None"
      value={edit @job.acceleration_limit}
    />
  </div>
}

view Measure(label: Str, unit: Str, ...input) {
  <div>
    <label>
      {label}
      <span class="input">
        <input inputmode="decimal" autocomplete="off" .../><span>" {unit}"</span>
      </span>
    </label>
  </div>
}

pub fn describe_move(job: Job) -> Text {
  match job.timing {
    :time(time) => "{plain(job.distance)} mm in {plain(time)} s"
    :cam(turn) => "{plain(job.distance)} mm in {plain(turn.angle)}° at {plain(turn.speed)} rpm"
  }
}

pub fn describe_limits(job: Job) -> Text {
  var limits = List<Text>()
  if job.speed_limit is some(limit) { limits.push("{plain(limit)} m/s") }
  if job.acceleration_limit is some(limit) { limits.push("{plain(limit)} m/s²") }
  if limits.is_empty() { "None" } else { limits.join(", ") }
}

fn plain<D: Decimal>(number: D) -> Text { number.text().without_trailing_zeros().with_commas() }
