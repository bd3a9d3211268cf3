// The fields that describe a job, and the words that sum one up.
import editing { Draft, enter }
import ../../share/job { Job }
import ./layout { clear_errors }

pub view JobFields(edit job: Draft<Job>) {
  // This is one text, since the page won't put back typing whose handler has changed a list.
  var as_typed = job_texts(@job).join("|")

  // The form also fills the fields itself, as after a save. What she types is left as it is.
  task tidy {
    restart on @job

    if job_texts(@job).join("|") != @as_typed { hide_padding(edit @job) }
  }

  <div class="job-fields" on.input={@as_typed = job_texts(@job).join("|")}>
    <Measure label="Distance" unit="mm" value={edit @job.distance}/>
    <label>
      "Timing"
      <select value={edit @job.timing} on.change={clear_errors("timing.")}>
        <option value="time">"By time"</option>
        <option value="cam">"By cam angle"</option>
      </select>
    </label>

    // The other timing's fields are only hidden. The page would call a removed one's text lost.
    <div class="timing" hidden={not @job.timing.cam.is_on()}>
      <Measure label="Cam angle" unit="°" value={edit @job.timing.cam.angle}/>
      <Measure label="Cam speed" unit="rpm" value={edit @job.timing.cam.speed}/>
    </div>
    <div class="timing" hidden={@job.timing.cam.is_on()}>
      <Measure label="Time" unit="s" value={edit @job.timing.time}/>
    </div>
    <Measure label="Speed limit" unit="m/s" placeholder="None" value={edit @job.speed_limit}/>
    <Measure
      label="Acceleration limit"
      unit="m/s²"
      placeholder="None"
      value={edit @job.acceleration_limit}
    />
    <label>
      "Jerk"
      <select value={edit @job.jerk} on.change={clear_errors("jerk.")}>
        <option value="any">"Any"</option>
        <option value="finite">"Finite"</option>
        <option value="limit">"A limit"</option>
      </select>
    </label>
    <div hidden={not @job.jerk.limit.is_on()}>
      <Measure label="Jerk limit" unit="m/s³" value={edit @job.jerk.limit}/>
    </div>
  </div>
}

view Measure(label: Str, unit: Str, ...input) {
  <div>
    <label>
      {label}
      <span class="input">
        <input inputmode="decimal" autocomplete="off" .../><span>" {unit}"</span>
      </span>
    </label>
  </div>
}

// What's in each of a job's fields, as it was typed.
pub fn job_texts(job: Draft<Job>) -> List<Text> {
  [
    job.distance.text(), job.timing.time.text(), job.timing.cam.angle.text(),
    job.timing.cam.speed.text(), job.speed_limit.text(), job.acceleration_limit.text(),
    job.jerk.limit.text(),
  ]
}

// A draft shows every decimal place. This changes only what it shows, since the form would take
// any other change for an edit.
pub fn hide_padding(edit draft: Draft<Job>) {
  job = draft.value() else return
  enter(edit draft.distance, "{job.distance}", shown: unpadded(job.distance))
  match job.timing {
    :time(time) => enter(edit draft.timing.time, "{time}", shown: unpadded(time))
    :cam(turn) => {
      enter(edit draft.timing.cam.angle, "{turn.angle}", shown: unpadded(turn.angle))
      enter(edit draft.timing.cam.speed, "{turn.speed}", shown: unpadded(turn.speed))
    }
  }

  if job.speed_limit is some(limit) {
    enter(edit draft.speed_limit, "{limit}", shown: unpadded(limit))
  }

  if job.acceleration_limit is some(limit) {
    enter(edit draft.acceleration_limit, "{limit}", shown: unpadded(limit))
  }

  if job.jerk is :limit(limit) {
    enter(edit draft.jerk.limit, "{limit}", shown: unpadded(limit))
  }
}

pub fn describe_move(job: Job) -> Text {
  match job.timing {
    :time(time) => "{plain(job.distance)} mm in {plain(time)} s"
    :cam(turn) => "{plain(job.distance)} mm in {plain(turn.angle)}° at {plain(turn.speed)} rpm"
  }
}

pub fn describe_limits(job: Job) -> Text {
  var limits = List<Text>()
  if job.speed_limit is some(limit) { limits.push("{plain(limit)} m/s") }
  if job.acceleration_limit is some(limit) { limits.push("{plain(limit)} m/s²") }
  match job.jerk {
    :any => {}
    :finite => limits.push("Finite jerk")
    :limit(limit) => limits.push("{plain(limit)} m/s³")
  }

  if limits.is_empty() { "None" } else { limits.join(", ") }
}

fn plain<D: Decimal>(number: D) -> Text { unpadded(number).with_commas() }

fn unpadded<D: Decimal>(number: D) -> Text { number.text().without_trailing_zeros() }
