// The fields that describe a job.
import editing { Draft }
import ../../share/job { Job }
import ./job_numbers { hide_padding, job_texts }
import ./layout { clear_errors }

pub view JobFields(edit job: Draft<Job>) {
  // This is one text, since the page won't put back typing whose handler has changed a list.
  var as_typed = job_texts(@job).join("|")

  // The form also fills the fields itself, as after a save. What she types is left as it is.
  task tidy {
    restart on @job

    if job_texts(@job).join("|") != @as_typed { hide_padding(edit @job) }
  }

  <div class="job-fields" on.input={@as_typed = job_texts(@job).join("|")}>
    <Measure label="Distance" unit="mm" value={edit @job.distance}/>
    <label>
      "Timing"
      <select value={edit @job.timing} on.change={clear_errors("timing.")}>
        <option value="time">"By time"</option>
        <option value="cam">"By cam angle"</option>
      </select>
    </label>

    // The other timing's fields are only hidden. The page would call a removed one's text lost.
    <div class="timing" hidden={not @job.timing.cam.is_on()}>
      <Measure label="Cam angle" unit="°" value={edit @job.timing.cam.angle}/>
      <Measure label="Cam speed" unit="rpm" value={edit @job.timing.cam.speed}/>
    </div>
    <div class="timing" hidden={@job.timing.cam.is_on()}>
      <Measure label="Time" unit="s" value={edit @job.timing.time}/>
    </div>
    <Measure label="Speed limit" unit="m/s" placeholder="None" value={edit @job.speed_limit}/>
    <Measure
      label="Acceleration limit"
      unit="m/s²"
      placeholder="None"
      value={edit @job.acceleration_limit}
    />
    <label>
      "Jerk"
      <select value={edit @job.jerk} on.change={clear_errors("jerk.")}>
        <option value="any">"Any"</option>
        <option value="finite">"Finite"</option>
        <option value="limit">"A limit"</option>
      </select>
    </label>
    <div hidden={not @job.jerk.limit.is_on()}>
      <Measure label="Jerk limit" unit="m/s³" value={edit @job.jerk.limit}/>
    </div>
  </div>
}

view Measure(label: Str, unit: Str, ...input) {
  <div>
    <label>
      {label}
      <span class="input">
        <input inputmode="decimal" autocomplete="off" .../><span>" {unit}"</span>
      </span>
    </label>
  </div>
}
