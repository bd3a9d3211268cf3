// The curves that are within a job's limits, plotted by their two peaks.
import page
import ../../share/comparison { Outcome }
import ../../share/job { Job }
import ./counts { Count, describe_two_peaks }
import ./labels { Area }
import ./plot_layout { Mark, Scales }
import ./verdicts { Kind, kind_of }

// The curve whose id is `ringed` has a ring drawn round it.
pub view Plot(heading: Str, outcomes: [Outcome], job: Job, ringed: Text?) {
  var width = 720.0
  var shows_all = false
  live height = (@width * 0.6).clamp(360.0, 480.0)
  live over_count = outcomes.count(it => it.verdict is :over_limit(_))
  live shown = outcomes.filter(it => @shows_all or it.verdict is not :over_limit(_))
  live scales = Scales(@shown, job, @width, @height)
  live marks = plot_layout.marks(@shown, job, @scales)
  live has_shade = plot_layout.has_shade(@marks, @scales.within_limits(job))

  // The plot is drawn at its real width, so that its text is the same size on any screen.
  task measure {
    loop {
      await next_draw()
      if page.rect("#plot") is some(box) and box.width >= 200.0 { @width = box.width }
      await Window.wait_for(["resize"])
    }
  }

  <figure id="plot">
    <div class="row">
      <h2>{heading}</h2>
      if @over_count > 0 {
        <label class="end">
          <input type="checkbox" role="switch" checked={edit @shows_all}/>
          "Show {@over_count} over a limit"
        </label>
      }
    </div>
    <svg
      class="chart"
      viewBox="0 0 {@width} {@height}"
      role="group"
      aria-label="Plot of the curves"
    >
      <Axes scales={@scales}/>
      <BeatenZone marks={@marks} frame={@scales.within_limits(job)} has_shade={@has_shade}/>
      <Limits job={job} scales={@scales}/>
      if @marks.first_where(it => it.outcome.curve.id == ringed) is some(mark) {
        <circle class="ring" cx={mark.dot.x} cy={mark.dot.y} r="9"/>
      }
      for mark in @marks key mark.outcome.curve.id { <CurveMark mark={mark} job={job}/> }
    </svg>
    <figcaption>
      for kind in Kind.all if @shown.any(it => kind_of(it.verdict) == kind) {
        <span>
          <svg class="key {kind.name}" viewBox="0 0 16 16" aria-hidden="true">
            <circle cx="8" cy="8" r="5"/>
            if kind is :not_smooth { <Cross x={8.0} y={8.0}/> }
          </svg>
          {kind.label}
        </span>
      }
      <span class="end">
        if job.counts_jerk() {
          "Lower left is better, but jerk counts too."
        } else {
          "Lower left is better."
        }
        if @has_shade { " The blue shade is beaten." }
      </span>
    </figcaption>
  </figure>
}

view Axes(scales: Scales) {
  live frame = scales.frame

  for tick in scales.speed.ticks() key tick.label {
    x = scales.x(tick.value)
    <line class="grid-line" x1={x} x2={x} y1={@frame.top} y2={@frame.bottom}/>
    <text class="speed-tick" x={x} y={@frame.bottom + 14.0}>{tick.label}</text>
  }
  for tick in scales.acceleration.ticks() key tick.label {
    y = scales.y(tick.value)
    <line class="grid-line" x1={@frame.left} x2={@frame.right} y1={y} y2={y}/>
    <text class="acceleration-tick" x={@frame.left - 8.0} y={y}>{tick.label}</text>
  }
  <text class="axis-title" x={(@frame.left + @frame.right) / 2.0} y={@frame.bottom + 36.0}>
    "Peak speed, m/s"
  </text>
  <text class="axis-title" transform="rotate(-90)" x={-(@frame.top + @frame.bottom) / 2.0} y="9">
    "Peak acceleration, m/s²"
  </text>
}

view BeatenZone(marks: [Mark], frame: Area, has_shade: Bool) {
  live corners = plot_layout.staircase(marks, frame).map(((x, y)) => "{x},{y}").join(" ")

  if has_shade {
    <polygon class="beaten-zone" points="{@corners} {frame.right},{frame.top}"/>
  }
  if not @corners.is_empty() { <polyline class="staircase" points={@corners}/> }
}

view Limits(job: Job, scales: Scales) {
  Area { left, top, right, bottom } = scales.frame

  if job.speed_limit is some(limit) and scales.x(F64(limit)) <= right {
    x = scales.x(F64(limit))
    <rect class="over-zone" x={x} y={top} width={right - x} height={bottom - top}/>
    <line class="limit speed-limit" x1={x} x2={x} y1={top} y2={bottom}/>
    <text class="limit-title" transform="rotate(-90)" x={6.0 - bottom} y={x + 10.0}>
      "Speed limit"
    </text>
  }
  if job.acceleration_limit is some(limit) and scales.y(F64(limit)) >= top {
    y = scales.y(F64(limit))
    <rect
      class="over-zone"
      x={left}
      y={top}
      width={scales.within_limits(job).right - left}
      height={y - top}
    />
    <line class="limit acceleration-limit" x1={left} x2={right} y1={y} y2={y}/>
    <text class="limit-title" x={left + 6.0} y={y - 10.0}>"Acceleration limit"</text>
  }
}

view Cross(x: F64, y: F64) {
  <path class="cross" d="M {x - 4.0} {y - 4.0} l 8 8 m 0 -8 l -8 8"/>
}

view CurveMark(mark: Mark, job: Job) {
  Outcome { curve, verdict, .. } = mark.outcome
  summary = "{curve.name}: {describe_peaks(mark.outcome, job)}. {verdicts.explain(verdict)}."

  <g class="mark {kind_of(verdict).name}">
    <a href="/curves/{curve.id}" aria-label={summary} data-tip={summary}>
      <circle
        cx={mark.dot.x}
        cy={mark.dot.y}
        r={if verdict is :worth_considering { 7 } else { 5 }}
      />
      if verdict is :not_smooth(_) { <Cross x={mark.dot.x} y={mark.dot.y}/> }
      if mark.label is some(area) {
        // The name's width was only estimated, so it's anchored at the end that's nearest its dot.
        (is_right, is_left) = (area.left > mark.dot.x, area.right < mark.dot.x)
        <text
          class.on-right={is_right}
          class.on-left={is_left}
          x={mark.dot.x.clamp(area.left, area.right)}
          y={(area.top + area.bottom) / 2.0}
        >
          {curve.name}
        </text>
      }
    </a>
  </g>
}

fn describe_peaks(outcome: Outcome, job: Job) -> Text {
  both = describe_two_peaks(outcome, job)
  if not job.counts_jerk() or outcome.curve.factors.jerk is not :factor(_) { return both }
  "{both}, with a jerk of {Count.jerk.figure_with_unit(outcome, job)}"
}
