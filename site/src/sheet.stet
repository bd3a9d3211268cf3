// A comparison as a spreadsheet, to file with a design review.
import csv
import ../../share/comparison { Outcome }
import ../../share/job { Job }
import ./job_fields { describe_limits, describe_move }
import ./verdicts { explain, kind_of }

const headings: List<Text> = [
  "Curve", "Speed factor", "Acceleration factor", "Jerk factor", "Peak speed (m/s)",
  "Peak acceleration (m/s²)", "Peak jerk (m/s³)", "Status", "Verdict", "Why", "Move", "Limits",
]

// Excel needs this at the start of a file to read it as UTF-8.
const byte_order_mark = "\u{feff}"

pub fn text_of(outcomes: [Outcome], job: Job) -> Text {
  var sheet = csv.Writer.for_people(',', [:words])
  sheet.write_row(headings)
  for outcome in outcomes.sorted_by(it => Int(kind_of(it.verdict))) {
    Outcome { curve, peaks, verdict } = outcome
    sheet.write_row([
      curve.name,
      "{curve.factors.speed}",
      "{curve.factors.acceleration}",
      curve.factors.jerk.label(),
      "{peaks.speed}",
      "{peaks.acceleration}",
      job.jerk_text(curve.factors.jerk),
      curve.status.label,
      "{kind_of(verdict).label}",
      explain(verdict),
      describe_move(job),
      describe_limits(job),
    ])
  }

  "{byte_order_mark}{sheet.take_text()}"
}
