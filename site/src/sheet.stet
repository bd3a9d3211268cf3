// A comparison as a spreadsheet, to file with a design review.
import csv
import ../../share/comparison { Outcome }
import ../../share/job { Job }
import ./counts { Count }
import ./job_words { describe_limits, describe_move }
import ./verdicts { explain, kind_of }

const headings: List<Text> = [
  "Curve", "Speed factor", "Acceleration factor", "Jerk factor", "Peak speed (m/s)",
  "Peak acceleration (m/s²)", "Peak jerk (m/s³)", "Status", "Verdict", "Why", "Move", "Limits",
]

// Excel needs this at the start of a file to read it as UTF-8.
const byte_order_mark = "\u{feff}"

pub fn text_of(outcomes: [Outcome], job: Job) -> Text {
  var sheet = csv.Writer.for_people(',', [:words])
  sheet.write_row(headings)
  move_and_limits: List<Text> = [describe_move(job), describe_limits(job)]
  for outcome in outcomes.sorted_by(it => Int(kind_of(it.verdict))) {
    Outcome { curve, verdict, .. } = outcome
    factors = Count.all.map(it => it.factor_text(curve.factors))
    peaks = Count.all.map(it => it.peak_text(outcome, job))
    judgment: List<Text> = [curve.status.label, kind_of(verdict).label, explain(verdict)]
    sheet.write_row([curve.name] + factors + peaks + judgment + copy move_and_limits)
  }

  "{byte_order_mark}{sheet.take_text()}"
}
