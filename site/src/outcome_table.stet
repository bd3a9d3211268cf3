// Every curve's peaks in one job, with the reason for its verdict.
import browser
import fields
import icons { Icon }
import extra/data_table { Column, column }
import ../../share/comparison { Outcome }
import ../../share/factors { JerkFactor }
import ../../share/job { Job }
import ../../src/jobs { MyJob }
import ./choosing { ChooseButton, chosen_label, is_chosen }
import ./counts { Count }
import ./sheet
import ./verdicts { Kind, VerdictBadge }

// A peak jerk can be too large for a table to sort by, and its factor gives the same order. The
// search reads only these fields, so they have each word that a cell shows.
data Row {
  outcome: Outcome,
  caution: Text?,
  jerk_factor: JerkFactor?,
  peak_jerk: Text,
  kind: Kind,
  verdict: Text,
  reason: Text,
  choice: Text?,
}

Row is fields.Fields

fn Row.new(outcome: Outcome, job: Job, saved: MyJob?) -> Row {
  Outcome { curve, verdict, .. } = outcome
  kind = verdicts.kind_of(verdict)
  Row {
    outcome,
    caution: if curve.status is :unchecked { "(unchecked)" } else { none },
    jerk_factor: curve.factors.jerk.as_factor(),
    peak_jerk: Count.jerk.peak_text(outcome, job),
    kind,
    verdict: kind.label,
    reason: verdicts.explain(verdict),
    choice: if saved is some(mine) and is_chosen(mine, curve) { chosen_label } else { none },
  }
}

fn columns_for(can_choose: Bool) -> List<Column> {
  var columns: List<Column> = [
    column("outcome.curve.name", "Curve", cell_class: "wrap", also_shows: ["caution"]),
    column("outcome.peaks.speed", "Peak speed, m/s"),
    column("outcome.peaks.acceleration", "Peak acceleration, m/s²"),
    column("jerk_factor", "Peak jerk, m/s³", searchable: false, also_shows: ["peak_jerk"]),
    column("kind", "Verdict", also_shows: ["verdict"]),
    column("reason", "Why", sortable: false, cell_class: "wrap"),
  ]

  if can_choose {
    columns.push(Column {
      ..data_table.actions_column("Choice", width: 96),
      also_shows: ["choice"],
    })
  }

  columns
}

pub view OutcomeTable(outcomes: [Outcome], job: Job, saved: MyJob?) {
  live rows = outcomes.map(it => Row(it, job, saved))
  live columns = columns_for(can_choose: saved is not none)
  live table = data_table.table(@rows, row => row.outcome.curve.id, @columns, default_sort: "kind")

  <div class="stack">
    <div class="row">
      <h2>"Every curve in this job"</h2>
      <div class="row end">
        <data_table.Search table={@table}/>
        <button on.click={Files.download(File([sheet.text_of(outcomes, job)], "curves.csv"))}>
          <Icon name={icons.download}/>"Download"
        </button>
      </div>
    </div>
    <data_table.Table table={@table} label="Every curve in this job">
      view cell(row, field) {
        match field {
          "outcome.curve.name" => <CurveLink row={row}/>
          "outcome.peaks.speed" => "{Count.speed.figure(row.outcome, job)}"
          "outcome.peaks.acceleration" => "{Count.acceleration.figure(row.outcome, job)}"
          "jerk_factor" => "{Count.jerk.figure(row.outcome, job)}"
          "kind" => <VerdictBadge kind={row.kind}/>
          "actions" => if saved is some(mine) {
            <ChooseButton saved={mine} shown_job={job} curve={row.outcome.curve}/>
          }
          else => <span class="muted">{row.reason}</span>
        }
      }
    </data_table.Table>
    <data_table.Footer table={@table}/>
  </div>
}

view CurveLink(row: Row) {
  <a class="quiet" href="/curves/{row.outcome.curve.id}">{row.outcome.curve.name}</a>
  if row.caution is some(caution) { <span class="warning">" {caution}"</span> }
}
