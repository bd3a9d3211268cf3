// A designer's saved jobs.
import fields
import icons { Icon }
import extra/data_table { DataTable, column }
import ../../share/choice { Concern }
import ../../share/listing { Listing }
import ../../src/catalog
import ../../src/jobs { MyJob }
import ./job_words { describe_limits, describe_move }
import ./layout { Shell }

// The search reads only these fields, so `today` has the words that its cell shows.
data Row {
  id: Text,
  name: Text,
  move: Text,
  limits: Text,
  chosen: Text? = none,
  concern: Concern? = none,
  today: Text = "Undecided",
}

Row is fields.Fields

fn Row.new(saved: MyJob, curves: [Listing]) -> Row {
  (name, job) = (saved.details.name, saved.details.job)
  var row = Row { id: saved.id, name, move: describe_move(job), limits: describe_limits(job) }
  if saved.choice is some(choice)
      and curves.first_where(it => it.id == choice.curve_id) is some(curve) {
    row.chosen = curve.name
    row.concern = choice.concern(curve, curves, job)
    row.today = row.concern?.label else "Still sound"
  }

  row
}

view JobsScreen() at "/jobs" in Shell {
  live my_jobs = await Server.jobs.list()
  live curves = await Server.catalog.list()
  live rows = @my_jobs.map(it => Row(it, @curves))
  live columns = [
    column("name", "Job", cell_class: "wrap"),
    column("move", "Move", sortable: false),
    column("limits", "Limits", sortable: false),
    column("chosen", "Chosen curve", cell_class: "wrap"),
    column("concern", "Today", also_shows: ["today"]),
  ]
  live table = data_table.table(@rows, row => row.id, @columns)

  <title>"My jobs"</title>
  <header>
    <hgroup>
      <h1>"My jobs"</h1>
      <p>"Only you can see these. Each is compared with the catalog as it is today."</p>
    </hgroup>
    <a class="button primary" href="/"><Icon name={icons.plus}/>"New job"</a>
  </header>
  if @my_jobs.is_empty() {
    <div class="empty">
      <Icon name={icons.folder}/>
      <h2>"You haven't saved a job yet"</h2>
      <p>"Describe a move under Compare, and save it to come back to."</p>
    </div>
  } else {
    <DataTable table={@table} label="My jobs">
      view cell(row, field) {
        match field {
          "name" => <a class="row-link" href="/jobs/{row.id}">{row.name}</a>
          "concern" => <ChoiceStatus row={row}/>
          else => "{@table.cell_text(row, field)}"
        }
      }
    </DataTable>
  }
}

view ChoiceStatus(row: Row) {
  live is_sound = row.chosen is not none and row.concern is none

  <span class="status" class.success={@is_sound} class.warning={row.concern is not none}>
    {row.today}
  </span>
}
