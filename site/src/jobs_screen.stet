// A designer's saved jobs.
import fields
import icons { Icon }
import extra/data_table { DataTable, column }
import ../../src/jobs { MyJob }
import ./job_fields { describe_limits, describe_move }
import ./layout { Shell }

data Row { id: Text, name: Text, move: Text, limits: Text }

Row is fields.Fields

fn Row.new(saved: MyJob) -> Row {
  Row {
    id: saved.id,
    name: saved.details.name,
    move: describe_move(saved.details.job),
    limits: describe_limits(saved.details.job),
  }
}

view JobsScreen() at "/jobs" in Shell {
  live my_jobs = await Server.jobs.list()
  live rows = @my_jobs.map(it => Row(it))
  live columns = [
    column("name", "Job", cell_class: "wrap"),
    column("move", "Move", sortable: false),
    column("limits", "Limits", sortable: false),
  ]
  live table = data_table.table(@rows, row => row.id, @columns)

  <title>"My jobs"</title>
  <header>
    <hgroup>
      <h1>"My jobs"</h1>
      <p>"Only you can see these. Each is compared with the catalog as it is today."</p>
    </hgroup>
    <a class="button primary" href="/"><Icon name={icons.plus}/>"New job"</a>
  </header>
  if @my_jobs.is_empty() {
    <div class="empty">
      <Icon name={icons.folder}/>
      <h2>"You haven't saved a job yet"</h2>
      <p>"Describe a move under Compare, and save it to come back to."</p>
    </div>
  } else {
    <DataTable table={@table} label="My jobs">
      view cell(row, field) {
        match field {
          "name" => <a class="row-link" href="/jobs/{row.id}">{row.name}</a>
          else => "{@table.cell_text(row, field)}"
        }
      }
    </DataTable>
  }
}
