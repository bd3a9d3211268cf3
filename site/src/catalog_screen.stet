// Every curve, in a table to search, sort and filter.
import icons { Icon }
import extra/data_table { DataTable, FilterOption, column }
import ../../share/listing { Status }
import ../../src/catalog
import ./checking { StatusBadge }
import ./curve_forms { StandardCurvesButton }
import ./layout { Shell }

view CatalogScreen() at "/curves" in Shell {
  live curves = await Server.catalog.list()
  live columns = [
    column("name", "Curve", also_shows: ["notes"]),
    column("factors.speed", "Speed factor"),
    column("factors.acceleration", "Acceleration factor"),
    column("author", "Recorded by", filter: true),
    column("status", "Status", options: Status.all.map(it => FilterOption {
      value: it.name,
      label: it.label,
    })),
  ]
  live table = data_table.table(@curves, curve => curve.id, @columns, default_sort: "name")

  <title>"Catalog"</title>
  <header>
    <hgroup>
      <h1>"Catalog"</h1>
      <p>"Each factor is a curve's peak for a move of one unit in one unit of time."</p>
    </hgroup>
    <StandardCurvesButton class="ghost"/>
    <a class="button primary" href="/curves/new"><Icon name={icons.plus}/>"Record a curve"</a>
  </header>
  <DataTable table={@table} label="Curves" empty="No curves have been recorded yet.">
    view cell(curve, field) {
      match field {
        "name" => <a class="row-link" href="/curves/{curve.id}">{curve.name}</a>
        "status" => <StatusBadge status={curve.status}/>
        else => "{@table.cell_text(curve, field)}"
      }
    }
  </DataTable>
}
