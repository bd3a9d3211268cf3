// Every curve, in a table to search, sort and filter.
import fields
import icons { Icon }
import extra/data_table { DataTable, FilterOption, Query, column }
import ../../share/factors { Factors, JerkFactor }
import ../../share/listing { Listing, Status }
import ../../src/catalog
import ../../src/standard_curves
import ./checking { StatusBadge }
import ./curve_forms { StandardCurvesButton }
import ./layout { Shell }

// A table can't sort by what a case holds, so the jerk is here as a number and as words.
data Row {
  id: Text,
  name: Text,
  factors: Factors,
  jerk_factor: JerkFactor?,
  jerk: Text,
  status: Status,
  author: Text,
  notes: Text,
}

Row is fields.Fields

fn Row.new(curve: Listing) -> Row {
  Listing { id, name, factors, status, author, notes, .. } = curve
  (jerk_factor, jerk) = (factors.jerk.as_factor(), factors.jerk.label())
  Row { id, name, factors, jerk_factor, jerk, status, author, notes }
}

// The search, the filters and the order are in the address, so Back from a curve keeps them.
view CatalogScreen(
  edit search: Text = "",
  edit filter: Text = "",
  edit sort: Text = "",
  edit page: Int = 1,
  edit page_size: Int = 25,
) at "/curves" in Shell {
  live curves = await Server.catalog.list()
  live lacks_standards = await Server.standard_curves.is_any_missing()
  live rows = @curves.map(it => Row(it))
  live columns = [
    column("name", "Curve", cell_class: "wrap", also_shows: ["notes"]),
    column("factors.speed", "Speed factor"),
    column("factors.acceleration", "Acceleration factor"),
    column("jerk_factor", "Jerk factor", also_shows: ["jerk"]),
    column("author", "Recorded by", filter: true),
    column("status", "Status", options: Status.all.map(it => FilterOption {
      value: it.name,
      label: it.label,
    })),
  ]
  live query = Query {
    search: @search,
    filter: @filter,
    sort: @sort,
    page: @page,
    page_size: @page_size,
  }

  live table = data_table.table(
    @rows,
    curve => curve.id,
    @columns,
    @query,
    default_sort: "name",
    on.query: (@search, @filter, @sort, @page, @page_size) = value.parts(),
  )

  <title>"Catalog"</title>
  <header>
    <hgroup>
      <h1>"Catalog"</h1>
      <p>"Each factor is a curve's peak for a move of one unit in one unit of time."</p>
    </hgroup>
    if @lacks_standards { <StandardCurvesButton/> }
    <a class="button primary" href="/curves/new"><Icon name={icons.plus}/>"Record a curve"</a>
  </header>
  <DataTable table={@table} label="Curves" empty="No curves have been recorded yet.">
    view cell(curve, field) {
      match field {
        "name" => <NameCell curve={curve}/>
        "jerk_factor" => "{curve.jerk}"
        "status" => <StatusBadge status={curve.status}/>
        else => "{@table.cell_text(curve, field)}"
      }
    }
  </DataTable>
}

view NameCell(curve: Row) {
  <a class="row-link" href="/curves/{curve.id}"><strong>{curve.name}</strong></a>
  if curve.notes.trim().lines().first() is some(line) {
    <small class="muted excerpt">{line}</small>
  }
}
