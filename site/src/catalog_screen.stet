// Every curve, in a table to search, sort and filter.
import extra/data_table { DataTable, column }
import ../../src/catalog
import ./layout { Shell }

view Home() at "/" in Shell { <a href="/curves">"Open the catalog"</a> }

view CatalogScreen() at "/curves" in Shell {
  live curves = await Server.catalog.list()
  live columns = [
    column("name", "Curve"),
    column("factors.speed", "Speed factor"),
    column("factors.acceleration", "Acceleration factor"),
    column("author", "Recorded by"),
  ]
  live table = data_table.table(@curves, curve => curve.id, @columns, default_sort: "name")

  <title>"Catalog"</title>
  <h1>"Catalog"</h1>
  <DataTable table={@table} label="Curves" empty="No curves have been recorded yet."/>
}
