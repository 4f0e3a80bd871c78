// The list of bridges.
import extra/data_table { DataTable }
import ../../src/bridges
import ./layout { Shell }

view BridgesScreen() at "/" in Shell {
  live rows = await Server.bridges.list()
  live columns = [
    data_table.column("label.name", "Bridge"),
    data_table.column("label.number", "Number"),
    data_table.column("label.road", "Road"),
  ]
  live table = data_table.table(@rows, row => row.id, @columns, default_sort: "label.name")

  <title>"Bridges"</title>
  <h1>"Bridges"</h1>
  <DataTable table={@table} label="Bridges" empty="No engineer has added a bridge yet."/>
}
