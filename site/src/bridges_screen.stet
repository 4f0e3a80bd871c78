// The list of bridges.
import icons { Icon }
import locale
import extra/data_table { DataTable }
import ../../share/length { feet_and_inches }
import ../../src/account
import ../../src/bridges
import ./layout { Shell }

view BridgesScreen() at "/bridges" in Shell {
  live me = await Server.account.me()
  live rows = await Server.bridges.list()
  live columns = [
    data_table.column("label.name", "Bridge"),
    data_table.column("label.number", "Number"),
    data_table.column("road", "Road", filter: true, also_shows: ["label.place.road"]),
    data_table.column("hundredths", "Milepost", searchable: false),
    data_table.column("length", "Length", searchable: false),
    data_table.column("revised_at", "Limits last changed", searchable: false),
  ]
  live table = data_table.table(@rows, row => row.id, @columns, default_sort: "label.name")

  <title>"Bridges"</title>
  <header>
    <hgroup>
      <h1>"Bridges"</h1>
      <p>"What each bridge can carry, as set by the state's engineers."</p>
    </hgroup>
    if @me.allowed.has(:change_bridges) {
      <a class="button primary" href="/bridges/new"><Icon name={icons.plus}/>"Add a bridge"</a>
    }
  </header>
  <DataTable table={@table} label="Bridge list" empty="No engineer has added a bridge yet.">
    view cell(bridge, field) {
      match field {
        "label.name" => <a class="row-link" href="/bridges/{bridge.id}">{bridge.label.name}</a>
        "road" => "{bridge.label.place.road}"
        "hundredths" => if bridge.label.place.milepost is some(known) {
          "{known}"
        } else {
          "Unknown"
        }
        "length" => "{feet_and_inches(bridge.length)}"
        "revised_at" => "{locale.date_time(bridge.revised_at)}"
        else => "{@table.cell_text(bridge, field)}"
      }
    }
  </DataTable>
}
