// The list of bridges.
import fields
import icons { Icon }
import locale
import extra/data_table { DataTable }
import ../../share/length { feet_and_inches }
import ../../src/account
import ../../src/bridges { BridgeRow }
import ../../src/permit_counts { PermitCount }
import ./layout { Shell }

// `permits` is none until the counts have come.
data CountedBridge { bridge: BridgeRow, permits: PermitCount? }

CountedBridge is fields.Fields

view BridgesScreen() at "/bridges" in Shell {
  live me = await Server.account.me()
  live listed = await Server.bridges.list()

  // The bridges mustn't wait for their counts (asking.stet).
  live counts = Server.permit_counts.by_bridge()
  live counts_by_id = Map.of(@counts else [], it => (it.id, it.permits))
  live rows = @listed.map(bridge => CountedBridge {
    bridge,
    permits: if @counts is none { none } else { @counts_by_id.get(bridge.id) else PermitCount {} },
  })

  live columns = [
    data_table.column("bridge.label.name", "Bridge"),
    data_table.column("bridge.label.number", "Number"),
    data_table.column("bridge.road", "Road", filter: true, also_shows: ["bridge.label.place.road"]),
    data_table.column("bridge.hundredths", "Milepost", searchable: false),
    data_table.column("bridge.length", "Length", searchable: false),
    data_table.column(
      "bridge.revised_at",
      "Limits last changed",
      cell_class: "wrap",
      searchable: false,
    ),
    data_table.column("permits.open", "Open permits", searchable: false),
    data_table.column("permits.restricted", "Restricted", searchable: false),
  ]
  live table =
    data_table.table(@rows, row => row.bridge.id, @columns, default_sort: "bridge.label.name")

  <title>"Bridges"</title>
  <header>
    <hgroup>
      <h1>"Bridges"</h1>
      <p>
        "What each bridge can carry, as set by the state's engineers."
        if not @me.allowed.has(:see_all_permits) { " Only your own permits are counted." }
      </p>
    </hgroup>
    if @me.allowed.has(:change_bridges) {
      <a class="button primary" href="/bridges/new"><Icon name={icons.plus}/>"Add a bridge"</a>
    }
  </header>
  <DataTable
    table={@table}
    class="bridge-list"
    label="Bridge list"
    empty="No engineer has added a bridge yet."
  >
    view cell(row, field) {
      bridge = row.bridge
      match field {
        "bridge.label.name" => <a class="row-link" href="/bridges/{bridge.id}">
          {bridge.label.name}
        </a>
        "bridge.road" => "{bridge.label.place.road}"
        "bridge.hundredths" => if bridge.label.place.milepost is some(known) {
          "{known}"
        } else {
          "Unknown"
        }
        "bridge.length" => "{feet_and_inches(bridge.length)}"
        "bridge.revised_at" => "{locale.date_time(bridge.revised_at)}"
        "permits.open" => "{row.permits?.open.with_commas() else "…"}"
        "permits.restricted" => "{row.permits?.restricted.with_commas() else "…"}"
        else => "{@table.cell_text(row, field)}"
      }
    }
  </DataTable>
}
