// The permits that cross a bridge.
import extra/data_table
import ../../src/permit_list { PermitOverBridge }
import ./badges { ConditionBadge }
import ./permits_screen { PermitCell }

// Pause it while the screen has a form, which its query would hold up (asking.stet).
pub view BridgePermits(bridge_id: Text, is_paused: Bool) {
  var permits: List<PermitOverBridge>? = none  // until they've come
  live columns = [
    data_table.column("permit.load", "Load", cell_class: "wrap"),
    data_table.column("condition", "At this bridge"),
    data_table.column("permit.status", "Permit"),
    data_table.column("permit.holder", "Hauler"),
    data_table.column("permit.weight", "Gross weight"),
    data_table.column("permit.first_day", "Travel"),
  ]
  live table =
    data_table.table(@permits, it => it.permit.number, @columns, default_sort: "-condition")

  if not is_paused {
    <FollowPermits bridge_id={bridge_id} permits={edit @permits}/>
  }
  <data_table.Table
    table={@table}
    label="Permits over this bridge"
    empty="There are none."
    class="over-bridge"
  >
    view cell(row, field) {
      match field.strip_prefix("permit.") {
        some(name) => <PermitCell row={row.permit} field={name}/>
        none => <ConditionBadge condition={row.condition}/>
      }
    }
  </data_table.Table>
  if (@permits?.size else 0) > 10 { <data_table.Footer table={@table}/> }
}

// This view is removed to stop its query, so it leaves each result in its caller's var.
view FollowPermits(bridge_id: Text, edit permits: List<PermitOverBridge>?) {
  live fetched = Server.permit_list.over_bridge(bridge_id)

  task keep_fetched {
    restart on @fetched

    if @fetched is some(found) { @permits = found }
  }
}
