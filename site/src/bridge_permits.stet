// The permits that cross a bridge, and what new limits would do to them.
import tab
import extra/data_table
import ../../share/limits { Rating }
import ../../src/permit_list { PermitOverBridge }
import ../../src/permit_preview { Preview }
import ./badges { ConditionBadge }
import ./crossing_card { Overloads }
import ./permits_screen { PermitCell }

// Pause it while the screen has a form, since that isn't sent while any live query is loading.
pub view BridgePermits(bridge_id: Text, is_paused: Bool) {
  var permits: List<PermitOverBridge>? = none  // until they've come
  live columns = [
    data_table.column("permit.load", "Load", cell_class: "wrap"),
    data_table.column("condition", "At this bridge"),
    data_table.column("permit.status", "Permit"),
    data_table.column("permit.holder", "Hauler"),
    data_table.column("permit.weight", "Gross weight"),
    data_table.column("permit.first_day", "Travel"),
  ]
  live table =
    data_table.table(@permits, it => it.permit.number, @columns, default_sort: "-condition")

  if not is_paused {
    <FollowPermits bridge_id={bridge_id} permits={edit @permits}/>
  }
  <data_table.Table
    table={@table}
    label="Permits over this bridge"
    empty="There are none."
    class="over-bridge"
  >
    view cell(row, field) {
      match field.strip_prefix("permit.") {
        some(name) => <PermitCell row={row.permit} field={name}/>
        none => <ConditionBadge condition={row.condition}/>
      }
    }
  </data_table.Table>
  if (@permits?.size else 0) > 10 { <data_table.Footer table={@table}/> }
}

view FollowPermits(bridge_id: Text, edit permits: List<PermitOverBridge>?) {
  // This isn't awaited, so that no number of permits can keep an engineer from the limits.
  live fetched = Server.permit_list.over_bridge(bridge_id)

  task keep_fetched {
    restart on @fetched

    if @fetched is some(found) { @permits = found }
  }
}

// A form isn't sent while a live query is loading, so this asks in a task, and keeps asking.
pub view Impact(bridge_id: Text, proposed: Rating) {
  var preview: Preview? = none
  var has_failed = false

  task follow {
    run while tab.visible
    restart on proposed

    @preview = none
    loop {
      @preview = some(await Server.permit_preview.of_limits(bridge_id, proposed)) catch _ { none }
      @has_failed = @preview is none
      await sleep(2s)
    }
  }

  if @preview is some(found) {
    <Effects preview={found}/>
  } else if @has_failed {
    <p class="muted">"The permits over this bridge can't be found just now. You can still save."</p>
  } else {
    <p class="muted">"Finding the permits over this bridge…"</p>
  }
}

view Effects(preview: Preview) {
  live unlisted = preview.suspended + preview.stricter + preview.milder - preview.worst.size

  <dl class="tally">
    <div>
      <dt>"Suspended"</dt><dd class.danger={preview.suspended > 0}>"{preview.suspended}"</dd>
    </div>
    <div><dt>"Stricter"</dt><dd>"{preview.stricter}"</dd></div>
    <div><dt>"Milder"</dt><dd>"{preview.milder}"</dd></div>
    <div><dt>"Unchanged"</dt><dd>"{preview.unchanged}"</dd></div>
  </dl>
  <ul class="list effects">
    for permit in preview.worst {
      <li>
        <h3>"{permit.load} " <small class="muted">"{permit.holder} · {permit.number}"</small></h3>
        <p class="row">
          <ConditionBadge condition={permit.was}/>
          "→"
          <ConditionBadge condition={permit.now}/>
        </p>
        <Overloads worst={permit.overloads} count={permit.overload_count}/>
      </li>
    }
  </ul>
  if @unlisted > 0 {
    <p class="muted unlisted">"And {@unlisted.with_noun("more permit", "more permits")}."</p>
  }
}
