// The permits that cross a bridge, and what new limits would do to them.
import extra/data_table
import ../../share/crossing { condition_for }
import ../../share/limits { Condition, Rating }
import ../../share/margins
import ../../src/permit_list { PermitOverBridge }
import ./badges { ConditionBadge }
import ./crossing_card { Overloads }
import ./permits_screen { PermitCell }

// `permits` is none until they've come.
pub view BridgePermits(permits: List<PermitOverBridge>?) {
  live columns = [
    data_table.column("permit.load", "Load", cell_class: "wrap"),
    data_table.column("condition", "At this bridge"),
    data_table.column("permit.status", "Permit"),
    data_table.column("permit.holder", "Hauler"),
    data_table.column("permit.weight", "Gross weight"),
    data_table.column("permit.first_day", "Travel"),
  ]
  live table =
    data_table.table(permits, it => it.permit.number, @columns, default_sort: "-condition")

  <data_table.Table
    table={@table}
    label="Permits over this bridge"
    empty="There are none."
    class="over-bridge"
  >
    view cell(row, field) {
      match field.strip_prefix("permit.") {
        some(name) => <PermitCell row={row.permit} field={name}/>
        none => <ConditionBadge condition={row.condition}/>
      }
    }
  </data_table.Table>
  if (permits?.size else 0) > 10 { <data_table.Footer table={@table}/> }
}

// A permit's crossing, and the `condition` that it would have under the proposed limits.
data Effect { current: PermitOverBridge, condition: Condition }

pub view Impact(permits: List<PermitOverBridge>, proposed: Rating) {
  live effects = permits
    .map(it => Effect { current: it, condition: condition_for(it.truck, proposed) })
    .filter(it => it.condition != it.current.condition)
    .sorted_by(it => -Int(it.condition))
  live barred = @effects.count(it => it.condition == :barred)
  live milder = @effects.count(it => it.current.condition.is_stricter_than(it.condition))

  <dl class="tally">
    <div><dt>"Suspended"</dt><dd class.danger={@barred > 0}>"{@barred}"</dd></div>
    <div><dt>"Stricter"</dt><dd>"{@effects.size - @barred - @milder}"</dd></div>
    <div><dt>"Milder"</dt><dd>"{@milder}"</dd></div>
    <div><dt>"Unchanged"</dt><dd>"{permits.size - @effects.size}"</dd></div>
  </dl>
  <ul class="list effects">
    for effect in @effects key effect.current.permit.number {
      permit = effect.current.permit
      <li>
        <h3>"{permit.load} " <small class="muted">"{permit.holder} · {permit.number}"</small></h3>
        <p class="row">
          <ConditionBadge condition={effect.current.condition}/>
          "→"
          <ConditionBadge condition={effect.condition}/>
        </p>
        <Overloads overloads={margins.overloads(effect.current.truck, proposed)} most={1}/>
      </li>
    }
  </ul>
}
