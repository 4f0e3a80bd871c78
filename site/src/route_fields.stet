// Where a hauler picks the bridges that they'll cross, and puts them in order.
import icons { Icon }
import extra/sortable { Sortable }
import widgets/combobox { Combobox }
import ../../src/bridges { RatedBridge }

pub view RouteFields(route: List<RatedBridge>, on.change: List<RatedBridge>) {
  var typed = ""
  live found = Server.bridges.search(@typed, route.map(it => it.id))

  fn add(bridge: RatedBridge) {
    @typed = ""
    on.change(route + [bridge])
  }

  fn reorder(move: sortable.Move<Text>) {
    var moved = copy route
    move.apply(edit moved, it => it.id)
    on.change(moved)
  }

  <Sortable
    items={route}
    id={it => it.id}
    name={it => it.label.name}
    label="Your route"
    class="route"
    on.move={reorder(value)}
  >
    view row(bridge) {
      <span class="stop">
        "{bridge.label.name} " <small class="muted">{bridge.label.place.text()}</small>
      </span>
      <button
        type="button"
        class="ghost icon small"
        aria-label="Remove {bridge.label.name}"
        on.click={on.change(route.filter(it => it.id != bridge.id))}
      >
        <Icon name={icons.x}/>
      </button>
    }
  </Sortable>
  <Combobox
    aria-label="Add a bridge"
    placeholder="Add a bridge by its name, number or road"
    mode={:auto_highlight}
    text={@typed}
    options={@found else []}
    no_options={if @found is none { "Searching…" } else { "No other bridge matches." }}
    on.input={@typed = value}
    on.pick={add(value)}
    on.keydown.enter={event.prevent_default()}  // It would send the application.
  >
    view row(bridge) {
      "{bridge.label.name} "
      <small class="muted">"{bridge.label.number} · {bridge.label.place.text()}"</small>
    }
  </Combobox>
}
