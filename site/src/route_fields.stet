// Where a hauler enters the legs of their route, and puts them in order.
import calls
import editing { Draft }
import icons { Icon }
import unicode
import extra/sortable { Sortable }
import widgets/combobox { Combobox }
import ../../share/bridge_label { BridgeLabel }
import ../../share/place { Milepost, Road }
import ../../share/route { Stretch, max_legs }
import ../../share/trip { LegEntry }
import ../../src/bridges { RatedBridge }
import ./asking { ask_aside }
import ./layout { Field }
import ./row_ids { new_row_id }

// `label` is that of a single bridge, once it has been fetched.
data LegRow { id: Int, index: Size, is_stretch: Bool, label: BridgeLabel? }

fn LegRow.name(self) -> Text { @label?.name else "leg {@index + 1}" }

pub view RouteFields(edit legs: Draft<List<LegEntry>>) {
  live ids = @legs.filter_map(entry => picked_id(entry))
  live fetched = Server.bridges.picked(@ids)
  live kept = calls.keep_previous(@fetched)
  var just_picked: List<RatedBridge> = []  // Their names are shown before they've been fetched.
  live known = (@kept.value else []) + @just_picked
  live rows = List.filled_by(@legs.size, index => {
    bridge_id = picked_id(@legs[index])
    LegRow {
      id: @legs[index].id.value() else index,
      index,
      is_stretch: bridge_id is none,
      label: @known.first_where(it => bridge_id == it.id)?.label,
    }
  })

  live is_full = @legs.size >= max_legs

  // The stretches share one query, since only the one that has the focus shows suggestions.
  var typed_road = ""
  live roads = Server.bridges.roads(@typed_road)

  fn add_bridge(bridge: RatedBridge) {
    @just_picked.insert(0, bridge)
    @legs.add().set(LegEntry { id: new_row_id(), leg: :bridge(bridge.id) })
  }

  // A draft's case can only be chosen with a value, so this starts from one and clears it.
  fn add_stretch() {
    (from, to) = (Milepost { hundredths: 0 }, Milepost { hundredths: 1 })
    edit added = @legs.add()
    added.set(LegEntry { id: new_row_id(), leg: :stretch(Stretch { road: Road("?"), from, to }) })
    editing.enter(edit added.leg.stretch.road, "")
    editing.enter(edit added.leg.stretch.from, "")
    editing.enter(edit added.leg.stretch.to, "")
  }

  fn reorder(move: sortable.Move<Int>) {
    from = @rows.find_where(it => it.id == move.id) else return
    moved = @legs.remove(from)
    @legs.insert(@legs.find_where(it => it.id.value() == move.before) else @legs.size, moved)
  }

  <Sortable
    items={@rows}
    id={it => it.id}
    name={it => it.name()}
    label="Your route"
    class="route"
    on.move={reorder(value)}
  >
    view row(leg) {
      if leg.is_stretch {
        <StretchFields
          number={leg.index + 1}
          stretch={edit @legs[leg.index].leg.stretch}
          roads={@roads}
          on.search={@typed_road = value}
        />
      } else {
        <span class="stop">
          "{leg.label?.name else "…"} "
          <small class="muted">{leg.label?.place.text() else ""}</small>
        </span>
      }
      <button
        type="button"
        class="ghost icon small"
        aria-label="Remove {leg.name()}"
        on.click={@legs.retain(it => it.id.value() != leg.id)}
      >
        <Icon name={icons.x}/>
      </button>
    }
  </Sortable>
  <div class="row">
    <button type="button" disabled={@is_full} on.click={add_stretch()}>
      <Icon name={icons.plus}/>"Add a stretch of road"
    </button>
    <small class="muted">"The desk finds its bridges."</small>
  </div>
  <div>
    <BridgePicker legs={edit @legs} chosen={@ids} is_full={@is_full} on.pick={add_bridge(value)}/>
  </div>
}

fn picked_id(entry: Draft<LegEntry>) -> Text? { entry.leg.value()?.to_leg().picked_id() }

view StretchFields(number: Int, edit stretch: Draft<Stretch>, roads: List<Text>?, on.search: Text) {
  <div class="stop stretch">
    <div>
      <span class="leg-number">"Leg {number}"</span>
      <Combobox
        aria-label="Road of leg {number}"
        placeholder="Road"
        form-part={edit @stretch.road}
        text={@stretch.road.text()}
        options={roads else []}
        no_options={if roads is none { "Searching…" } else { "No bridge is on such a road." }}
        on.focus={on.search(@stretch.road.text())}
        on.input={
          editing.enter(edit @stretch.road, value)
          on.search(value)
        }
        on.pick={editing.enter(edit @stretch.road, value)}
        on.keydown.enter={event.prevent_default()}  // It would send the application.
      >
        view row(road) { {road} }
      </Combobox>
    </div>
    <Field
      label="From milepost"
      aria-label="From milepost of leg {number}"
      inputmode="decimal"
      value={edit @stretch.from}
      required
    />
    <Field
      label="To milepost"
      aria-label="To milepost of leg {number}"
      inputmode="decimal"
      value={edit @stretch.to}
      required
    />
  </div>
}

view BridgePicker(
  edit legs: Draft<List<LegEntry>>,
  chosen: List<Text>,
  is_full: Bool,
  on.pick: RatedBridge,
) {
  var typed = ""

  // A press has to be told of a bridge that isn't picked, so this can't be a live query
  // (asking.stet).
  live search = ask_aside((@typed, chosen), ((text, ids)) => await Server.bridges.search(text, ids))
  live found = @search.answer

  <Combobox
    aria-label="Add a bridge"
    form-part={edit @legs}  // The form only heeds the problem of a field that it reads.
    form-problem={
      if not unicode.trim(@typed).is_empty() {
        "Pick the bridge from the list, or clear this field."
      }
    }
    placeholder="Or add one bridge, by its name, number or road"
    mode={:auto_highlight}
    text={@typed}
    options={if is_full { [] } else { @found?.bridges else [] }}
    no_options={
      if is_full {
        "A route can have up to {max_legs} legs."
      } else if @found is none {
        "Searching…"
      } else {
        "No other bridge matches."
      }
    }
    on.input={@typed = value}
    on.pick={
      @typed = ""
      on.pick(value)
    }
    on.keydown.enter={event.prevent_default()}  // It would send the application.
  >
    view heading(_bridge, index) {
      if index == 0 and @found?.has_more == true {
        <small class="muted more-matches">
          "More bridges match. Keep typing to narrow the list."
        </small>
      }
    }
    view row(bridge) {
      "{bridge.label.name} "
      <small class="muted">"{bridge.label.number} · {bridge.label.place.text()}"</small>
    }
  </Combobox>
}
