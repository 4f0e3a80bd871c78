// The fields in which a hauler enters a truck's axles.
import editing { Draft }
import icons { Icon }
import ../../share/trip { AxleEntry, TruckEntry }
import ../../share/truck { max_axles }
import ./row_ids { new_row_id }

pub view AxleFields(edit entry: Draft<TruckEntry>) {
  // A new axle starts as a copy of the last, since axles come in matching groups.
  fn add_axle() {
    last = @entry.others.last()?.value()
    edit added = @entry.others.add()
    if last is some(axle) { added.set(axle) }
    added.id.set(new_row_id())
  }

  <div class="entry-rows axle-rows">
    <div class="entry-headings" aria-hidden="true">
      <span>"Axle"</span>
      <span>"Weight (lb)"</span>
      <span>"From the axle ahead"</span>
    </div>
    <div>
      <span class="wheel">"1"</span>
      <div>
        <input
          aria-label="Weight of axle 1"
          inputmode="numeric"
          value={edit @entry.front_weight}
          required
        />
      </div>
      <span class="front muted">"Steering axle"</span>
    </div>
    for i, _axle in @entry.others {
      <AxleRow
        number={i + 2}
        axle={edit @entry.others[i]}
        can_remove={@entry.others.size > 1}
        on.remove={_ = @entry.others.remove(i)}
      />
    }
  </div>
  <div class="row">
    <button type="button" disabled={@entry.others.size + 1 >= max_axles} on.click={add_axle()}>
      <Icon name={icons.plus}/>"Add an axle"
    </button>
    <small class="muted">"Write a spacing as 4 ft 6 in, 4'6 or 54 in."</small>
  </div>
}

view AxleRow(number: Int, edit axle: Draft<AxleEntry>, can_remove: Bool, on.remove) {
  <div>
    <span class="wheel">"{number}"</span>
    <div>
      <input
        aria-label="Weight of axle {number}"
        inputmode="numeric"
        value={edit @axle.weight}
        required
      />
    </div>
    <div><input aria-label="Spacing of axle {number}" value={edit @axle.spacing} required/></div>
    <button
      type="button"
      class="ghost icon"
      aria-label="Remove axle {number}"
      disabled={not can_remove}
      on.click={on.remove()}
    >
      <Icon name={icons.x}/>
    </button>
  </div>
}
