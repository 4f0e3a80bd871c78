// The fields in which an engineer enters a bridge and its limits.
import editing { Draft }
import icons { Icon }
import ../../share/bridge_label { BridgeLabel }
import ../../share/limits { max_limits }
import ../../share/rating_entry { LimitEntry, RatingEntry }
import ./layout { Field }
import ./row_ids { new_row_id }

pub view LabelFields(edit label: Draft<BridgeLabel>) {
  <div class="field-row">
    <Field label="Name" value={edit @label.name} required/>
    <Field label="Structure number" value={edit @label.number} required/>
    <Field label="Road" value={edit @label.place.road} required/>
    <Field label="Milepost (optional)" inputmode="decimal" value={edit @label.place.milepost}/>
  </div>
}

pub view RatingFields(edit entry: Draft<RatingEntry>) {
  <div class="short-field">
    <Field
      label="Length of the bridge"
      value={edit @entry.length}
      placeholder="Such as 80 ft"
      required
    />
  </div>
  <div class="entry-rows limit-rows">
    <div class="entry-headings" aria-hidden="true">
      <span>"Axles within"</span>
      <span>"Normal (lb)"</span>
      <span>"Slowly (lb)"</span>
      <span>"Alone (lb)"</span>
    </div>
    for i, _row in @entry.rows {
      <LimitFields number={i + 1} row={edit @entry.rows[i]} on.remove={_ = @entry.rows.remove(i)}/>
    }
  </div>
  <div class="row">
    <button
      type="button"
      disabled={@entry.rows.size >= max_limits}
      on.click={@entry.rows.add().id.set(new_row_id())}
    >
      <Icon name={icons.plus}/>"Add a limit"
    </button>
    <small class="muted">
      "A length of 0 limits each single axle. The longest has to cover the bridge."
    </small>
  </div>
}

view LimitFields(number: Int, edit row: Draft<LimitEntry>, on.remove) {
  <div>
    <div><input aria-label="Length {number}" value={edit @row.within} required/></div>
    <div>
      <input
        aria-label="Normal limit {number}"
        inputmode="numeric"
        value={edit @row.normal}
        required
      />
    </div>
    <div>
      <input aria-label="Slow limit {number}" inputmode="numeric" value={edit @row.slow} required/>
    </div>
    <div>
      <input
        aria-label="Alone limit {number}"
        inputmode="numeric"
        value={edit @row.alone}
        required
      />
    </div>
    <button
      type="button"
      class="ghost icon"
      aria-label="Remove limit {number}"
      on.click={on.remove()}
    >
      <Icon name={icons.x}/>
    </button>
  </div>
}
