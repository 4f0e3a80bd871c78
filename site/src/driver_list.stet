// A permit's legs in order, each with the bridges that its driver has to watch for.
import ../../share/crossing { Crossing }
import ../../share/route { Leg }
import ../../src/permits { PermitSheet }
import ./badges { ConditionBadge }

pub view DriverList(sheet: PermitSheet) {
  live by_id = Map.of(sheet.crossings, it => (it.bridge_id, it))

  <section>
    <h2>"For the driver"</h2>
    <ol class="legs">
      for i, leg in sheet.trip.route key i {
        <li>
          <h3>"{i + 1}. {heading(leg, @by_id)}"</h3>
          if sheet.restricted[i].is_empty() {
            <small class="muted">"No restrictions"</small>
          } else {
            <ul>
              for id in sheet.restricted[i] {
                Crossing { label, condition, .. } =
                  @by_id.get(id) else panic("it's one of the permit's")
                <li>
                  <span class="milepost">{label.place.milepost_text()}</span>
                  <strong>{label.name}</strong>
                  <ConditionBadge condition={condition}/>
                </li>
              }
            </ul>
          }
        </li>
      }
    </ol>
  </section>
}

fn heading(leg: Leg, by_id: Map<Text, Crossing>) -> Text {
  match leg {
    :stretch(it) => "{it.road}, milepost {it.from} to {it.to}"
    :bridge(id) => {
      label = by_id.get(id)?.label else panic("a single bridge never leaves its permit")
      "{label.name} ({label.place.text()})"
    }
  }
}
