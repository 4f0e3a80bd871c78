// How a truck has to cross one bridge, and the axles that are responsible.
import ../../share/crossing { Crossing }
import ../../share/limits { Condition, Rating }
import ../../share/margins { Overload }
import ../../share/truck { Truck }
import ../../share/wording
import ./badges { ConditionBadge }
import ./runs_dialog { RunsDialog }
import ./truck_drawing { TruckDrawing }

pub view CrossingCard(truck: Truck, crossing: Crossing) {
  live overloads = margins.overloads(truck, crossing.rating)
  var shows_runs = false

  <li class="crossing is-{crossing.condition.name}">
    <header>
      <div>
        <h3><a href="/bridges/{crossing.bridge_id}">{crossing.label.name}</a></h3>
        <small class="muted">"{crossing.label.number} · {crossing.label.place.text()}"</small>
      </div>
      if crossing.is_tightened() {
        <small class="was muted">"Was: " <s>{wording.title(crossing.mildest_ever)}</s></small>
      }
      <ConditionBadge condition={crossing.condition}/>
      <button
        class="ghost small screen-only"
        aria-label="All runs on {crossing.label.name}"
        on.click={@shows_runs = true}
      >
        "All runs"
      </button>
    </header>
    if @shows_runs {
      <RunsDialog
        bridge={crossing.label.name}
        truck={truck}
        rating={crossing.rating}
        on.close={@shows_runs = false}
      />
    }
    if crossing.condition != :normal {
      <p class="instruction">{wording.instruction(crossing.condition)}</p>
      <div class="evidence">
        <TruckDrawing truck={truck} marked={@overloads.map(it => it.run)}/>
        <div>
          <h4>"Axles responsible"</h4>
          <Overloads worst={@overloads.first_items(3)} count={@overloads.size}/>
        </div>
      </div>
    }
  </li>
}

// Lists the worst few, since overlapping runs can come to hundreds.
pub view Overloads(worst: [Overload], count: Size) {
  <ul class="overloads">
    for i, overload in worst key i {
      <li>
        <strong>"{wording.axles(overload.run)}: {wording.pounds(overload.excess())} over"</strong>
        <small>{wording.explanation(overload)}</small>
      </li>
    }
    if count > worst.size {
      <li><small>"And {(count - worst.size).with_noun("more run", "more runs")}."</small></li>
    }
  </ul>
}
