// Shows what a permit would say while its application is being filled in.
import ../../share/crossing { condition_for, strictest }
import ../../share/length { feet_and_inches }
import ../../share/truck { Truck }
import ../../share/wording
import ../../src/bridges { RatedBridge }
import ../../src/permits { Crossing }
import ./crossing_card { CrossingCard }
import ./truck_drawing { TruckDrawing }

pub view RouteCheck(truck: Truck, route: List<RatedBridge>) {
  live whole = truck.whole()
  live crossings = route.map(bridge => crossing_of(truck, bridge))

  <figure class="card">
    <TruckDrawing truck={truck}/>
    <figcaption>
      "{wording.pounds(@whole.weight)} on {truck.weights.size} axles, over {feet_and_inches(@whole.span)}"
    </figcaption>
  </figure>
  if route.is_empty() {
    <p class="empty">"Add bridges to see how each must be crossed."</p>
  } else {
    match strictest(@crossings.map(it => it.condition)) {
      :normal => <p class="alert success" role="status">"Every bridge can be crossed normally."</p>
      :slow | :alone => <p class="alert warning" role="status">
        "This route is allowed, with conditions."
      </p>
      :barred => <p class="alert danger" role="status">
        "This route isn't allowed. Lighten or spread the marked axles, or go another way."
      </p>
    }
    <ol class="crossings">
      for each_crossing in @crossings { <CrossingCard truck={truck} crossing={each_crossing}/> }
    </ol>
  }
}

fn crossing_of(truck: Truck, bridge: RatedBridge) -> Crossing {
  RatedBridge { id, label, rating } = bridge
  condition = condition_for(truck, rating)
  Crossing { bridge_id: id, label, rating, condition, mildest_ever: condition }
}
