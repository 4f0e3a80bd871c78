// Shows what a permit would say while its application is being filled in.
import calls
import ../../share/crossing { Crossing, condition_for, strictest }
import ../../share/length { feet_and_inches }
import ../../share/limits { Condition }
import ../../share/route { Leg }
import ../../share/truck { Truck }
import ../../share/wording
import ../../src/applications
import ../../src/bridges { RatedBridge }
import ./crossing_card { CrossingCard }
import ./truck_drawing { TruckDrawing }

// A leg is none while it's unfinished, or has a mistake in it.
pub view RouteCheck(truck: Truck, legs: List<Leg?>) {
  live whole = truck.whole()
  live survey = Server.applications.survey(legs.filter_map(leg => leg))
  live kept = calls.keep_previous(@survey)
  live crossings = if @kept.value is some(:found(found)) {
    found.map(bridge => crossing_of(truck, bridge))
  } else {
    []
  }

  <figure class="card">
    <TruckDrawing truck={truck}/>
    <figcaption>
      "{wording.pounds(@whole.weight)} on {truck.weights.size} axles, over {feet_and_inches(@whole.span)}"
    </figcaption>
  </figure>
  if legs.is_empty() {
    <p class="empty">
      "Add a stretch of road or a bridge, to see how each bridge must be crossed."
    </p>
  } else {
    if legs.find_where(leg => leg is none) is some(i) {
      <p class="alert" role="status">
        "Leg {i + 1} isn't checked yet. It needs a road and two different mileposts, from 0 to 999.99 with up to two decimals."
      </p>
    } else {
      match @survey {
        none => <p class="alert" role="status">"Checking the route…"</p>
        some(:refused(why)) => <p class="alert danger" role="status">{why}</p>
        some(:found(_)) => <Verdict condition={strictest(@crossings.map(it => it.condition))}/>
      }
    }
    <ol class="crossings">
      for each_crossing in @crossings { <CrossingCard truck={truck} crossing={each_crossing}/> }
    </ol>
  }
}

view Verdict(condition: Condition) {
  match condition {
    :normal => <p class="alert success" role="status">"Every bridge can be crossed normally."</p>
    :slow | :alone => <p class="alert warning" role="status">
      "This route is allowed, with conditions."
    </p>
    :barred => <p class="alert danger" role="status">
      "This route isn't allowed. Lighten or spread the marked axles, or go another way."
    </p>
  }
}

fn crossing_of(truck: Truck, bridge: RatedBridge) -> Crossing {
  RatedBridge { id, label, rating } = bridge
  condition = condition_for(truck, rating)
  Crossing { bridge_id: id, label, rating, condition, mildest_ever: condition }
}
