// Finds the bridges that lie on a route's legs.
import ../share/place { Road }
import ../share/route { Leg, is_on, reaches }
import ./state { State }

// What claims mean by a route's bridges. It goes by every saved row, and not by an index.
pub spec fn lies_on(db: State, route: [Leg], id: Str) -> Bool {
  db.current_place(id) is some(place) and is_on(route, id, place)
}

// The single bridges count even if there are no such bridges, so that a caller has to refuse those.
pub spec fn is_found(db: State, route: [Leg], id: Str) -> Bool {
  route.has(:bridge(id)) or lies_on(db, route, id)
}

// Returns the id of each bridge that's on the route now, in no particular order.
pub fn bridges_on(db: State, route: [Leg]) -> List<Text> {
  claim every id: Text { result.has(id) == is_found(db, route, id) }
  claim every j in 0..result.size {
    every i in 0..j { result[i] != result[j] }
  }

  bridges_since(db, route, Int.max_value())
}

// Also returns those that have been on it at some time since the change with this serial.
pub fn bridges_since(db: State, route: [Leg], serial: Int) -> List<Text> {
  var found = Set.of(route.filter_map(leg => leg.picked_id()))

  // A road is only walked once, however many stretches of it there are.
  for road_key in Set.of(route.filter_map(leg => leg.road()?.key)) {
    stretches = route.filter(leg => leg.road()?.key == road_key)
    for row in db.bridges.all_with_key(it => it.roads, road_key) {
      // A stretch takes no notice of a bridge's id.
      is_reached = row.read(bridge => {
        bridge.revisions_since(serial).any(it => reaches(stretches, "", it.place))
      })

      if is_reached { found.add(row.key()) }
    }
  }

  found.into_list()
}

pub spec fn has_a_bridge(db: State, road: Road) -> Bool {
  any id: Text { db.current_place(id)?.road.key == some(road.key) }
}

pub fn is_known(db: State, road: Road) -> Bool {
  claim result == has_a_bridge(db, road)

  for row in db.bridges.all_with_key(it => it.roads, road.key) {
    if row.read(bridge => bridge.latest().place.road.key == road.key) { return true }
  }

  false
}
