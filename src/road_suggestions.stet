// The roads that a hauler is offered as they enter a stretch.
part of bridges

import ../share/place { road_key }

const max_roads = 20

// Suggests the roads that bridges are on, once each. One that was typed in full comes first.
export query roads(_user: User, db: State, typed: Text) -> List<Text> {
  wanted = road_key(typed.first_bytes(400))
  var spellings = Map<Text, Text>()
  for row in db.bridges.all() {
    road = row.read(bridge => bridge.latest().place.road)
    if road.key.contains(wanted) and not spellings.has(road.key) { spellings[road.key] = road.name }
  }

  keys = spellings.keys().sorted_by(key => (not key.starts_with(wanted), key.size, key[..]))
  keys.first_items(max_roads).filter_map(key => spellings.get(key))
}
