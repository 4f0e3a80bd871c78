// Finds the bridges that lie on a route's legs.
import ../share/place { Place, Road }
import ../share/route { Leg, spec_reaches }
import ./state { Offset, State, offset_of, spot_number, unknown_offset }

// What claims mean by a route's bridges. It goes by every saved row, and not by an index.
pub spec fn lies_on(db: State, route: [Leg], id: Str) -> Bool {
  db.current_place(id) is some(place) and spec_reaches(route, id, place)
}

// The single bridges count even if there are no such bridges, so that a caller has to refuse those.
pub spec fn is_found(db: State, route: [Leg], id: Str) -> Bool {
  route.has(:bridge(id)) or lies_on(db, route, id)
}

// Returns the id of each bridge that's on the route now, in no particular order.
pub fn bridges_on(db: State, route: [Leg]) -> List<Text> {
  claim every id: Text { result.has(id) == is_found(db, route, id) }
  claim every j in 0..result.size {
    every i in 0..j { result[i] != result[j] }
  }

  Set.of(route.filter_map(leg => leg.picked_id()) + on_stretches(db, route)).into_list()
}

fn on_stretches(db: State, route: [Leg]) -> List<Text> {
  claim every id: Text {
    result.has(id) == (db.current_place(id) is some(place) and is_on_a_stretch(route, place))
  }

  spans_of(route).flat_map(span => bridges_in(db, span))
}

spec fn is_on_a_stretch(route: [Leg], place: Place) -> Bool {
  any leg in route { leg is :stretch(_) and leg.spec_has("", place) }
}

fn bridges_in(db: State, span: Span) -> List<Text> {
  claim every id: Text {
    result.has(id)
      == (db.current_place(id) is some(place) and span.has(place.road.key, offset_of(place)))
  }

  numbered(db, spot_number(span.road, span.low), spot_number(span.road, span.high))
    .filter(id => is_on_road(db, id, span.road))
}

fn numbered(db: State, first: Int, last: Int) -> List<Text> {
  claim every id in result {
    db.bridges.row(id) is some(bridge) and first <= bridge.spot() <= last
  }

  claim every id: Text {
    if db.bridges.row(id) is some(bridge) and first <= bridge.spot() <= last { result.has(id) }
  }

  db.bridges.all_by(it => it.spot).from(first).through(last).keys()
}

fn is_on_road(db: State, id: Str, road_key: Str) -> Bool {
  claim result == (db.current_place(id) is some(place) and place.road.key == road_key)

  db.bridges.read(id, bridge => bridge.latest().place.road.key == road_key) == some(true)
}

// Also returns those that have left it after the change with this serial.
pub fn bridges_since(db: State, route: [Leg], serial: Int) -> List<Text> {
  var found = Set.of(bridges_on(db, route))
  for span in spans_of(route) {
    Span { road, low, high } = span
    for row in db.departures.all().after((road, low, serial)).before((road, high + 1, 0)) {
      if row.key().2 > serial { found.add(row.value()) }
    }
  }

  found.into_list()
}

// The offsets along one road, from `low` through `high`.
data Span { road: Text, low: Offset, high: Offset }

spec fn Span.has(self, road: Text, at: Int) -> Bool { road == @road and @low <= at <= @high }

spec fn covers(spans: [Span], road: Text, at: Int) -> Bool {
  any span in spans { span.has(road, at) }
}

// Spans that overlap are merged, so that 200 stretches of one road take no longer than one.
fn spans_of(route: [Leg]) -> List<Span> {
  claim every place: Place {
    covers(result, place.road.key, offset_of(place)) == is_on_a_stretch(route, place)
  }

  merged(route.flat_map(spans_of_leg).sorted_by(span => (span.road[..], span.low)))
}

fn spans_of_leg(leg: Leg) -> List<Span> {
  :stretch(stretch) = leg else return []
  (road, from, to) = (stretch.road.key, stretch.from.hundredths, stretch.to.hundredths)
  [
    Span { road, low: unknown_offset, high: unknown_offset },
    Span { road, low: min(from, to), high: max(from, to) },
  ]
}

fn merged(spans: [Span]) -> List<Span> {
  claim every road: Text {
    every at: Int { covers(result, road, at) == covers(spans, road, at) }
  }

  var kept = List<Span>()
  for span in spans {
    if edit kept.last() is some(last)
        and last.road == span.road
        and last.low <= span.low <= last.high {
      last.high = max(last.high, span.high)
    } else {
      kept.push(span)
    }
  }

  kept
}

pub spec fn spec_has_a_bridge(db: State, road: Road) -> Bool {
  any id: Text { db.current_place(id)?.road.key == some(road.key) }
}

pub fn has_a_bridge(db: State, road: Road) -> Bool {
  claim result == spec_has_a_bridge(db, road)

  db.bridges.count_by(it => it.road, road.key) > 0
}
