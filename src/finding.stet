// Finds the bridges that lie on a route's legs.
import ../share/place { Place, Road }
import ../share/route { Leg, is_on, meets }
import ./state { State, spot_of, unknown_milepost }

// What claims mean by a route's bridges. It goes by every saved row, and not by an index.
pub spec fn lies_on(db: State, route: [Leg], id: Str) -> Bool {
  db.current_place(id) is some(place) and is_on(route, id, place)
}

// The single bridges count even if there are no such bridges, so that a caller has to refuse those.
pub spec fn is_found(db: State, route: [Leg], id: Str) -> Bool {
  route.has(:bridge(id)) or lies_on(db, route, id)
}

// Returns the id of each bridge that's on the route now, in no particular order.
pub fn bridges_on(db: State, route: [Leg]) -> List<Text> {
  claim every id: Text { result.has(id) == is_found(db, route, id) }
  claim every j in 0..result.size {
    every i in 0..j { result[i] != result[j] }
  }

  var found = Set.of(route.filter_map(leg => leg.picked_id()))
  for span in spans_of(route) {
    Span { road, low, high } = span
    found.extend(db.bridges.all_by(it => it.spot).from((road, low)).through((road, high)).keys())
  }

  found.into_list()
}

// Also returns those that have left it after the change with this serial.
pub fn bridges_since(db: State, route: [Leg], serial: Int) -> List<Text> {
  var found = Set.of(bridges_on(db, route))
  for span in spans_of(route) {
    Span { road, low, high } = span
    for row in db.departures.all().after((road, low, serial)).before((road, high + 1, 0)) {
      if row.key().2 > serial { found.add(row.value()) }
    }
  }

  found.into_list()
}

// The spots of one road, from `low` through `high`.
data Span { road: Text, low: Int, high: Int }

spec fn covers(spans: [Span], road: Text, at: Int) -> Bool {
  any span in spans { span.road == road and span.low <= at <= span.high }
}

// Spans that overlap are merged, so that 200 stretches of one road take no longer than one.
fn spans_of(route: [Leg]) -> List<Span> {
  claim every place: Place {
    covers(result, spot_of(place).0, spot_of(place).1)
      == any leg in route { leg is :stretch(_) and meets(leg, "", place) }
  }

  merged(route.flat_map(spans_of_leg).sorted_by(span => (span.road[..], span.low)))
}

fn spans_of_leg(leg: Leg) -> List<Span> {
  :stretch(stretch) = leg else return []
  (road, from, to) = (stretch.road.key, stretch.from.hundredths, stretch.to.hundredths)
  [
    Span { road, low: unknown_milepost, high: unknown_milepost },
    Span { road, low: min(from, to), high: max(from, to) },
  ]
}

fn merged(spans: [Span]) -> List<Span> {
  claim every road: Text {
    every at: Int { covers(result, road, at) == covers(spans, road, at) }
  }

  var kept = List<Span>()
  for span in spans {
    if edit kept.last() is some(last)
        and last.road == span.road
        and last.low <= span.low <= last.high {
      last.high = max(last.high, span.high)
    } else {
      kept.push(span)
    }
  }

  kept
}

pub spec fn has_a_bridge(db: State, road: Road) -> Bool {
  any id: Text { db.current_place(id)?.road.key == some(road.key) }
}

pub fn is_known(db: State, road: Road) -> Bool {
  claim result == has_a_bridge(db, road)

  db.bridges.count_by(it => it.road, road.key) > 0
}
