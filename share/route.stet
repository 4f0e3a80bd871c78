// The legs of a route, which bridges each one has, and the order that they come in.
import unicode
import ./bridge_label { BridgeLabel }
import ./place { Milepost, Place, Road }

pub const max_legs = 200
pub const max_bridges = 200  // That's in an application. More may join once it's issued.

pub data Stretch { road: Road, from: Milepost, to: Milepost }
  where from != to, "A stretch has to go from one milepost to a different one."

// A single bridge is given by its id. A stretch is kept apart, or every leg would take its room.
pub type Leg = bridge(Text) | stretch(Frozen<Stretch>)

pub fn Leg.picked_id(self) -> Text? {
  if self is :bridge(id) { id } else { none }
}

pub fn Leg.road(self) -> Road? {
  if self is :stretch(stretch) { stretch.road } else { none }
}

// A stretch has each bridge of its road that's between its ends, or has no milepost. Claims use
// this and not `has`, so that a slip there can't change the rule too.
pub spec fn Leg.spec_has(self, bridge_id: Str, place: Place) -> Bool {
  match self {
    :bridge(id) => id == bridge_id
    :stretch(stretch) => stretch.road.key == place.road.key and match place.milepost {
      none => true
      some(at) => stretch.from.hundredths <= at.hundredths <= stretch.to.hundredths
        or stretch.to.hundredths <= at.hundredths <= stretch.from.hundredths
    }
  }
}

pub spec fn spec_reaches(route: [Leg], bridge_id: Str, place: Place) -> Bool {
  any leg in route { leg.spec_has(bridge_id, place) }
}

// Whether the order of travel lets one of a route's bridges be listed ahead of another.
pub spec fn may_precede(
  route: [Leg],
  a_id: Str,
  a: BridgeLabel,
  b_id: Str,
  b: BridgeLabel,
) -> Bool {
  a_leg = route.find_where(leg => leg.spec_has(a_id, a.place)) else return false
  b_leg = route.find_where(leg => leg.spec_has(b_id, b.place)) else return false
  if a_leg != b_leg { return a_leg < b_leg }
  :stretch(stretch) = route[a_leg] else return true
  match (a.place.milepost, b.place.milepost) {
    (none, some(_)) => true
    (some(_), none) => false
    (some(x), some(y)) if x != y =>
      (x.hundredths < y.hundredths) == (stretch.from.hundredths < stretch.to.hundredths)
    else => unicode.name_key(a.number) <= unicode.name_key(b.number)
  }
}

pub fn Leg.has(self, bridge_id: Str, place: Place) -> Bool {
  claim result == @spec_has(bridge_id, place)

  match self {
    :bridge(id) => id == bridge_id
    :stretch(stretch) => stretch.spans(place.milepost) and stretch.road.key == place.road.key
  }
}

// A bridge with no milepost could be anywhere on its road.
fn Stretch.spans(self, milepost: Milepost?) -> Bool {
  at = milepost?.hundredths else return true
  min(@from.hundredths, @to.hundredths) <= at <= max(@from.hundredths, @to.hundredths)
}

pub fn reaches(route: [Leg], bridge_id: Str, place: Place) -> Bool {
  claim result == spec_reaches(route, bridge_id, place)

  route.any(leg => leg.has(bridge_id, place))
}

// Sorting a route's bridges by this puts each where it's first met.
pub fn travel_order(route: [Leg], bridge_id: Str, label: BridgeLabel) -> (Int, Int, Text) {
  first_leg = route.find_where(leg => leg.has(bridge_id, label.place))
    else panic("the bridge is on the route")
  distance = match (route[first_leg], label.place.milepost) {
    (:stretch(stretch), some(at)) => Int(at.hundredths - stretch.from.hundredths).abs()
    else => -1
  }

  (first_leg, distance, unicode.name_key(label.number))
}
