// Works out a permit's terms from the bridges as they are now.
import time { Date }
import ../share/crossing { Crossing, condition_for }
import ../share/crossing_rules { is_lowered, lowering_never_loosens }
import ../share/limits { Condition, Rating }
import ../share/place { Place }
import ../share/route { Leg, may_precede, reaches, spec_reaches, travel_order }
import ../share/trip { Trip }
import ./finding { is_found, lies_on }
import ./state { Bridge, Permit, Revision, State }

// From the most urgent to the least, which is how the list is sorted.
pub table Status     | title: Str {
  suspended          | "Suspended"
  tightened          | "Stricter terms"
  upcoming_tightened | "Stricter terms, not yet valid"
  valid              | "Valid"
  upcoming           | "Not yet valid"
  expired            | "Expired"
  surrendered        | "Surrendered"
}

pub type Cause = new_limits | joined | left

// A revision of a bridge that altered how this permit's truck has to cross it.
pub data Change {
  key serial: Int,
  bridge: Text,
  cause: Cause,
  was: Condition,
  now: Condition,
  reason: Text,
  at: Moment,
  is_unread: Bool,
}

// They come in no particular order, since a list of permits has no need of one.
pub fn crossings(db: State, permit: Permit) -> List<Crossing> {
  claim are_current(result, db, permit)
  claim every today: Date {
    status(permit, result, today) == spec_status(db, permit, today)
  }

  finding.bridges_on(db, permit.trip.route)
    .map(id => read_bridge(db, id, bridge => crossing_of(permit, id, bridge)))
}

pub fn in_travel_order(trip: Trip, terms: [Crossing]) -> List<Crossing> {
  claim is_permutation(result, terms)
  claim if every it in terms { spec_reaches(trip.route, it.bridge_id, it.label.place) } {
    are_in_order(result, trip.route)
  }

  terms.sorted_by(it => travel_order(trip.route, it.bridge_id, it.label))
}

pub spec fn are_in_order(terms: [Crossing], route: [Leg]) -> Bool {
  every i in 1..terms.size {
    may_precede(
      route,
      terms[i - 1].bridge_id,
      terms[i - 1].label,
      terms[i].bridge_id,
      terms[i].label,
    )
  }
}

// For the driver: the ids of a leg's bridges that aren't crossed normally, as the leg meets them.
pub fn restricted_on(leg: Leg, terms: [Crossing]) -> List<Text> {
  claim every id: Text {
    result.has(id) == any it in terms {
      it.bridge_id == id and it.condition != :normal and leg.spec_has(id, it.label.place)
    }
  }

  terms
    .filter(it => it.condition != :normal and leg.has(it.bridge_id, it.label.place))
    .map(it => (travel_order([leg], it.bridge_id, it.label), it.bridge_id))
    .sorted()
    .map(((_, id)) => id)
}

pub fn read_bridge<T: Owned>(db: State, id: Str, look: fn(Bridge) -> T) -> T {
  db.bridges.read(id, look) else panic("a route has only real bridges, and none is ever removed")
}

fn crossing_of(permit: Permit, bridge_id: Str, bridge: Bridge) -> Crossing {
  claim result.bridge_id == bridge_id and result.label == bridge.label()
  claim bridge.revisions.last()?.rating == some(result.rating)
  claim result.condition == condition_for(permit.trip.truck, result.rating)
  claim if spec_reaches(permit.trip.route, bridge_id, bridge.latest().place) {
    result.condition.is_stricter_than(result.mildest_ever)
      == has_been_milder(bridge_id, bridge, permit)
  }

  rating = bridge.latest().rating
  condition = condition_for(permit.trip.truck, rating)
  mildest_ever = mildest_since_issue(permit, bridge_id, bridge, condition)
  Crossing { bridge_id, label: bridge.label(), rating, condition, mildest_ever }
}

// `now` is the condition under the bridge's latest revision.
fn mildest_since_issue(
  permit: Permit,
  bridge_id: Str,
  bridge: Bridge,
  now: Condition,
) -> Condition {
  claim if now == spec_condition_after(permit.trip, bridge_id, bridge.latest()) {
    now.is_stricter_than(result) == has_been_milder(bridge_id, bridge, permit)
  }

  first = bridge.revisions.find_last_where(it => it.serial <= permit.issued_serial)
    else return :normal  // It didn't exist yet.
  var mildest = now
  for i in first..bridge.revisions.size - 1 {
    invariant now.is_stricter_than(mildest) == any j in first..i {
      now.is_stricter_than(spec_condition_after(permit.trip, bridge_id, bridge.revisions[j]))
    }

    if mildest == :normal { continue }
    then = condition_after(permit.trip, bridge_id, bridge.revisions[i])
    if mildest.is_stricter_than(then) { mildest = then }
  }

  mildest
}

// While a bridge is off the route, its crossing counts as normal.
fn condition_after(trip: Trip, bridge_id: Str, revision: Revision) -> Condition {
  claim result == spec_condition_after(trip, bridge_id, revision)

  if not reaches(trip.route, bridge_id, revision.place) { return :normal }
  condition_for(trip.truck, revision.rating)
}

// How the truck had to cross just before the bridge's revision `i`, and just after it.
pub fn conditions_around(
  trip: Trip,
  bridge_id: Str,
  bridge: Bridge,
  i: Size,
) -> (Condition, Condition) {
  require i < bridge.revisions.size

  was = if i == 0 {
    Condition.normal
  } else {
    condition_after(trip, bridge_id, bridge.revisions[i - 1])
  }

  (was, condition_after(trip, bridge_id, bridge.revisions[i]))
}

// What the bridge's revision `i` did to a route. It's none if the bridge stayed off the route, or
// only moved along it.
pub fn cause_of(trip: Trip, bridge_id: Str, bridge: Bridge, i: Size) -> Cause? {
  require i < bridge.revisions.size
  claim if result is none {
    conditions_around(trip, bridge_id, bridge, i).0
      == conditions_around(trip, bridge_id, bridge, i).1
  }

  revisions = bridge.revisions
  was_on = i > 0 and reaches(trip.route, bridge_id, revisions[i - 1].place)
  match (was_on, reaches(trip.route, bridge_id, revisions[i].place)) {
    (false, true) => :joined
    (true, false) => :left
    (true, true) if revisions[i].rating != revisions[i - 1].rating => :new_limits
    else => none
  }
}

// Gives the newest first. Once a permit has ended, there's nothing that its holder needs to read.
pub fn changes(db: State, permit: Permit, today: Date) -> List<Change> {
  finding.bridges_since(db, permit.trip.route, permit.issued_serial)
    .flat_map(id => read_bridge(db, id, bridge => changes_at(permit, id, bridge, today)))
    .sorted_by(change => -change.serial)
}

fn changes_at(permit: Permit, bridge_id: Str, bridge: Bridge, today: Date) -> List<Change> {
  var found = List<Change>()
  for i, revision in bridge.revisions {
    Revision { serial, reason, at, .. } = revision
    if serial <= permit.issued_serial { continue }
    cause = cause_of(permit.trip, bridge_id, bridge, i) else continue
    (was, now) = conditions_around(permit.trip, bridge_id, bridge, i)
    is_unread = serial > permit.read_serial and is_open(permit, today)
    if was != now {
      found.push(Change { serial, bridge: bridge.name, cause, was, now, reason, at, is_unread })
    }
  }

  found
}

pub fn is_open(permit: Permit, today: Date) -> Bool {
  not permit.is_surrendered and today <= permit.trip.last_day
}

// `place` is where the bridge is now.
pub fn will_cross(permit: Permit, bridge_id: Str, place: Place, today: Date) -> Bool {
  is_open(permit, today) and reaches(permit.trip.route, bridge_id, place)
}

pub fn status(permit: Permit, terms: [Crossing], today: Date) -> Status {
  spec is_current = not permit.is_surrendered and today <= permit.trip.last_day
  spec is_blocked = any it in terms { it.condition == :barred }
  claim (result == :suspended) == (is_current and is_blocked)

  // The harm: a driver is never told that they may go when they may not, or the other way round.
  claim (result is :valid | :tightened)
    == (is_current and permit.trip.first_day <= today and not is_blocked)

  if permit.is_surrendered { return :surrendered }
  if not is_open(permit, today) { return :expired }
  if terms.any(it => it.condition == :barred) { return :suspended }
  is_tightened = terms.any(it => it.is_tightened())
  if today < permit.trip.first_day {
    return if is_tightened { :upcoming_tightened } else { :upcoming }
  }

  if is_tightened { :tightened } else { :valid }
}

// ## What the queries are held to
//
// Nothing here runs. It's written apart from the code above, so that one slip can't change both.

// A permit's status by the rules in NOTES.md. It goes by what's saved, and not by terms that a
// query has worked out, so a query can't leave a bridge out.
pub spec fn spec_status(db: State, permit: Permit, today: Date) -> Status {
  if permit.is_surrendered { return :surrendered }
  if today > permit.trip.last_day { return :expired }
  if any id: Text { spec_condition(db, permit, id) == :barred } { return :suspended }

  is_stricter = any id: Text {
    lies_on(db, permit.trip.route, id)
      and db.bridges.row(id) is some(bridge)
      and has_been_milder(id, bridge, permit)
  }

  match (today >= permit.trip.first_day, is_stricter) {
    (true, false) => :valid
    (true, true) => :tightened
    (false, false) => :upcoming
    (false, true) => :upcoming_tightened
  }
}

// The bridge is on the route of a permit that hasn't ended, though it may not have begun.
pub spec fn spec_will_cross(db: State, permit: Permit, bridge_id: Text, date: Date) -> Bool {
  not permit.is_surrendered
    and date <= permit.trip.last_day
    and lies_on(db, permit.trip.route, bridge_id)
}

// It's normal if the route has no bridges left.
pub spec fn is_strictest(condition: Condition, db: State, permit: Permit) -> Bool {
  (condition == :normal or any id: Text { spec_condition(db, permit, id) == condition })
    and every id: Text {
      not spec_condition(db, permit, id).is_stricter_than(condition)
    }
}

// A bridge that's off the route, or doesn't exist, counts as normal.
pub spec fn spec_condition(db: State, permit: Permit, bridge_id: Str) -> Condition {
  latest = db.bridges.row(bridge_id)?.revisions.last() else return :normal
  spec_condition_after(permit.trip, bridge_id, latest)
}

pub spec fn spec_condition_after(trip: Trip, bridge_id: Str, revision: Revision) -> Condition {
  if spec_reaches(trip.route, bridge_id, revision.place) {
    condition_for(trip.truck, revision.rating)
  } else {
    :normal
  }
}

spec fn has_been_milder(bridge_id: Str, bridge: Bridge, permit: Permit) -> Bool {
  now = spec_condition_after(permit.trip, bridge_id, bridge.revisions[bridge.revisions.size - 1])
  is_new = every revision in bridge.revisions { revision.serial > permit.issued_serial }
  (is_new and now != :normal) or any i, revision in bridge.revisions {
    has_applied(bridge, i, permit)
      and now.is_stricter_than(spec_condition_after(permit.trip, bridge_id, revision))
  }
}

// A revision has applied to a permit unless it was replaced before the permit was issued.
spec fn has_applied(bridge: Bridge, i: Int, permit: Permit) -> Bool {
  every j, later in bridge.revisions { j <= i or later.serial > permit.issued_serial }
}

// There's one crossing for each bridge that's on the route now, and no other. Each is judged by
// that bridge's newest limits.
pub spec fn are_current(terms: [Crossing], db: State, permit: Permit) -> Bool {
  (every id: Text {
    if is_found(db, permit.trip.route, id) {
      any it in terms { it.bridge_id == id }
    }
  })
    and (every j in 0..terms.size {
      every i in 0..j { terms[i].bridge_id != terms[j].bridge_id }
    })
    and every it in terms {
      lies_on(db, permit.trip.route, it.bridge_id)
        and db.current_place(it.bridge_id) == some(it.label.place)
        and db.current_rating(it.bridge_id) == some(it.rating)
        and it.condition == condition_for(permit.trip.truck, it.rating)
    }
}

// A crossing whose bridge is lowered or left alone, and isn't moved, is still there and gets no
// milder. So one that's barred stays barred, and its permit stays suspended.
pub proof fn lowering_never_loosens_a_permit(
  permit: Permit,
  before: State,
  old_terms: [Crossing],
  after: State,
  new_terms: [Crossing],
  i: Size,
  lowered: Rating,
) {
  require are_current(old_terms, before, permit) and are_current(new_terms, after, permit)
  require i < old_terms.size and is_lowered(old_terms[i].rating, lowered)
  require after.current_rating(old_terms[i].bridge_id) == some(lowered)
  require after.current_place(old_terms[i].bridge_id) == some(old_terms[i].label.place)
  claim any it in new_terms {
    it.bridge_id == old_terms[i].bridge_id
      and not old_terms[i].condition.is_stricter_than(it.condition)
  }

  // It follows from the same rule for one bridge.
  lowering_never_loosens(permit.trip.truck, old_terms[i].rating, lowered)
}
