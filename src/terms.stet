// Works out a permit's terms from the bridges as they are now.
import time { Date }
import ../share/bridge_label { BridgeLabel }
import ../share/crossing { condition_for }
import ../share/crossing_rules { is_lowered, lowering_never_loosens }
import ../share/limits { Condition, Rating }
import ./state { Bridge, Permit, Revision, State }

// From the most urgent to the least, which is how the list is sorted.
pub table Status     | title: Str {
  suspended          | "Suspended"
  tightened          | "Stricter terms"
  upcoming_tightened | "Stricter terms, not yet valid"
  valid              | "Valid"
  upcoming           | "Not yet valid"
  expired            | "Expired"
  surrendered        | "Surrendered"
}

// `mildest_ever` is the mildest condition that this crossing has had since the permit was issued.
pub data Crossing {
  key bridge_id: Text,
  label: BridgeLabel,
  rating: Rating,
  condition: Condition,
  mildest_ever: Condition,
}

// A revision of a bridge that altered how this permit's truck has to cross it.
pub data Change {
  key serial: Int,
  bridge: Text,
  was: Condition,
  now: Condition,
  reason: Text,
  at: Moment,
  is_unread: Bool,
}

pub fn crossings(db: State, permit: Permit) -> List<Crossing> {
  claim are_current(result, db, permit)
  claim every today: Date {
    status(permit, result, today) == due_status(db, permit, today)
  }

  permit.trip.route.map(id => crossing_of(permit, id, on_route(db, id)))
}

pub fn on_route(db: State, id: Str) -> Bridge {
  db.bridges.get(id) else panic("a route has only real bridges, and none is ever removed")
}

fn crossing_of(permit: Permit, bridge_id: Str, bridge: Bridge) -> Crossing {
  claim result.bridge_id == bridge_id and result.label == bridge.label()
  claim bridge.revisions.last()?.rating == some(result.rating)
  claim result.condition == condition_for(permit.trip.truck, result.rating)
  claim result.condition.is_stricter_than(result.mildest_ever) == has_been_milder(bridge, permit)

  rating = bridge.latest().rating
  condition = condition_for(permit.trip.truck, rating)
  var mildest_ever = condition
  revisions = revisions_since_issue(bridge, permit)
  for earlier in revisions[..revisions.size - 1] {
    then = condition_for(permit.trip.truck, earlier.rating)
    if mildest_ever.is_stricter_than(then) { mildest_ever = then }
  }

  Crossing { bridge_id, label: bridge.label(), rating, condition, mildest_ever }
}

// Gives the newest first. Once a permit has ended, there's nothing that its holder needs to read.
pub fn changes(db: State, permit: Permit, today: Date) -> List<Change> {
  var found = List<Change>()
  for id in permit.trip.route {
    bridge = on_route(db, id)
    revisions = revisions_since_issue(bridge, permit)
    for i in 1..revisions.size {
      Revision { serial, rating, reason, at, .. } = revisions[i]
      was = condition_for(permit.trip.truck, revisions[i - 1].rating)
      now = condition_for(permit.trip.truck, rating)
      is_unread = serial > permit.read_serial and is_open(permit, today)
      if was != now {
        found.push(Change { serial, bridge: bridge.name, was, now, reason, at, is_unread })
      }
    }
  }

  found.sorted_by(change => change.serial).reversed()
}

// Starts with the one that the permit was issued under.
fn revisions_since_issue(bridge: Bridge, permit: Permit) -> [Revision] {
  from bridge

  first = bridge.revisions.find_last_where(it => it.serial <= permit.issued_serial)
    else panic("a bridge has limits before it's on any route")
  bridge.revisions[first..]
}

pub fn is_open(permit: Permit, today: Date) -> Bool {
  not permit.is_surrendered and today <= permit.trip.last_day
}

pub fn status(permit: Permit, terms: [Crossing], today: Date) -> Status {
  spec is_current = not permit.is_surrendered and today <= permit.trip.last_day
  spec is_blocked = any it in terms { it.condition == :barred }
  claim (result == :suspended) == (is_current and is_blocked)

  // The harm: a driver is never told that they may go when they may not, or the other way round.
  claim (result is :valid | :tightened)
    == (is_current and permit.trip.first_day <= today and not is_blocked)

  if permit.is_surrendered { return :surrendered }
  if not is_open(permit, today) { return :expired }
  if terms.any(it => it.condition == :barred) { return :suspended }
  is_tightened = terms.any(it => it.condition.is_stricter_than(it.mildest_ever))
  if today < permit.trip.first_day {
    return if is_tightened { :upcoming_tightened } else { :upcoming }
  }

  if is_tightened { :tightened } else { :valid }
}

// ## What the queries are held to

// A permit's status by the rules in NOTES.md. It goes by what's saved, and not by terms that a
// query has worked out, so a query can't leave a bridge out.
pub spec fn due_status(db: State, permit: Permit, today: Date) -> Status {
  if permit.is_surrendered { return :surrendered }
  if today > permit.trip.last_day { return :expired }
  if any id in permit.trip.route { due_condition(db, permit, id) is some(:barred) } {
    return :suspended
  }

  is_stricter = any id in permit.trip.route {
    db.bridges.row(id) is some(bridge) and has_been_milder(bridge, permit)
  }

  match (today >= permit.trip.first_day, is_stricter) {
    (true, false) => :valid
    (true, true) => :tightened
    (false, false) => :upcoming
    (false, true) => :upcoming_tightened
  }
}

pub spec fn is_strictest(condition: Condition, db: State, permit: Permit) -> Bool {
  (any id in permit.trip.route { due_condition(db, permit, id) == some(condition) })
    and every id in permit.trip.route {
      due_condition(db, permit, id) is some(other) and not other.is_stricter_than(condition)
    }
}

pub spec fn due_condition(db: State, permit: Permit, bridge_id: Str) -> Condition? {
  condition_for(permit.trip.truck, try db.current_rating(bridge_id))
}

spec fn has_been_milder(bridge: Bridge, permit: Permit) -> Bool {
  now = condition_for(permit.trip.truck, bridge.revisions[bridge.revisions.size - 1].rating)
  any i, revision in bridge.revisions {
    has_applied(bridge, i, permit)
      and now.is_stricter_than(condition_for(permit.trip.truck, revision.rating))
  }
}

// A revision has applied to a permit unless it was replaced before the permit was issued.
spec fn has_applied(bridge: Bridge, i: Int, permit: Permit) -> Bool {
  every j, later in bridge.revisions { j <= i or later.serial > permit.issued_serial }
}

// There's a crossing for each bridge on the route, judged by that bridge's newest limits.
pub spec fn are_current(terms: [Crossing], db: State, permit: Permit) -> Bool {
  terms.size == permit.trip.route.size and every i, id in permit.trip.route {
    terms[i].bridge_id == id
      and db.current_rating(id) == some(terms[i].rating)
      and terms[i].condition == condition_for(permit.trip.truck, terms[i].rating)
  }
}

// A crossing whose bridge is lowered or left alone gets no milder. So one that's barred stays
// barred, and its permit stays suspended.
pub proof fn lowering_never_loosens_a_permit(
  permit: Permit,
  before: State,
  old_terms: [Crossing],
  after: State,
  new_terms: [Crossing],
  i: Size,
) {
  require are_current(old_terms, before, permit) and are_current(new_terms, after, permit)
  require i < old_terms.size and is_lowered(old_terms[i].rating, new_terms[i].rating)
  claim not old_terms[i].condition.is_stricter_than(new_terms[i].condition)

  // It follows from the same rule for one bridge.
  lowering_never_loosens(permit.trip.truck, old_terms[i].rating, new_terms[i].rating)
}
