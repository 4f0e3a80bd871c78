// How many open permits cross each bridge, for the list of bridges.
import time { Date }
import server/backend { Now, ServerZone, User }
import ./access
import ./calendar { today }
import ./finding
import ./profile { Profile }
import ./state { Permit, State }
import ./terms { spec_condition, spec_will_cross }

// `restricted` is how many of the open permits can't cross this bridge normally.
pub data PermitCount { open: Int = 0, restricted: Int = 0 }

pub data BridgeCount { key id: Text, permits: PermitCount }

// Counts just the permits that the user may see, and leaves out a bridge that has none of those.
export query by_bridge(user: User, now: Now, zone: ServerZone, db: State) -> List<BridgeCount> {
  spec numbers = access.numbers(db, user)
  spec state_date = zone.to_local(now).date
  claim succeeds and every it in result { it.permits.is_right(db, numbers, it.id, state_date) }
  claim succeeds and every id: Text {
    (any it in result { it.id == id }) == (open_over(db, numbers, id, state_date) > 0)
  }

  // The harm: a bridge never seems to carry more permits than there are, or more restricted ones
  // than it has.
  claim succeeds and every it in result {
    0 <= it.permits.restricted <= it.permits.open <= numbers.size
  }

  counts = count_all(db, user, today(now, zone))
  db.bridges.all()
    .keys()
    .map(id => BridgeCount { id, permits: count_at(counts, id) })
    .filter(it => it.permits.open > 0)
}

// Both counts are exact. This goes by what's saved, and not by an index or a profile.
spec fn PermitCount.is_right(self, db: State, numbers: [Text], id: Text, date: Date) -> Bool {
  @open == open_over(db, numbers, id, date) and @restricted == restricted_at(db, numbers, id, date)
}

pub spec fn open_over(db: State, numbers: [Text], id: Text, date: Date) -> Int {
  numbers.count(it => db.saved_permit(it) is some(permit) and spec_will_cross(db, permit, id, date))
}

pub spec fn restricted_at(db: State, numbers: [Text], id: Text, date: Date) -> Int {
  numbers.count(it => db.saved_permit(it) is some(permit) and is_restricted(db, permit, id, date))
}

spec fn is_restricted(db: State, permit: Permit, id: Text, date: Date) -> Bool {
  spec_will_cross(db, permit, id, date) and spec_condition(db, permit, id) != :normal
}

type PermitCounts = Map<Text, PermitCount>  // by the bridge's id

fn count_at(counts: PermitCounts, id: Text) -> PermitCount { counts.get(id) else PermitCount {} }

fn count_all(db: State, user: User, date: Date) -> PermitCounts {
  claim every id: Text {
    count_at(result, id).is_right(db, access.numbers(db, user), id, date)
  }

  numbers = access.numbers(db, user)
  var counts = PermitCounts()
  for i, number in numbers {
    invariant every id: Text { count_at(counts, id).is_right(db, numbers[..i], id, date) }

    add_permit(edit counts, db, access.listed(db, user, number).permit, date)
  }

  counts
}

fn add_permit(edit counts: PermitCounts, db: State, permit: Permit, date: Date) {
  claim every id: Text {
    (was, now) = (count_at(old counts, id), count_at(counts, id))
    now.open == was.open + Int(spec_will_cross(db, permit, id, date))
      and now.restricted == was.restricted + Int(is_restricted(db, permit, id, date))
  }

  if not terms.is_open(permit, date) { return }
  (profile, ids) = (Profile(permit.trip.truck), finding.bridges_on(db, permit.trip.route))
  for i, id in ids {
    invariant every other: Text {
      (was, now) = (count_at(old counts, other), count_at(counts, other))
      is_done = ids[..i].has(other)
      (if is_done { spec_will_cross(db, permit, other, date) })
        and now.open == was.open + Int(is_done)
        and now.restricted
          == was.restricted + Int(is_done and is_restricted(db, permit, other, date))
    }

    is_normal = terms.read_bridge(db, id, it => profile.crosses_normally(it.latest().rating))
    edit count = counts.get_or_insert(id, PermitCount {})
    count.open += 1
    if not is_normal { count.restricted += 1 }
  }
}
