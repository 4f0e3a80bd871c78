// How many open permits cross each bridge, for the list of bridges.
import server/backend { Now, ServerZone, User }
import ../share/trip { Trip }
import ./access
import ./applications { today }
import ./finding
import ./profile { Profile }
import ./state { State }
import ./terms

// `restricted` is how many of the open permits can't cross this bridge normally.
pub data PermitCount { open: Int = 0, restricted: Int = 0 }

// Counts the permits that the user may see, by the bridge's id. A bridge that has none is left out.
export query by_bridge(
  user: User,
  now: Now,
  zone: ServerZone,
  db: State,
) -> Map<Text, PermitCount> {
  date = today(now, zone)
  var counts = Map<Text, PermitCount>()
  for number in access.numbers(db, user) {
    permit = access.listed(db, user, number).permit
    if terms.is_open(permit, date) { count_trip(edit counts, db, permit.trip) }
  }

  counts
}

fn count_trip(edit counts: Map<Text, PermitCount>, db: State, trip: Trip) {
  profile = Profile(trip.truck)
  for id in finding.bridges_on(db, trip.route) {
    is_normal = terms.read_bridge(db, id, it => profile.crosses_normally(it.latest().rating))
    edit count = counts.get_or_insert(id, PermitCount {})
    count.open += 1
    if not is_normal { count.restricted += 1 }
  }
}
