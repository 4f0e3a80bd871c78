// Issuing a permit, which happens at once if the truck can cross every bridge on its route.
import calls
import error
import serving
import time { Date }
import server/backend { After, Now, ServerZone, Tx, User }
import server/private_rows { Private }
import ../share/crossing { condition_for }
import ../share/crossing_rules { passes }
import ../share/route { Leg, max_bridges, travel_order }
import ../share/trip { Application, Trip, check_legs, legs_make_sense }
import ./access
import ./bridges { RatedBridge }
import ./calendar { today }
import ./finding { is_found, lies_on, spec_has_a_bridge }
import ./privacy { differ_in_secret, outcome }
import ./roles
import ./state { Permit, State }
import ./terms

// Returns the permit's number. A transaction can't draw at random, so Issue's `save` is the
// transaction.
export mutation apply(
  user: User,
  now: Now,
  zone: ServerZone,
  application: Application,
) -> After<Issue, Text> {
  claim succeeds
    == (roles.with_rank(user.role) == :hauler
      and application.makes_sense(zone.to_local(now).date)
      and has_room returned true)
  claim if succeeds {
    application.describes(result.value.trip) and result.value.date == zone.to_local(now).date
  }

  access.check(user, :apply)
  if not has_room() {
    fail error.new(507, "memory is too short for another permit")
  }

  date = today(now, zone)
  After(Issue { number: random_number(), trip: application.to_trip(date), date })
}

// At 75% of memory the store refuses changes, even one that closes a bridge. Anyone can get
// permits, so they stop well short of that.
fn has_room() -> Bool { not serving.lasts_past(60, 0) }

// An application starts from this date, and not from the one in the hauler's browser.
export query state_date(_user: User, now: Now, zone: ServerZone) -> Date { today(now, zone) }

pub type Survey = found(List<RatedBridge>) | refused(Text)

// What applying would find on a route, for the check as a hauler types.
export query survey(_user: User, db: State, route: List<Leg>) -> Survey {
  claim succeeds and (result is :found(_)) == (legs_make_sense(route) and is_usable(db, route))
  claim if succeeds and result is :found(found) { are_all_on(found, db, route) }

  check_legs(route) catch refusal { return :refused(refusal.message) }
  :found(bridges_to_cross(db, route) catch refusal { return :refused(refusal.message) })
}

data Issue { number: Text, trip: Trip, date: Date }

Issue is backend.Change {
  fn save(self, user: User, edit db: State, edit tx: Tx) -> Text {
    // A hauler is only refused for a route that can't be used, for a bridge on it that bars them,
    // for having too many permits, or for a number that's taken.
    claim succeeds
      == (roles.with_rank(user.role) == :hauler
        and (old db).permits.row(@number) is none
        and places_taken(old db, user, @date, old tx.now) < 1_000
        and is_usable(old db, @trip.route)
        and every id: Text {
          if lies_on(old db, @trip.route, id) {
            (old db).current_rating(id) is some(rating) and passes(@trip.truck, rating, :alone)
          }
        })

    claim if succeeds {
      db.saved_permit(result) is some(saved) and saved.trip == @trip and not saved.is_surrendered
    }

    access.check(user, :apply)  // Their role may have changed meanwhile.
    check_for_a_place(db, user, @date, tx.now)
    check_route(db, @trip)
    if db.permits.has(@number) {
      fail calls.invalid("No permit was issued. Please apply again.")
    }

    permit = Permit {
      trip: @trip,
      issued_at: tx.now,
      issued_serial: db.last_serial,
      read_serial: db.last_serial,
    }

    db.permits.insert(@number, Private(tx.user_id, permit))
    @number
  }
}

// Anyone can join, and the staff's lists recheck every open permit.
const places_per_hauler = 1_000

fn check_for_a_place(db: State, hauler: User, date: Date, now: Moment) {
  claim succeeds == (places_taken(db, hauler, date, now) < places_per_hauler)

  taken = access.numbers(db, hauler).count(number => {
    permit = access.listed(db, hauler, number).permit
    terms.is_open(permit, date) or now < permit.issued_at + 24h
  })

  if taken >= places_per_hauler {
    fail calls.invalid(
      "You can have up to {places_per_hauler.with_commas()} permits that are open or less than a day old."
    )
  }
}

spec fn places_taken(db: State, hauler: User, date: Date, now: Moment) -> Int {
  access.numbers(db, hauler).count(number => {
    db.saved_permit(number) is some(permit) and takes_a_place(permit, date, now)
  })
}

// A new permit keeps its place for a day, or surrendering each at once would get around the limit.
spec fn takes_a_place(permit: Permit, date: Date, now: Moment) -> Bool {
  (not permit.is_surrendered and date <= permit.trip.last_day) or now < permit.issued_at + 24h
}

fn check_route(db: State, trip: Trip) {
  for bridge in bridges_to_cross(db, trip.route) {
    if condition_for(trip.truck, bridge.rating) == :barred {
      fail calls.invalid(
        "This truck can't cross {bridge.label.name}, even alone. Change the load or the route."
      )
    }
  }
}

// Its single bridges and its roads are real, and it has from 1 to 200 different bridges.
spec fn is_usable(db: State, route: [Leg]) -> Bool {
  (every leg in route {
    match leg {
      :bridge(id) => db.bridges.row(id) is not none
      :stretch(stretch) => spec_has_a_bridge(db, stretch.road)
    }
  }) and 1 <= finding.bridges_on(db, route).size <= 200
}

// Returns a route's bridges in the order of travel, or fails with what to correct.
fn bridges_to_cross(db: State, route: [Leg]) -> List<RatedBridge> {
  claim succeeds == is_usable(db, route)
  claim if succeeds { are_all_on(result, db, route) }

  for leg in route {
    if leg is :stretch(stretch) and not finding.has_a_bridge(db, stretch.road) {
      fail calls.invalid("No bridge is on {stretch.road}. Check the road's name.")
    }
  }

  ids = finding.bridges_on(db, route)
  if ids.is_empty() {
    fail calls.invalid("This route has no bridges. A permit needs at least one.")
  }

  if ids.size > max_bridges {
    fail calls.invalid(
      "A route can have up to {max_bridges} bridges, and this one has {ids.size.with_commas()}."
    )
  }

  ids.map(id => bridges.rated(db, id)).sorted_by(it => travel_order(route, it.id, it.label))
}

// They're exactly the bridges on the route, under their current limits.
spec fn are_all_on(found: [RatedBridge], db: State, route: [Leg]) -> Bool {
  (every id: Text {
    is_found(db, route, id) == (any it in found { it.id == id })
  }) and every it in found { db.current_rating(it.id) == some(it.rating) }
}

// This leaves out the characters that are easily taken for others.
const alphabet = "23456789ABCDEFGHJKMNPQRSTVWXYZ"

// A number such as 7K3M-9QD2. If they counted up, a hauler could count other people's permits.
fn random_number() -> Text {
  var number = ""
  for i in 0..8 {
    if i == 4 { number.push('-') }
    number.push(alphabet[Random.below(alphabet.size)])
  }

  number
}

// An application's outcome doesn't depend on anyone else's permits (privacy.stet). That leaves out
// a number that's taken, but the server draws it from 30^8, and doesn't say which it was.
pub fn no_application_tells(
  user: User,
  edit a: State,
  edit b: State,
  edit tx: Tx,
  number: Text,
  trip: Trip,
  date: Date,
) -> ProofOnly<Bool> fails nothing {
  proved require differ_in_secret(user, a, b)
  proved require a.permits.row(number) is none and b.permits.row(number) is none
  claim result

  // The limit on permits counts only the hauler's own.
  privacy.list_the_same_permits(user, a, b)
  prove places_taken(a, user, date, tx.now) == places_taken(b, user, date, tx.now)

  issue = Issue { number, trip, date }
  first = outcome(() => issue.save(user, edit a, edit tx))
  second = outcome(() => issue.save(user, edit b, edit tx))
  proof_only(identical(first, second) and differ_in_secret(user, a, b))
}
