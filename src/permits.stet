// Permits that have been issued. access.stet says who may see each one.
import server/backend { Now, ServerZone, User }
import server/private_rows { Private }
import ../share/crossing { Crossing }
import ../share/trip { Trip }
import ./access
import ./account
import ./calendar { today }
import ./state { State }
import ./terms

pub type Change = terms.Change
pub type Status = terms.Status

pub data PermitSheet {
  number: Text,
  holder: Text,
  is_own: Bool,
  trip: Trip,
  issued_at: Moment,
  status: Status,
  crossings: List<Crossing>,
  // For each leg, the ids of its bridges that aren't crossed normally.
  restricted: List<List<Text>>,
  changes: List<Change>,
}

export query one(user: User, now: Now, zone: ServerZone, db: State, number: Text) -> PermitSheet {
  claim succeeds == (access.visible(db, user, number) is not none)
  claim if succeeds {
    access.visible(db, user, number) is some(saved)
      and result.number == number
      and result.trip == saved.trip
      and terms.are_current(result.crossings, db, saved)
      and terms.are_in_order(result.crossings, saved.trip.route)
      and result.status == terms.spec_status(db, saved, zone.to_local(now).date)
  }

  // The driver's list has just the restricted bridges of each leg, even if an earlier one met them.
  claim if succeeds and access.visible(db, user, number) is some(saved) {
    result.restricted.size == saved.trip.route.size and every i, leg in saved.trip.route {
      every id: Text {
        result.restricted[i].has(id)
          == (db.current_place(id) is some(place)
            and leg.spec_has(id, place)
            and terms.spec_condition(db, saved, id) != :normal)
      }
    }
  }

  access.HeldPermit { holder_id, permit, .. } = access.permit(db, user, number)
  crossings = terms.crossings(db, permit)
  PermitSheet {
    number,
    holder: account.name_of(db, holder_id),
    is_own: holder_id == user.id,
    trip: permit.trip,
    issued_at: permit.issued_at,
    status: terms.status(permit, crossings, today(now, zone)),
    crossings: terms.in_travel_order(permit.trip, crossings),
    restricted: permit.trip.route.map(leg => terms.restricted_on(leg, crossings)),
    changes: terms.changes(db, permit, today(now, zone)),
  }
}

// For an application that starts from an earlier permit, if it names one.
export query trip_of(user: User, db: State, number: Text?) -> Trip? {
  claim if succeeds and number is some(asked) {
    access.visible(db, user, asked) is some(saved) and result == some(saved.trip)
  }

  access.permit(db, user, try number).permit.trip
}

export mutation surrender(user: User, edit db: State, number: Text) {
  claim succeeds == ((old db).permits.row(number)?.owner == some(user.id))
  claim if succeeds { db.saved_permit(number)?.is_surrendered == some(true) }

  permit = access.own_permit(db, user, number)
  db.permits.put(number, Private(user.id, state.Permit { ..permit, is_surrendered: true }))
}

// `serial` is that of the newest change that the holder was shown, so a later one stays unread.
export mutation confirm_reading(user: User, edit db: State, number: Text, serial: Int) {
  var permit = access.own_permit(db, user, number)
  permit.read_serial = max(permit.read_serial, min(serial, db.last_serial))
  db.permits.put(number, Private(user.id, permit))
}
