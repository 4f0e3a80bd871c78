// Adding a bridge, changing its limits, and renaming or moving it, which only an engineer may do.
part of bridges

import calls { Edit }
import unicode
import server/backend { ServerZone, Tx }
import server/private_rows
import ../share/rating_entry { RatingEntry }
import ./access
import ./calendar { today }
import ./rechecks { owes_warnings }
import ./roles { Role }
import ./state { Reason, Recheck }

pub data NewBridge { label: BridgeLabel, entry: RatingEntry }

export mutation add(
  user: User,
  zone: ServerZone,
  edit db: State,
  edit tx: Tx,
  bridge: NewBridge,
) -> Text {
  // The bridge is saved as it was entered, and no other is touched.
  claim if succeeds {
    has_label(db, result, bridge.label)
      and db.current_rating(result) is some(saved)
      and bridge.entry.describes(saved)
      and db.bridges.differs_only_at(old db.bridges, result)
  }

  claim if succeeds {
    owes_warnings(old db, db, result, zone.to_local(old tx.now).date)
  }

  access.check(user, :change_bridges)
  NewBridge { label, entry } = bridge
  id = tx.new_id()
  check_number_is_free(db, label.number, id)
  first =
    new_revision(edit db, tx, zone, id, entry.to_rating(), label.place, "The bridge was added.")
  db.bridges.insert(id, Bridge { number: label.number, name: label.name, revisions: [first] })
  id
}

export mutation revise(
  user: User,
  zone: ServerZone,
  edit db: State,
  edit tx: Tx,
  id: Text,
  change: Edit<RatingEntry>,
  reason: Reason,
) -> RatingEntry {
  // The limits that were entered become that bridge's current ones, and no other is touched.
  claim if succeeds {
    (old db).current_rating(id) is some(was)
      and db.current_rating(id) is some(saved)
      and change.over(RatingEntry(was)).describes(saved)
      and db.current_place(id) == (old db).current_place(id)
      and db.bridges.differs_only_at(old db.bridges, id)
  }

  // An engineer who has seen the current limits can always replace them with others that make
  // sense.
  claim if user.role == Role.engineer.rank()
      and (old db).current_rating(id) is some(was)
      and change.over(RatingEntry(was)) returns entered {
    if entered.makes_sense() and not entered.describes(was) { succeeds }
  }

  // It looks inside no permit, so no number of them can use up its time or its memory.
  claim never uses private_rows.read_as

  claim if succeeds {
    owes_warnings(old db, db, id, zone.to_local(old tx.now).date)
  }

  access.check(user, :change_bridges)
  var bridge = find(db, id)
  current = bridge.latest().rating
  rating = change.over(RatingEntry(current)).to_rating()
  if rating == current { fail calls.invalid("Those are already the bridge's limits.") }

  tx.allow_when_full()  // A damaged bridge can't wait for a larger disk.
  revision = new_revision(edit db, tx, zone, id, rating, bridge.latest().place, reason)
  bridge.revisions.push(revision)
  db.bridges.put(id, bridge)
  RatingEntry(rating)
}

// Changing the road or the milepost is a move, which needs a reason.
export mutation relabel(
  user: User,
  zone: ServerZone,
  edit db: State,
  edit tx: Tx,
  id: Text,
  change: Edit<BridgeLabel>,
  reason: Reason?,
) -> BridgeLabel {
  // Renaming or moving a bridge changes no limits.
  claim every other: Text { db.current_rating(other) == (old db).current_rating(other) }

  // The bridge is then where it was said to be, and no other is touched.
  claim if succeeds {
    (old db).bridges.row(id) is some(was)
      and has_label(db, id, change.over(was.label()))
      and db.bridges.differs_only_at(old db.bridges, id)
  }

  // A move goes on record with its reason, and is warned of as new limits are.
  claim if succeeds and db.current_place(id) != (old db).current_place(id) {
    db.bridges.row(id)?.revisions.last()?.reason == reason
      and owes_warnings(old db, db, id, zone.to_local(old tx.now).date)
  }

  // An engineer who has seen where a bridge is can always move it, if they give a reason.
  claim if user.role == Role.engineer.rank()
      and reason is not none
      and (old db).bridges.row(id) is some(was)
      and change.over(was.label()) returns entered {
    if entered.number == was.number { succeeds }
  }

  // It looks inside no permit, so no number of them can use up its time or its memory.
  claim never uses private_rows.read_as

  access.check(user, :change_bridges)
  var bridge = find(db, id)
  label = change.over(bridge.label())
  if label.number != bridge.number { check_number_is_free(db, label.number, id) }
  if label.place != bridge.latest().place {
    why = reason else fail calls.invalid("Give a reason for moving the bridge.", field: "reason")
    tx.allow_when_full()  // Until it's saved, permits are checked against the wrong bridges.
    revision = new_revision(edit db, tx, zone, id, bridge.latest().rating, label.place, why)
    left = bridge.latest().place
    db.departures.put((left.road.key, state.offset_of(left), revision.serial), id)
    bridge.revisions.push(revision)
  }

  db.bridges.put(id, Bridge { ..bridge, number: label.number, name: label.name })
  label
}

spec fn has_label(db: State, id: Str, label: BridgeLabel) -> Bool {
  db.bridges.row(id) is some(bridge)
    and bridge.number == label.number
    and bridge.name == label.name
    and db.current_place(id) == some(label.place)
}

fn check_number_is_free(db: State, number: Str, own_id: Str) {
  (id, bridge) = db.bridges.find(it => it.number, unicode.name_key(number)) else return
  if id != own_id { fail calls.invalid("{bridge.name} already has that number.") }
}

// The revision takes the next serial, and leaves the permits to be rechecked under it.
fn new_revision(
  edit db: State,
  tx: Tx,
  zone: ServerZone,
  bridge_id: Str,
  rating: Rating,
  place: Place,
  reason: Reason,
) -> Revision {
  db.last_serial += 1
  db.rechecks.put(db.last_serial, Recheck { bridge_id, date: today(tx.now, zone), due: tx.now })
  Revision { serial: db.last_serial, rating, place, reason, engineer_id: tx.user_id, at: tx.now }
}
