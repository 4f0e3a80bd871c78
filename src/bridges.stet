// The state's bridges. Everyone who is signed in may read them, and engineers change them.
import calls { Edit }
import fields
import text_search
import unicode
import server/backend { ServerZone, Tx, User }
import server/private_rows
import ../share/bridge_label { BridgeLabel }
import ../share/limits { Rating }
import ../share/rating_entry { RatingEntry }
import ../share/trip { max_bridges }
import ./access
import ./account
import ./applications { today }
import ./permit_list { will_cross }
import ./rechecks { is_owed }
import ./roles { Role }
import ./state { Bridge, Reason, Recheck, Revision, State }
import ./terms { due_condition }

pub data BridgeRow { key id: Text, label: BridgeLabel, length: Int, revised_at: Moment }

pub BridgeRow is fields.Fields

pub data RatedBridge { key id: Text, label: BridgeLabel, rating: Rating }

pub data PastRevision { key serial: Int, rating: Rating, reason: Text, engineer: Text, at: Moment }
pub data NewBridge { label: BridgeLabel, entry: RatingEntry }

export query list(_user: User, db: State) -> List<BridgeRow> {
  db.bridges.all().map(row => {
    bridge = row.value()
    latest = bridge.latest()
    BridgeRow {
      id: row.key(),
      label: bridge.label,
      length: latest.rating.length,
      revised_at: latest.at,
    }
  })
}

export query one(_user: User, db: State, id: Text) -> RatedBridge {
  claim succeeds == (db.bridges.row(id) is not none)
  claim if succeeds {
    result.id == id and db.current_rating(id) == some(result.rating)
  }

  rated(db, id)
}

export query on_route(_user: User, db: State, route: List<Text>) -> List<RatedBridge> {
  claim if succeeds {
    result.size == route.size and every i, id in route {
      result[i].id == id and db.current_rating(id) == some(result[i].rating)
    }
  }

  if route.size > max_bridges {
    fail calls.invalid("A route can have up to {max_bridges} bridges.")
  }

  route.map(id => rated(db, id))
}

const max_suggestions = 20

// Suggests bridges that have every word that was typed, and aren't on the route yet.
export query search(_user: User, db: State, typed: Text, route: List<Text>) -> List<RatedBridge> {
  (words, chosen) = (typed.first_bytes(200).words().list(), Set.of(route))
  var found = List<RatedBridge>()
  for row in db.bridges.all() {
    BridgeLabel { number, name, road } = row.value().label
    is_match = words.all(word => text_search.contains("{name} {number} {road}", word))
    if is_match and not chosen.has(row.key()) { found.push(rated(db, row.key())) }
    if found.size == max_suggestions { break }
  }

  found
}

// Gives the newest first.
export query history(_user: User, db: State, id: Text) -> List<PastRevision> {
  find(db, id).revisions.reversed().map(revision => {
    Revision { serial, rating, reason, engineer_id, at } = revision
    PastRevision { serial, rating, reason, engineer: account.name_of(db, engineer_id), at }
  })
}

export mutation add(user: User, edit db: State, edit tx: Tx, bridge: NewBridge) -> Text {
  // The bridge is saved as it was entered, and no other is touched.
  claim if succeeds {
    db.bridges.row(result)?.label == some(bridge.label)
      and db.current_rating(result) is some(saved)
      and bridge.entry.describes(saved)
      and db.bridges.differs_only_at(old db.bridges, result)
  }

  access.check(user, :change_bridges)
  NewBridge { label, entry } = bridge
  id = tx.new_id()
  check_number_is_free(db, label.number, id)
  first = new_revision(edit db, tx, entry.to_rating(), "The bridge was added.")
  db.bridges.insert(id, Bridge { label, revisions: [first] })
  id
}

export mutation revise(
  user: User,
  zone: ServerZone,
  edit db: State,
  edit tx: Tx,
  id: Text,
  change: Edit<RatingEntry>,
  reason: Reason,
) -> RatingEntry {
  // The limits that were entered become that bridge's current ones, and no other is touched.
  claim if succeeds {
    (old db).current_rating(id) is some(was)
      and db.current_rating(id) is some(saved)
      and change.over(RatingEntry(was)).describes(saved)
      and db.bridges.differs_only_at(old db.bridges, id)
  }

  // An engineer who has seen the current limits can always replace them with others that make
  // sense.
  claim if user.role == Role.engineer.rank()
      and (old db).current_rating(id) is some(was)
      and change.over(RatingEntry(was)) returns entered {
    if entered.makes_sense() and not entered.describes(was) { succeeds }
  }

  // It looks inside no permit, so no number of them can use up its time or its memory.
  claim never uses private_rows.read_as

  // A warning is now owed for each open permit that this makes stricter, and for no other.
  claim if succeeds {
    every number: Text {
      is_owed(db, number, db.last_serial)
        == (db.saved_permit(number) is some(permit)
          and permit.issued_serial <= (old db).last_serial
          and will_cross(permit, id, zone.to_local(old tx.now).date)
          and due_condition(old db, permit, id) is some(was)
          and due_condition(db, permit, id) is some(now)
          and now.is_stricter_than(was))
    }
  }

  access.check(user, :change_bridges)
  var bridge = find(db, id)
  current = bridge.latest().rating
  rating = change.over(RatingEntry(current)).to_rating()
  if rating == current { fail calls.invalid("Those are already the bridge's limits.") }

  tx.allow_when_full()  // A damaged bridge can't wait for a larger disk.
  bridge.revisions.push(new_revision(edit db, tx, rating, reason))
  db.bridges.put(id, bridge)
  date = today(tx.now, zone)
  recheck = Recheck { bridge_id: id, was: current, now: rating, date, due: tx.now }
  db.rechecks.put(db.last_serial, recheck)
  RatingEntry(rating)
}

export mutation relabel(
  user: User,
  edit db: State,
  id: Text,
  change: Edit<BridgeLabel>,
) -> BridgeLabel {
  // Renaming a bridge changes no limits.
  claim every other: Text { db.current_rating(other) == (old db).current_rating(other) }

  access.check(user, :change_bridges)
  var bridge = find(db, id)
  bridge.label = change.over(bridge.label)
  check_number_is_free(db, bridge.label.number, id)
  db.bridges.put(id, bridge)
  bridge.label
}

pub fn find(db: State, id: Str) -> Bridge {
  db.bridges.get(id) else fail calls.not_found("There's no such bridge.")
}

fn rated(db: State, id: Str) -> RatedBridge {
  bridge = find(db, id)
  RatedBridge { id, label: bridge.label, rating: bridge.latest().rating }
}

fn check_number_is_free(db: State, number: Str, own_id: Str) {
  (id, bridge) = db.bridges.find(it => it.number, unicode.name_key(number)) else return
  if id != own_id {
    fail calls.invalid("{bridge.label.name} already has that number.")
  }
}

fn new_revision(edit db: State, tx: Tx, rating: Rating, reason: Reason) -> Revision {
  db.last_serial += 1
  Revision { serial: db.last_serial, rating, reason, engineer_id: tx.user_id, at: tx.now }
}
