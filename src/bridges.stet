// The state's bridges. Everyone who is signed in may read them, and engineers change them.
import calls
import fields
import unicode
import server/backend { Tx, User }
import ../share/bridge_label { BridgeLabel }
import ../share/limits { Rating }
import ../share/rating_entry { RatingEntry }
import ./access
import ./state { Bridge, Revision, State }

pub data BridgeRow { key id: Text, label: BridgeLabel, length: Int, revised_at: Moment }

pub BridgeRow is fields.Fields

pub data RatedBridge { key id: Text, label: BridgeLabel, rating: Rating }

pub data NewBridge { label: BridgeLabel, entry: RatingEntry }

export query list(_user: User, db: State) -> List<BridgeRow> {
  db.bridges.all().map(row => {
    bridge = row.value()
    latest = bridge.latest()
    BridgeRow {
      id: row.key(),
      label: bridge.label,
      length: latest.rating.length,
      revised_at: latest.at,
    }
  })
}

export query one(_user: User, db: State, id: Text) -> RatedBridge { rated(db, id) }

export mutation add(user: User, edit db: State, edit tx: Tx, bridge: NewBridge) -> Text {
  access.check(user, :change_bridges)
  NewBridge { label, entry } = bridge
  id = tx.new_id()
  check_number_is_free(db, label.number, id)
  first = new_revision(edit db, tx, entry.to_rating(), "The bridge was added.")
  db.bridges.insert(id, Bridge { label, revisions: [first] })
  id
}

pub fn find(db: State, id: Str) -> Bridge {
  db.bridges.get(id) else fail calls.not_found("There's no such bridge.")
}

fn rated(db: State, id: Str) -> RatedBridge {
  bridge = find(db, id)
  RatedBridge { id, label: bridge.label, rating: bridge.latest().rating }
}

fn check_number_is_free(db: State, number: Str, own_id: Str) {
  (id, bridge) = db.bridges.find(it => it.number, unicode.name_key(number)) else return
  if id != own_id {
    fail calls.invalid("{bridge.label.name} already has that number.", field: "number")
  }
}

fn new_revision(edit db: State, tx: Tx, rating: Rating, reason: state.Reason) -> Revision {
  db.last_serial += 1
  Revision { serial: db.last_serial, rating, reason, engineer_id: tx.user_id, at: tx.now }
}
