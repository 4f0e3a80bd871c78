// Reading the state's bridges, which everyone who is signed in may do.
import calls
import fields
import server/backend { User }
import ../share/bridge_label { BridgeLabel }
import ../share/limits { Rating }
import ../share/place { Place }
import ../share/route { max_legs }
import ./account
import ./state { Bridge, Revision, State }

// A call's address has its module's name, so these are parts and not modules of their own.
part bridge_changes, picking, road_suggestions

// `road` is spelled the same for all the bridges on a road, and `hundredths` is the milepost's. The
// list filters and sorts by those.
pub data BridgeRow {
  key id: Text,
  label: BridgeLabel,
  road: Text,
  hundredths: Int?,
  length: Int,
  revised_at: Moment,
}

pub BridgeRow is fields.Fields

pub data RatedBridge { key id: Text, label: BridgeLabel, rating: Rating }

pub data PastRevision {
  key serial: Int,
  rating: Rating,
  place: Place,
  reason: Text,
  engineer: Text,
  at: Moment,
}

export query list(_user: User, db: State) -> List<BridgeRow> {
  var spellings = Map<Text, Text>()
  db.bridges.all().map(row => {
    bridge = row.value()
    latest = bridge.latest()
    Place { road, milepost } = latest.place
    BridgeRow {
      id: row.key(),
      label: bridge.label(),
      road: spellings.get_or_insert(road.key, road.name),
      hundredths: milepost.map(it => Int(it.hundredths)),
      length: latest.rating.length,
      revised_at: limits_set_at(bridge),
    }
  })
}

// The revisions after that one were moves.
fn limits_set_at(bridge: Bridge) -> Moment {
  replaced = bridge.revisions.find_last_where(it => it.rating != bridge.latest().rating)
  bridge.revisions[if replaced is some(i) { i + 1 } else { 0 }].at
}

export query one(_user: User, db: State, id: Text) -> RatedBridge {
  claim succeeds == (db.bridges.row(id) is not none)
  claim if succeeds {
    result.id == id and db.current_rating(id) == some(result.rating)
  }

  rated(db, id)
}

// The single bridges of a route that's being entered.
export query picked(_user: User, db: State, ids: List<Text>) -> List<RatedBridge> {
  claim if succeeds {
    result.size == ids.size and every i, id in ids {
      result[i].id == id and db.current_rating(id) == some(result[i].rating)
    }
  }

  if ids.size > max_legs {
    fail calls.invalid("A route can have up to {max_legs} legs.")
  }

  ids.map(id => rated(db, id))
}

// Gives the newest first.
export query history(_user: User, db: State, id: Text) -> List<PastRevision> {
  find(db, id).revisions.reversed().map(revision => {
    Revision { serial, rating, place, reason, engineer_id, at } = revision
    PastRevision { serial, rating, place, reason, engineer: account.name_of(db, engineer_id), at }
  })
}

pub fn find(db: State, id: Str) -> Bridge {
  db.bridges.get(id) else fail calls.not_found("There's no such bridge.")
}

pub fn rated(db: State, id: Str) -> RatedBridge {
  bridge = find(db, id)
  RatedBridge { id, label: bridge.label(), rating: bridge.latest().rating }
}
