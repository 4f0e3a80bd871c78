// The state's bridges. Everyone who is signed in may read them.
import fields
import server/backend { User }
import ../share/bridge_label { BridgeLabel }
import ./state { State }

pub data BridgeRow { key id: Text, label: BridgeLabel }

pub BridgeRow is fields.Fields

export query list(_user: User, db: State) -> List<BridgeRow> {
  db.bridges.all().map(row => BridgeRow { id: row.key(), label: row.value().label })
}
