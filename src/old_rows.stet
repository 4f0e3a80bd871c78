// Rows as earlier releases saved them, which are converted as they're read.
import server/store
import ../share/bridge_label { BridgeName, BridgeNumber }
import ../share/limits { Rating }
import ../share/place { Place, Road, RoadName, road_key }
import ./state { Bridge, Reason, Revision }

data LabelV1 { number: BridgeNumber, name: BridgeName, road: RoadName }
data RevisionV1 { serial: Int, rating: Rating, reason: Reason, engineer_id: Text, at: Moment }

pub data BridgeV1 { label: LabelV1, revisions: List<RevisionV1> } where revisions.size > 0

pub BridgeV1 is store.Row

// It has no milepost, and counts as having always been on its road.
pub fn BridgeV1.upgraded(self) -> Bridge {
  place = Place { road: Road(@label.road) }
  revisions = @revisions.map(revision => {
    RevisionV1 { serial, rating, reason, engineer_id, at } = revision
    Revision { serial, rating, place, reason, engineer_id, at }
  })

  Bridge { number: @label.number, name: @label.name, revisions }
}

// Its road's key may still have an unusual dash or an invisible character.
pub fn upgrade_departure(key: (Text, Int, Int)) -> (Text, Int, Int)? {
  (road_key(key.0), key.1, key.2)
}
