// Routes that have stretches. The numbered cases are those that came with the request for them.
import test_tabs
import server/scenarios { TestClient, checkpoint, wait }
import ../share/limits { Condition }
import ../share/place { RoadName, place }
import ../share/rating_entry { LimitEntry, RatingEntry }
import ../share/length { Length }
import ../share/route { singles, stretch }
import ../share/trip { Application, TruckEntry, leg_entries }
import ../share/truck { Truck }
import ./account { joined }
import ./applications { application, refusal }
import ./bridges { NewBridge, an_engineer, label_for, move, set_limits }
import ./main { play }
import ./permit_list
import ./permits { PermitSheet }
import ./warnings { subjects_for }

with scenarios

table weights_for(condition: Condition) -> (Int, Int, Int) {
  :normal => (52_000, 60_000, 70_000)
  :slow   => (51_999, 52_000, 70_000)
  :alone  => (50_000, 51_999, 52_000)
  :barred => (40_000, 45_000, 51_999)
}

// Limits under which the truck in `over` has this condition.
pub fn limits_for(condition: Condition) -> RatingEntry {
  ((normal, slow, alone), length) = (weights_for(condition), Length { inches: 480 })
  RatingEntry { length, rows: [LimitEntry { id: 480, within: length, normal, slow, alone }] }
}

pub fn over(route: [Leg]) -> Application {
  truck = Truck { weights: [12_000, 20_000, 20_000], spacings: [180, 54] }
  Application { ..application(40_000, []), truck: TruckEntry(truck), route: leg_entries(route) }
}

pub data Roads { ann: TestClient, eve: TestClient, ids: Map<Text, Text> = Map() }

pub fn Roads.new() -> Roads {
  var roads = Roads { ann: joined("ann"), eve: an_engineer() }
  roads.add("Gorge", "SR 9", "20", :alone)
  roads.add("Mill", "SR 9", "10", :normal)
  roads.add("Quarry", "SR 9", "20.01", :barred)
  roads.add("Weir", "SR 9", "12.5", :slow)
  roads.add("Ford", "US 30", "15", :barred)
  roads
}

pub fn Roads.add(edit self, name: Str, road: RoadName, milepost: Str, condition: Condition) {
  added = NewBridge { label: label_for(name, place(road, milepost)), entry: limits_for(condition) }
  @ids[name] = @eve.send(Server.bridges.add(added))
}

pub fn Roads.id(self, name: Str) -> Text { @ids.get(name) else panic("there's no such bridge") }
pub fn Roads.singles(self, names: [Str]) -> List<Leg> { singles(names.map(name => @id(name))) }

pub fn Roads.permit(self, route: [Leg]) -> Text {
  @ann.send(Server.applications.apply(over(route)))
}

pub fn Roads.sheet(self, number: Str) -> PermitSheet { @ann.send(Server.permits.one(number)) }

// Such as "Valid: Mill normal, Weir slow".
pub fn Roads.terms(self, number: Str) -> Text {
  sheet = @sheet(number)
  crossings = sheet.crossings.map(it => Text("{it.label.name} {it.condition.name}"))
  "{sheet.status.title}: {crossings.join(", ")}"
}

test "case 1: a stretch has its road's bridges between its ends, in the order of travel" {
  play(() => {
    roads = Roads()
    expect roads.terms(roads.permit([stretch("sr-9", "10", "20")]))
      == "Valid: Mill normal, Weir slow, Gorge alone"
    expect roads.terms(roads.permit([stretch("sr-9", "20", "10")]))
      == "Valid: Gorge alone, Weir slow, Mill normal"
    expect roads.terms(roads.permit([stretch("sr-9", "10.01", "19.99")])) == "Valid: Weir slow"
    expect refusal(roads.ann, over([stretch("sr-9", "10", "20.01")]))
      .starts_with("This truck can't cross Quarry")
  })
}

test "case 2: a route needs real roads and a bridge, though a stretch may be empty" {
  play(() => {
    (roads, empty) = (Roads(), stretch("SR 9", "0", "5"))
    expect refusal(roads.ann, over([stretch("SR 99", "0", "50")] + roads.singles(["Mill"])))
      == "No bridge is on SR 99. Check the road's name."
    expect refusal(roads.ann, over([empty]))
      == "This route has no bridges. A permit needs at least one."
    expect roads.terms(roads.permit([empty] + roads.singles(["Mill"]))) == "Valid: Mill normal"

    move(roads.eve, roads.id("Ford"), place("US 31", "15"))
    expect refusal(roads.ann, over([stretch("US 30", "0", "5")] + roads.singles(["Mill"])))
      .starts_with("No bridge is on US 30")
  })
}

test "case 3: a bridge that several legs meet has one crossing, one change and one email" {
  play(() => {
    (roads, since) = (Roads(), checkpoint())
    number = roads.permit([stretch("SR 9", "11", "20"), stretch("SR 9", "20", "11")])
    expect roads.terms(number) == "Valid: Weir slow, Gorge alone"
    set_limits(roads.eve, roads.id("Weir"), limits_for(:alone))
    wait(1m)
    expect roads.sheet(number).changes.map(it => it.is_unread) == [true]
    expect subjects_for("ann", since) == ["Permit {number} has stricter terms"]
  })
}

test "a single bridge may be on a stretch too, and a route may have 200 legs" {
  play(() => {
    (roads, whole) = (Roads(), stretch("SR 9", "10", "20"))
    expect roads.terms(roads.permit(roads.singles(["Gorge"]) + [whole] + roads.singles(["Mill"])))
      == "Valid: Gorge alone, Mill normal, Weir slow"
    expect refusal(roads.ann, over(List.filled(200, whole))) == ""
    expect refusal(roads.ann, over(List.filled(201, whole))) == "A route can have up to 200 legs."
  })
}

test "bridges with no milepost come first, and ties go by number, in both directions" {
  play(() => {
    var roads = Roads()
    for (name, milepost) in [("Zinc", ""), ("arch", "12.5"), ("iron", ""), ("York", "12.50")] {
      roads.add(name, "S.R. 9", milepost, :normal)
    }

    expect roads.terms(roads.permit([stretch("SR 9", "10", "13")]))
      == "Valid: iron normal, Zinc normal, Mill normal, arch normal, Weir slow, York normal"
    expect roads.terms(roads.permit([stretch("SR 9", "13", "10")]))
      == "Valid: iron normal, Zinc normal, arch normal, Weir slow, York normal, Mill normal"
  })
}

test "a bridge's open permits include those that reach it by a stretch" with test_tabs {
  play(() => {
    roads = Roads()
    reaching = [
      roads.permit([stretch("SR 9", "20", "12.5")]),
      roads.permit(roads.singles(["Weir"])),
    ]
    _ = roads.permit([stretch("SR 9", "0", "12.49")])
    listed = roads.eve.send(Server.permit_list.over_bridge(roads.id("Weir")))
    expect listed.map(it => it.permit.number) == reaching.sorted()

    tab = roads.eve.open_tab("/bridges/{roads.id("Weir")}/limits")
    tab.click("Cut all to zero")
    expect tab.texts(test_tabs.css(".tally dd")) == ["2", "0", "0", "0"]
  })
}
