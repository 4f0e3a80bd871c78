// The numbered cases are those that came with the request for the counts.
import tasks
import server/scenarios { TestClient, move_clock }
import ../share/place { place }
import ../share/route { Leg, stretch }
import ../share/trip { Application }
import ./account { joined, signed_in }
import ./applications { march }
import ./bridges { an_engineer, move, set_limits }
import ./finding { Roads, limits_for, over }
import ./main { play, play_in_zone }
import ./permits

with scenarios

fn four_bridges() -> Roads {
  var roads = Roads { ann: joined("ann"), eve: an_engineer() }
  roads.add("Mill", "SR 9", "10", :normal)
  roads.add("Weir", "SR 9", "12.5", :slow)
  roads.add("Gorge", "SR 9", "20", :alone)
  roads.add("Ford", "US 30", "15", :barred)
  roads
}

fn issue(hauler: TestClient, route: [Leg], first: Int, last: Int) -> Text {
  entered = Application { ..over(route), first_day: march(first), last_day: march(last) }
  hauler.send(Server.applications.apply(entered))
}

// P is Ann's and Q is Bo's. Returns Q's number.
fn issue_p_and_q(roads: Roads) -> Text {
  _ = issue(roads.ann, [stretch("SR 9", "10", "20"), stretch("SR 9", "20", "10")], 1, 2)
  issue(joined("bo"), roads.singles(["Weir"]), 8, 8)
}

// Such as "Ford 0/0, Gorge 1/1", with the open permits and then the restricted ones.
fn figures(reader: TestClient) -> Text {
  counts = reader.send(Server.permit_counts.by_bridge())
  rows = reader.send(Server.bridges.list()).map(row => {
    count = counts.get(row.id) else PermitCount {}
    Text("{row.label.name} {count.open}/{count.restricted}")
  })

  rows.sorted().join(", ")
}

const with_p_and_q = "Ford 0/0, Gorge 1/1, Mill 1/0, Weir 2/2"
const with_none = "Ford 0/0, Gorge 0/0, Mill 0/0, Weir 0/0"

test "case 1: a permit counts once at each of its bridges, even before its first day" {
  play(() => {
    roads = four_bridges()
    expect figures(roads.eve) == with_none
    _ = issue_p_and_q(roads)
    expect figures(roads.eve) == with_p_and_q
  })
}

test "case 2: a suspended permit counts, and is restricted only where it can't cross normally" {
  play(() => {
    roads = four_bridges()
    _ = issue_p_and_q(roads)
    set_limits(roads.eve, roads.id("Mill"), limits_for(:barred))
    expect figures(roads.eve) == "Ford 0/0, Gorge 1/1, Mill 1/1, Weir 2/2"
    set_limits(roads.eve, roads.id("Weir"), limits_for(:normal))
    expect figures(roads.eve) == "Ford 0/0, Gorge 1/1, Mill 1/1, Weir 2/0"
  })
}

test "case 3: a permit that has expired or been surrendered doesn't count" {
  play(() => {
    roads = four_bridges()
    q = issue_p_and_q(roads)
    move_clock(24h)
    expect figures(roads.eve) == with_p_and_q
    move_clock(24h)
    expect figures(roads.eve) == "Ford 0/0, Gorge 0/0, Mill 0/0, Weir 1/1"
    signed_in("bo").send(Server.permits.surrender(q))
    expect figures(roads.eve) == with_none
  })
}

test "case 4: the counts go by where each bridge is now" {
  play(() => {
    var roads = four_bridges()
    _ = issue_p_and_q(roads)
    move(roads.eve, roads.id("Weir"), place("SR 9", "30"))
    roads.add("Old Iron", "SR9", "", :slow)
    roads.add("Brook", "SR 9", "25", :slow)
    expect figures(roads.eve) == "Brook 0/0, Ford 0/0, Gorge 1/1, Mill 1/0, Old Iron 1/1, Weir 1/1"
  })
}

test "a bridge that's picked singly and is on a stretch too counts its permit once" {
  play(() => {
    roads = four_bridges()
    _ = roads.permit(roads.singles(["Weir"]) + [stretch("SR 9", "11", "13")])
    expect figures(roads.eve) == "Ford 0/0, Gorge 0/0, Mill 0/0, Weir 1/1"
  })
}

test "a permit counts until midnight in the state" {
  play_in_zone("CST6", () => {
    roads = four_bridges()
    _ = issue(roads.ann, roads.singles(["Weir"]), 1, 1)
    move_clock(20h + 50m)  // It's 11:50 PM there, and March 2 in UTC.
    expect figures(roads.eve) == "Ford 0/0, Gorge 0/0, Mill 0/0, Weir 1/1"
    move_clock(10m)
    expect figures(roads.eve) == with_none
  })
}

test "a hauler's counts are of their own permits, and an admin's of everyone's" {
  play(() => {
    roads = four_bridges()
    _ = issue_p_and_q(roads)
    expect figures(roads.ann) == "Ford 0/0, Gorge 1/1, Mill 1/0, Weir 1/1"
    expect figures(signed_in("bo")) == "Ford 0/0, Gorge 0/0, Mill 0/0, Weir 1/1"
    expect figures(joined("cy")) == with_none
    expect figures(signed_in("admin")) == with_p_and_q
  })
}

test "permits that are issued while their bridge is cut all count under its new limits" {
  play(() => {
    (roads, cutter) = (four_bridges(), each(0..4))
    _ = tasks.map_index(4, i => if i == cutter {
      set_limits(roads.eve, roads.id("Mill"), limits_for(:slow))
    } else {
      _ = roads.permit(roads.singles(["Mill"]))
    })

    expect figures(roads.eve) == "Ford 0/0, Gorge 0/0, Mill 3/3, Weir 0/0"
  })
}
