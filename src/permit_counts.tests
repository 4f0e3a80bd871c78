import tasks
import test_tabs { BrowserTab, css }
import server/scenarios { TestClient, becomes_true, move_clock, wait }
import ../share/place { place }
import ../share/route { singles, stretch }
import ./bridges
import ./helpers {
  Desk, add_bridge, dump_truck, five_bridges, get_permit, joined, limits_for, move, one_bridge,
  set_limits, signed_in,
}
import ./main { play, play_in_zone }
import ./permit_list
import ./permit_preview
import ./permits

with scenarios

// Ann's goes up SR 9 and back on March 1 and 2. Bo's crosses Weir on March 8, and this returns its
// number.
fn issue_two_permits(desk: Desk) -> Text {
  round_trip = [stretch("SR 9", "10", "20"), stretch("SR 9", "20", "10")]
  _ = get_permit(desk.ann, dump_truck, round_trip, days: (1, 2))
  get_permit(joined("bo"), dump_truck, singles([desk.weir]), days: (8, 8))
}

// Such as "Ford 0/0, Gorge 1/1", with the open permits and then the restricted ones.
fn figures(reader: TestClient) -> Text {
  counts = reader.send(Server.permit_counts.by_bridge())
  rows = reader.send(Server.bridges.list()).map(row => {
    count = counts.first_where(it => it.id == row.id)?.permits else PermitCount {}
    Text("{row.label.name} {count.open}/{count.restricted}")
  })

  rows.sorted().join(", ")
}

const with_both = "Ford 0/0, Gorge 1/1, Mill 1/0, Quarry 0/0, Weir 2/2"
const with_none = "Ford 0/0, Gorge 0/0, Mill 0/0, Quarry 0/0, Weir 0/0"

test "a permit counts once at each of its bridges, even before its first day" {
  play(() => {
    desk = five_bridges()
    expect figures(desk.eve) == with_none
    _ = issue_two_permits(desk)
    expect figures(desk.eve) == with_both
  })
}

test "a suspended permit counts, and is restricted only where it can't cross normally" {
  play(() => {
    desk = five_bridges()
    _ = issue_two_permits(desk)
    set_limits(desk.eve, desk.mill, limits_for(:barred))
    expect figures(desk.eve) == "Ford 0/0, Gorge 1/1, Mill 1/1, Quarry 0/0, Weir 2/2"
    set_limits(desk.eve, desk.weir, limits_for(:normal))
    expect figures(desk.eve) == "Ford 0/0, Gorge 1/1, Mill 1/1, Quarry 0/0, Weir 2/0"
  })
}

test "a permit that has expired or been surrendered doesn't count" {
  play(() => {
    desk = five_bridges()
    bos_permit = issue_two_permits(desk)
    move_clock(24h)
    expect figures(desk.eve) == with_both
    move_clock(24h)
    expect figures(desk.eve) == "Ford 0/0, Gorge 0/0, Mill 0/0, Quarry 0/0, Weir 1/1"
    signed_in("bo").send(Server.permits.surrender(bos_permit))
    expect figures(desk.eve) == with_none
  })
}

test "the counts go by where each bridge is now" {
  play(() => {
    desk = five_bridges()
    _ = issue_two_permits(desk)
    move(desk.eve, desk.weir, place("SR 9", "30"))
    _ = add_bridge(desk.eve, "Old Iron", place("SR9"), limits_for(:slow))
    _ = add_bridge(desk.eve, "Brook", place("SR 9", "25"), limits_for(:slow))
    expect figures(desk.eve)
      == "Brook 0/0, Ford 0/0, Gorge 1/1, Mill 1/0, Old Iron 1/1, Quarry 0/0, Weir 1/1"
  })
}

test "a bridge that's picked singly and is on a stretch too counts its permit once" {
  play(() => {
    desk = five_bridges()
    _ = get_permit(desk.ann, dump_truck, singles([desk.weir]) + [stretch("SR 9", "11", "13")])
    expect figures(desk.eve) == "Ford 0/0, Gorge 0/0, Mill 0/0, Quarry 0/0, Weir 1/1"
  })
}

test "a permit counts until midnight in the state" {
  play_in_zone("CST6", () => {
    desk = five_bridges()
    _ = get_permit(desk.ann, dump_truck, singles([desk.weir]), days: (1, 1))
    move_clock(20h + 50m)  // It's 11:50 PM there, and March 2 in UTC.
    expect figures(desk.eve) == "Ford 0/0, Gorge 0/0, Mill 0/0, Quarry 0/0, Weir 1/1"
    move_clock(10m)
    expect figures(desk.eve) == with_none
  })
}

test "a hauler's counts are of their own permits, and an admin's of everyone's" {
  play(() => {
    desk = five_bridges()
    _ = issue_two_permits(desk)
    expect figures(desk.ann) == "Ford 0/0, Gorge 1/1, Mill 1/0, Quarry 0/0, Weir 1/1"
    expect figures(signed_in("bo")) == "Ford 0/0, Gorge 0/0, Mill 0/0, Quarry 0/0, Weir 1/1"
    expect figures(joined("cy")) == with_none
    expect figures(signed_in("admin")) == with_both
  })
}

test "permits that are issued while their bridge is cut all count under its new limits" {
  play(() => {
    (desk, cutter) = (five_bridges(), each(0..4))
    _ = tasks.map_index(4, i => if i == cutter {
      set_limits(desk.eve, desk.mill, limits_for(:slow))
    } else {
      _ = get_permit(desk.ann, dump_truck, singles([desk.mill]))
    })

    expect figures(desk.eve) == "Ford 0/0, Gorge 0/0, Mill 3/3, Quarry 0/0, Weir 0/0"
  })
}

test "a bridge's page, its preview and its counts agree on which permits cross it" {
  play(() => {
    ((ann, eve, mill), bo) = (one_bridge(), joined("bo"))
    ford = add_bridge(eve, "Ford", place("US 30"), limits_for(:normal))
    over_mill = [
      get_permit(ann, dump_truck, singles([mill])),
      get_permit(ann, dump_truck, [stretch("SR 9", "5", "10")], days: (8, 12)),
      get_permit(ann, dump_truck, singles([mill, ford])),
    ].sorted()
    ann.send(Server.permits.surrender(get_permit(ann, dump_truck, singles([mill]))))
    _ = get_permit(bo, dump_truck, [stretch("SR 9", "10.01", "20"), :bridge(ford)])
    set_limits(eve, ford, limits_for(:barred))

    expect eve.send(Server.permit_list.over_bridge(mill)).map(it => it.permit.number) == over_mill
    preview = eve.send(Server.permit_preview.of_limits(mill, limits_for(:slow).to_rating()))
    expect [preview.suspended, preview.stricter, preview.milder, preview.unchanged] == [0, 3, 0, 0]
    expect preview.worst.map(it => it.number) == over_mill
    expect figures(eve) == "Ford 2/2, Mill 3/0"

    expect bo.send(Server.permit_list.over_bridge(mill)).is_empty()
    expect figures(bo) == "Ford 1/1, Mill 0/0"
  })
}

// ## On the screen

// The same as `figures`, but in the order of the list.
fn shown(tab: BrowserTab) -> Text {
  rows = tab.texts(css("tbody td")).chunks(8).list()
  rows.map(cells => Text("{cells[0]} {cells[6]}/{cells[7]}")).join(", ")
}

fn sort_with_most_first(tab: BrowserTab, column: Str) {
  for _ in 0..2 { tab.click(css("th button", text: column)) }
}

test "an open list follows new permits, new limits and the date" with test_tabs {
  play(() => {
    desk = five_bridges()
    tab = desk.eve.open_tab("/bridges")
    expect tab.texts(css("th"))[6..] == ["Open permits", "Restricted"] and shown(tab) == with_none
    expect not tab.has_text(css("hgroup"), "your own")
    _ = issue_two_permits(desk)
    expect becomes_true(5s, () => shown(tab) == with_both)
    set_limits(desk.eve, desk.weir, limits_for(:normal))
    expect becomes_true(
      5s,
      () => shown(tab) == "Ford 0/0, Gorge 1/1, Mill 1/0, Quarry 0/0, Weir 2/0",
    )
    move_clock(48h)
    expect becomes_true(
      5s,
      () => shown(tab) == "Ford 0/0, Gorge 0/0, Mill 0/0, Quarry 0/0, Weir 1/0",
    )
  })
}

test "the counts sort as numbers, and the search box ignores them" with test_tabs {
  play(() => {
    desk = five_bridges()
    _ = issue_two_permits(desk)
    for _ in 0..9 { _ = get_permit(desk.ann, dump_truck, singles([desk.mill])) }
    tab = desk.eve.open_tab("/bridges")
    expect shown(tab) == "Ford 0/0, Gorge 1/1, Mill 10/0, Quarry 0/0, Weir 2/2"
    sort_with_most_first(tab, "Open permits")
    expect shown(tab) == "Mill 10/0, Weir 2/2, Gorge 1/1, Quarry 0/0, Ford 0/0"
    sort_with_most_first(tab, "Restricted")
    expect shown(tab).starts_with("Weir 2/2, Gorge 1/1")

    for _ in 0..9 { _ = get_permit(desk.ann, dump_truck, singles([desk.gorge])) }
    tab.reload()
    sort_with_most_first(tab, "Restricted")
    expect shown(tab).starts_with("Gorge 10/10, Weir 2/2")

    for (typed, found) in [("10", 0), ("2", 0), ("30", 1), ("sr 9", 4), ("b-mill", 1)] {
      tab.type(css("input[type=search]"), typed)
      expect becomes_true(1s, () => tab.count(css(".row-link")) == found)
    }
  })
}

test "a hauler is told that the list counts only their own permits" with test_tabs {
  play(() => {
    _ = issue_two_permits(five_bridges())
    tab = signed_in("bo").open_tab("/bridges")
    expect shown(tab) == "Ford 0/0, Gorge 0/0, Mill 0/0, Quarry 0/0, Weir 1/1"
    expect tab.has_text(css("hgroup"), "Only your own permits are counted.")
  })
}

test "the bridges don't wait for their counts, which aren't shown as 0 meanwhile" with test_tabs {
  play(() => {
    desk = five_bridges()
    _ = issue_two_permits(desk)
    tab = desk.eve.open_tab("/")
    tab.set_network(:late_request(5s), only: "permit_counts")
    tab.click("Bridges")
    expect shown(tab) == "Ford …/…, Gorge …/…, Mill …/…, Quarry …/…, Weir …/…"
    wait(6s)
    expect shown(tab) == with_both
  })
}
