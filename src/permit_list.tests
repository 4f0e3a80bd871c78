import test_tabs { css }
import server/scenarios { wait }
import ./account { joined, signed_in }
import ./applications { get_permit }
import ./bridges { add_bridge, an_engineer, set_limits, tandem_limits }
import ./main { play }
import ./permits

with scenarios, test_tabs

// Ann has four permits and Bo has three, and then Mill is lowered.
fn fill_the_desk() {
  (ann, bo, eve) = (joined("ann"), joined("bo"), an_engineer())
  route = [add_bridge(eve, "Gorge"), add_bridge(eve, "Mill")]
  _ = get_permit(ann, 30_000, route, "Bricks")
  _ = get_permit(ann, 38_000, route, "Crane")
  _ = get_permit(ann, 46_000, route, "Dozer")
  ann.send(Server.permits.surrender(get_permit(ann, 47_000, route, "Anvils")))
  for tandem in [20_000, 21_000, 45_000] { _ = get_permit(bo, tandem, route, "Logs") }
  set_limits(eve, route[1], tandem_limits(30, 35, 40))
}

test "a hauler's list has only their own permits, with the most urgent first" {
  play(() => {
    fill_the_desk()
    tab = signed_in("ann").open_tab("/")
    expect tab.texts(css(".stats dd")) == ["1", "1", "1", "2"]
    expect tab.texts(css(".row-link")) == ["Dozer", "Crane", "Bricks", "Anvils"]
    expect tab.texts(css(".permit-status"))
      == ["Suspended", "Stricter terms", "Valid", "Surrendered"]
    expect tab.texts(css(".sign")) == ["Do not cross", "Cross alone", "Cross normally"]
    expect tab.texts(css("tbody td"))[1..5]
      == ["Suspended Unread", "Do not cross", "88,000 lb", "3/1/27 – 3/5/27"]
    expect joined("cy").open_tab("/").is_visible("No permits yet")
  })
}

test "an engineer sees everyone's permits, and can search, filter, sort and page them" {
  play(() => {
    fill_the_desk()
    tab = signed_in("eve").open_tab("/?filter=status:suspended&sort=weight")
    expect tab.texts(css(".stats dd")) == ["2", "1", "3", "3"]
    expect tab.texts(css(".row-link")) == ["Logs", "Dozer"]
      and not tab.is_visible("Apply for a permit")
    tab.visit("/?search=ANN&sort=-load&page_size=3&page=2")
    expect tab.texts(css(".row-link")) == ["Anvils"] and tab.texts(css("tbody td"))[3] == "ann"
  })
}

test "a permit that has expired is no longer counted" {
  play(() => {
    fill_the_desk()
    wait(5 * 24h)
    tab = signed_in("bo").open_tab("/")
    expect tab.texts(css(".stats dd")) == ["0", "0", "0", "0"]
    expect tab.texts(css(".permit-status")) == ["Expired", "Expired", "Expired"]
  })
}
