import test_tabs { css }
import server/scenarios { anonymous }
import ../share/place { place }
import ../share/rating_entry { entry }
import ./helpers { add_bridge, an_engineer, joined, set_limits }
import ./main { play }

test "a new server has no bridges, and shows a visitor nothing" with scenarios, test_tabs {
  play(() => {
    expect joined("ann").open_tab("/bridges").is_visible("No engineer has added a bridge yet.")
    expect anonymous().send(Server.bridges.list()) fails e and e.kind is :signed_out
  })
}

test "a bridge with as many limits as it may have shows them all" with scenarios, test_tabs {
  play(() => {
    eve = an_engineer()
    mill = add_bridge(eve, "Mill")
    set_limits(eve, mill, entry(39, List.filled_by(40, feet => (Int(feet), 1, 2, 3))))
    expect eve.open_tab("/bridges/{mill}").count(css(".limits tbody tr")) == 40
  })
}

test "the list and the search find a road's bridges, however it's spelled"
    with scenarios, test_tabs {
  play(() => {
    eve = an_engineer()
    _ = add_bridge(eve, "Mill", place("SR 9", "100"))
    _ = add_bridge(eve, "Weir", place("SR9", "20"))
    _ = add_bridge(eve, "Ford", place("US 30", "15"))
    tab = eve.open_tab("/bridges")
    tab.click(css("th button", text: "Milepost"))
    expect tab.texts(css(".row-link")) == ["Ford", "Weir", "Mill"]
    tab.click(css("button:not(th *)", text: "Road"))
    tab.click(css("label", text: "SR 9 2"))
    expect tab.texts(css(".row-link")) == ["Weir", "Mill"]
    expect eve.send(Server.bridges.list()).map(it => it.road) == ["SR 9", "SR 9", "US 30"]
    expect eve.send(Server.bridges.search("s.r.-9", [])).bridges.map(it => it.label.name)
      == ["Mill", "Weir"]
  })
}
