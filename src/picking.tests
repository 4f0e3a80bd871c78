// Adding a single bridge to an application.
import test_tabs { BrowserTab, css }
import unicode
import extra/data_table { Query }
import server/scenarios { TestClient, wait }
import ../share/route { singles }
import ./helpers {
  Desk, add_bridge, an_engineer, dump_truck, five_bridges, get_permit, joined, limits_for,
  one_bridge, open_application, pick,
}
import ./main { play }
import ./permit_list

with scenarios, test_tabs

// Creek 100 to Creek 399, and then Creek 7, which bars the truck.
fn add_creeks(engineer: TestClient) {
  for number in 100..400 {
    _ = add_bridge(engineer, "Creek {number}", limits: limits_for(:normal), number: "{number}")
  }

  _ = add_bridge(engineer, "Creek 7", limits: limits_for(:barred), number: "7")
}

// The name and the number of each bridge that's offered, such as "Creek 7 7".
fn offers(tab: BrowserTab, typed: Str) -> List<Text> {
  tab.type("Add a bridge", typed)
  tab.texts(css("[role=option]")).map(line => Text(line.cut_text(" · ").0))
}

const more_match = "More bridges match. Keep typing to narrow the list."

test "a bridge's exact number or name offers it first, however many others match" {
  set_time_limit(5m)
  play(() => {
    (ann, eve) = (joined("ann"), an_engineer())
    add_creeks(eve)
    tab = open_application(ann)
    for typed in ["Creek 7", " creek 7 ", "7"] {
      offered = offers(tab, typed)
      expect offered[..3] == ["Creek 7 7", "Creek 107 107", "Creek 117 117"]
      expect offered.size == 20 and tab.is_visible(more_match)
    }

    tab.press_in("Add a bridge", "enter")
    tab.click("Get the permit")
    expect tab.has_text(css("form"), "This truck can't cross Creek 7, even alone.")
    expect offers(tab, "Creek 399") == ["Creek 399 399"] and not tab.is_visible(more_match)

    _ = add_bridge(eve, "7", number: "A-1")
    other_tab = ann.open_tab("/permits/new", browser: "phone")
    expect offers(other_tab, "7")[..3] == ["Creek 7 7", "7 A-1", "Creek 107 107"]
  })
}

test "more are only said to match past 20, and a long name with wide letters is matched whole" {
  play(() => {
    (ann, eve) = (joined("ann"), an_engineer())
    (start, tab) = ("橋".repeat(70), ann.open_tab("/permits/new"))
    for i in 0..20 { _ = add_bridge(eve, "{start}1{i}", number: "B-{i}") }
    expect offers(tab, "b-").size == 20 and not tab.is_visible(more_match)
    _ = add_bridge(eve, "{start}1", number: "B-20")
    expect offers(tab, "\u{a0}{start}1")[0] == "{start}1 B-20"
    expect offers(tab, "b-").size == 20 and tab.is_visible(more_match)
  })
}

test "a bridge that's been picked isn't offered again, and Enter adds the first that is" {
  play(() => {
    (ann, eve, _) = one_bridge()
    for number in ["7", "107"] {
      _ = add_bridge(eve, "Creek {number}", limits: limits_for(:normal), number: number)
    }

    tab = open_application(ann)
    expect offers(tab, "Creek 7") == ["Creek 7 7", "Creek 107 107"]
    tab.press_in("Add a bridge", "enter")
    expect tab.texts(css(".crossing h3")) == ["Creek 7"]
    expect offers(tab, "Creek 7") == ["Creek 107 107"]
    tab.press_in("Add a bridge", "enter")
    expect offers(tab, "Creek 7").is_empty() and tab.is_visible("No other bridge matches.")
    tab.press_in("Add a bridge", "enter")
    expect tab.texts(css(".crossing h3")) == ["Creek 7", "Creek 107"]
  })
}

const not_picked = "Pick the bridge from the list, or clear this field."

fn permit_count(hauler: TestClient) -> Int {
  hauler.send(Server.permit_list.find(Query {})).page.total
}

test "an application isn't sent with a bridge that's typed but not picked" {
  set_time_limit(5m)
  play(() => {
    (ann, eve) = (joined("ann"), an_engineer())
    add_creeks(eve)
    tab = open_application(ann)
    pick(tab, "Creek 100")
    tab.type("Add a bridge", "Creek 399")
    tab.click("Get the permit")
    expect permit_count(ann) == 0 and tab.texts(css(".field-error")) == [not_picked]
    expect ["Load", "Spacing of axle 3", "Add a bridge"].map(field => tab.value(field))
      == ["Gravel", "4 ft. 6 in.", "Creek 399"]
    expect tab.texts(css(".crossing h3")) == ["Creek 100"]

    is_picked = each(true, false)
    if is_picked { pick(tab, "Creek 399") } else { tab.type("Add a bridge", "  ") }
    tab.click("Get the permit")
    expect tab.texts(css("h1")) == ["Gravel Valid"]
    expect tab.texts(css(".crossing h3")).join(", ")
      == if is_picked { "Creek 100, Creek 399" } else { "Creek 100" }
  })
}

test "a hauler is told of a bridge that isn't picked, even while it's being searched for" {
  play(() => {
    tab = open_application(five_bridges().ann)
    pick(tab, "Mill")
    tab.set_network(:late_reply(20s), only: "bridges/search")
    tab.paste("Add a bridge", "Weir")
    expect tab.is_visible("Searching…")
    tab.press_in("Load", "enter")
    expect tab.texts(css(".field-error, .form-error")) == [not_picked]
  })
}

type Gesture = stay | enter | escape | reload

test "a permit has every bridge that the form showed, or else isn't issued" {
  set_time_limit(5m)
  play(() => {
    Desk { ann, mill, .. } = five_bridges()
    tab = ann.open_tab("/permits/new?like={get_permit(ann, dump_truck, singles([mill]))}")
    tab.type("Add a bridge", each("Weir", " gor", "Nowhere", "Mill", " \u{a0} "))
    match each(Gesture.stay, :enter, :escape, :reload) {
      :stay => {}
      :enter => tab.press("enter")
      :escape => tab.press("escape")
      :reload => {
        wait(5s)
        tab.reload()
      }
    }

    (left_over, route) = (tab.value("Add a bridge"), tab.texts(css(".crossing h3")))
    is_sent = unicode.trim(left_over).is_empty()
    tab.press_in("Load", "enter")
    if not is_sent {
      tab.click("Get the permit")
      expect tab.texts(css(".field-error")) == [not_picked]
        and tab.value("Add a bridge") == left_over
    }

    expect permit_count(ann) == 1 + Int(is_sent) and tab.texts(css(".crossing h3")) == route
  })
}
