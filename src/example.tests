// Follows the example in README.md, so change the two together.
import test_tabs { css }
import server/scenarios { checkpoint, wait }
import ./helpers { an_engineer, inbox, joined, open_application, pick }
import ./main { play }

test "a bridge is added, a permit is issued, and a cut suspends it" with scenarios, test_tabs {
  set_time_limit(2m)
  play(() => {
    office = an_engineer().open_tab("/bridges/new")
    for row in [3, 2] { office.click("Remove limit {row}") }
    for (field, text) in [
      ("Name", "Mill"),
      ("Structure number", "B-1"),
      ("Road", "SR 9"),
      ("Milepost (optional)", "10"),
      ("Length of the bridge", "40 ft"),
      ("Length 1", "40 ft"),
      ("Normal limit 1", "52000"),
      ("Slow limit 1", "60000"),
      ("Alone limit 1", "70000"),
    ] {
      office.type(field, text)
    }

    office.click("Add the bridge")

    tab = open_application(joined("ann"), rear_spacing: "4 ft 6 in")
    pick(tab, "Mill")
    tab.click("Get the permit")
    expect tab.texts(css("h1, .crossing .sign")) == ["Gravel Valid", "Cross normally"]
    (number, since) = (Text(tab.address().strip_prefix("/permits/") else never), checkpoint())

    office.click("Change limits")
    for (name, weight) in [("Normal", "40000"), ("Slow", "45000"), ("Alone", "50000")] {
      office.type("{name} limit 1", weight)
    }

    expect office.texts(css(".tally dd")) == ["1", "0", "0", "0"]
    office.type("Reason, which haulers will see", "Cracked girder")
    office.click("Save the limits")
    wait(5s)

    expect tab.texts(css("h1, .overloads strong"))
      == ["Gravel Suspended", "Axles 1–3: 2,000 lb over"]
    expect inbox("ann", since).newest().lines() == [
      "Permit {number} is suspended.",
      "The limits of Mill (SR 9, milepost 10) have changed: Cracked girder",
      "This truck is too heavy for this bridge, even alone.",
      "Axles 1–3: 52,000 lb in 19 ft 6 in. Crossing alone allows 50,000 lb within 40 ft.",
      "Check your current terms before you travel:",
      "https://app.example/permits/{number}",
    ]
  })
}
