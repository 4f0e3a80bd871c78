import calls { Edit }
import test_tabs
import extra/data_table { Query }
import server/access_test { Customer }
import server/scenarios { TestClient, anonymous, becomes_true, checkpoint }
import server/two_worlds
import ../share/place { place }
import ../share/route { Leg, singles, stretch }
import ./applications
import ./bridges { NewBridge }
import ./helpers {
  add_bridge, an_engineer, application, get_permit, inbox, invited, joined, label_for, semi,
  set_limits, sheet_of, signed_in, tandem_limits,
}
import ./main { play }
import ./people
import ./permit_counts
import ./permit_list
import ./permit_preview
import ./permits

// This fails if a user can see or change what's another's, or use what's only for staff. It finds
// each export by itself. What the app is meant to share is listed here.
test "each route keeps users apart" with scenarios {
  set_time_limit(5m)
  access_test.run(play, set_up_users, [
    :shared("/_calls/account/join"),
    :shared("/_calls/reset/*"),
    :shared("/_calls/bridges/*"),
    :shared_input("/_calls/applications/apply", "bridge"),
    :shared("/_calls/applications/survey"),
  ])
}

// The test above lets a `:shared` route send anything. This one plays a scene twice, changing only
// a secret, and fails if any route then sends an outsider something different.
test "only an admin can tell what someone's email address is" with scenarios {
  set_time_limit(5m)
  two_worlds.run(play, worlds => {
    (admin, (bo, _), eve) = (signed_in("admin"), invited("bo"), an_engineer())
    mill = add_bridge(eve, "Mill")
    outsiders = [bo, eve, anonymous()]
    _ = worlds.secretly_either(
      owner: admin,
      outsiders: outsiders,
      () => admin.post_call(Server.people.invite("Ann", "ann@example.com", :hauler)),
      () => admin.post_call(Server.people.invite("Ann", "amy@example.com", :hauler)),
    )

    for outsider in outsiders { try_the_long_forms(outsider, mill) }
  })
}

// The test above can't give Ann a permit, since its outsiders would replay her sign-in.
test "a cut mails a hauler without giving the engineer their address" with scenarios, test_tabs {
  play(() => {
    eve = an_engineer()
    mill = add_bridge(eve, "Mill")
    number = get_permit(joined("ann"), semi(40_000), singles([mill]))
    (tab, since) = (eve.open_tab("/bridges/{mill}/limits"), checkpoint())
    tab.click("Cut all to zero")
    tab.type("Reason, which haulers will see", "Scour")
    for step in ["Save the limits", "Permits", "Excavator"] { tab.click(step) }

    expect becomes_true(20s, () => inbox("ann", since).emails.size == 1)
    received = tab.received_text()
    expect received.contains(number) and not received.contains("ann@")
  })
}

// two_worlds can't make up arguments for these, but it compares the replies to a scene's own calls.
fn try_the_long_forms(outsider: TestClient, bridge_id: Text) {
  for tandem in [30_000, 90_000] {
    _ = outsider.post_call(
      Server.applications.apply(application(semi(tandem), singles([bridge_id])))
    )
  }

  for leg in [Leg.bridge(bridge_id), stretch("SR 9", "0", "999")] {
    _ = outsider.post_call(Server.applications.survey([leg]))
  }

  _ = outsider.post_call(Server.bridges.search("sr 9", []))
  for name in ["Gorge", "Mill"] {
    added = NewBridge { label: label_for(name), entry: tandem_limits(40, 44, 48) }
    _ = outsider.post_call(Server.bridges.add(added))
  }

  cut = Edit.of(tandem_limits(40, 44, 48), tandem_limits(30, 35, 38))
  _ = outsider.post_call(Server.bridges.revise(bridge_id, cut, "Inspected"))
  moving = Edit.of(label_for("Mill"), label_for("Mill", place("SR 9", "30")))
  _ = outsider.post_call(Server.bridges.relabel(bridge_id, moving, "Surveyed"))
}

test "a hauler can't tell whether anyone else has a permit" with scenarios {
  set_time_limit(5m)
  two_worlds.run(play, worlds => {
    (ann, bo, mill) = (joined("ann"), joined("bo"), add_bridge(an_engineer(), "Mill"))
    _ = get_permit(bo, semi(41_000), singles([mill]))
    _ = worlds.secretly(owner: ann, outsiders: [bo, anonymous()], () => {
      ann.post_call(
        Server.applications.apply(application(semi(40_000), singles([mill]), "Reactor vessel"))
      )
    })

    set_limits(signed_in("eve"), mill, tandem_limits(30, 35, 39))
    expect set_limits(bo, mill, tandem_limits(40, 44, 48)) fails e and e.kind is :forbidden
    for outsider in [bo, anonymous()] { try_the_long_forms(outsider, mill) }
  })
}

// The first test lets anyone at all use a `:shared` route.
test "a visitor can't read a bridge or a permit" with scenarios {
  play(() => {
    mill = add_bridge(an_engineer(), "Mill")
    (number, visitor) = (get_permit(joined("ann"), semi(40_000), singles([mill])), anonymous())
    replies = [
      visitor.post_call(Server.bridges.list()),
      visitor.post_call(Server.bridges.one(mill)),
      visitor.post_call(Server.bridges.picked([mill])),
      visitor.post_call(Server.bridges.search("mill", [])),
      visitor.post_call(Server.bridges.history(mill)),
      visitor.post_call(Server.bridges.roads("sr")),
      visitor.post_call(Server.applications.survey([:bridge(mill)])),
      visitor.post_call(Server.permits.one(number)),
      visitor.post_call(Server.permits.trip_of(number)),
      visitor.post_call(Server.permit_counts.by_bridge()),
      visitor.post_call(Server.permit_list.find(Query {})),
      visitor.post_call(Server.permit_list.over_bridge(mill)),
      visitor.post_call(Server.permit_preview.of_limits(mill, tandem_limits(0, 0, 0).to_rating())),
    ]
    expect replies.all(reply => reply.status() == 401)
  })
}

test "an engineer who is made a hauler at once stops seeing other people's permits" with scenarios {
  play(() => {
    (eve, eve_id) = invited("eve", :engineer)
    number = get_permit(joined("ann"), semi(40_000), singles([add_bridge(eve, "Mill")]))
    expect sheet_of(eve, number).holder == "ann"
    signed_in("admin").send(Server.people.set_role(eve_id, :hauler))
    expect sheet_of(eve, number) fails e and e.kind is :not_found
    expect eve.send(Server.permit_list.find(Query {})).page.total == 0
  })
}

// This is called for each of two users, on one server. If the test can't make an export work, it
// prints a line to add here, and a release waits for that.
fn set_up_users(name: Str) -> Customer {
  (user, signed_out, admin) = (joined(name), joined("old-{name}"), signed_in("admin"))
  expect signed_out.post("/_calls/sign_out", "").status() == 204
  ((engineer, _), (leaver, leaver_id)) =
    (invited("engineer-{name}", :engineer), invited("left-{name}", :engineer))
  route = [
    add_bridge(engineer, "Mill {name}"),
    add_bridge(leaver, "Gorge {name}", place("SR {name}", "20")),
  ]
  legs = singles(route) + [stretch("SR {name}", "0", "30")]
  _ = user.send(Server.applications.survey(legs))
  _ = get_permit(user, semi(40_000), legs, name)
  set_limits(engineer, route[0], tandem_limits(30, 44, 48))
  Customer {
    people: [user],
    staff: [copy admin, copy engineer],  // They may see every user's data.
    staff_only: [
      "/_calls/people/*", "/_calls/bridges/add", "/_calls/bridges/relabel",
      "/_calls/bridges/revise", "/_calls/permit_preview/*",
    ],
    refused: [(signed_out, "/_calls/account/me"), (engineer, "/_calls/people/*")],
    leavers: [(leaver, admin.new_call(Server.people.set_disabled(leaver_id, true)))],
  }
}
