import server/access_test { Customer }
import server/scenarios { anonymous }
import server/two_worlds
import ./account { joined, signed_in }
import ./applications { application, get_permit }
import ./bridges { add_bridge, an_engineer, set_limits, tandem_limits }
import ./main { play }
import ./people { invited }

// This fails if a user can see or change what's another's, or use what's only for staff. It finds
// each export by itself. What the app is meant to share is listed here.
test "each route keeps users apart" with scenarios {
  set_time_limit(5m)
  access_test.run(play, set_up_users, [
    :shared("/_calls/account/join"),
    :shared("/_calls/reset/*"),
    :shared("/_calls/bridges/*"),
    :shared_input("/_calls/applications/apply", "route"),
  ])
}

// The test above lets a `:shared` route send anything. This one plays a scene twice, changing only
// a secret, and fails if any route then sends an outsider something different.
test "only an admin can tell what someone's email address is" with scenarios {
  set_time_limit(5m)
  two_worlds.run(play, worlds => {
    (admin, (bo, _)) = (signed_in("admin"), invited("bo"))
    _ = worlds.secretly_either(
      owner: admin,
      outsiders: [bo, anonymous()],
      () => admin.post_call(Server.people.invite("Ann", "ann@example.com", :hauler)),
      () => admin.post_call(Server.people.invite("Ann", "amy@example.com", :hauler)),
    )
  })
}

test "a hauler can't tell whether anyone else has a permit" with scenarios {
  set_time_limit(5m)
  two_worlds.run(play, worlds => {
    (ann, bo, mill) = (joined("ann"), joined("bo"), add_bridge(an_engineer(), "Mill"))
    _ = get_permit(bo, 41_000, [mill])
    _ = worlds.secretly(owner: ann, outsiders: [bo, anonymous()], () => {
      ann.post_call(Server.applications.apply(application(40_000, [mill], "Reactor vessel")))
    })

    set_limits(signed_in("eve"), mill, tandem_limits(30, 35, 39))
    expect set_limits(bo, mill, tandem_limits(40, 44, 48)) fails e and e.kind is :forbidden
  })
}

// This is called for each of two users, on one server. If the test can't make an export work, it
// prints a line to add here, and a release waits for that.
fn set_up_users(name: Str) -> Customer {
  (user, signed_out, admin) = (joined(name), joined("old-{name}"), signed_in("admin"))
  expect signed_out.post("/_calls/sign_out", "").status() == 204
  ((engineer, _), (leaver, leaver_id)) =
    (invited("engineer-{name}", :engineer), invited("left-{name}", :engineer))
  route = [add_bridge(engineer, "Mill {name}"), add_bridge(leaver, "Gorge {name}")]
  _ = get_permit(user, 40_000, route, load: name)
  set_limits(engineer, route[0], tandem_limits(30, 44, 48))
  Customer {
    people: [user],
    staff: [copy admin, copy engineer],  // They may see every user's data.
    staff_only: [
      "/_calls/people/*", "/_calls/bridges/add", "/_calls/bridges/relabel",
      "/_calls/bridges/revise",
    ],
    refused: [(signed_out, "/_calls/account/me"), (engineer, "/_calls/people/*")],
    leavers: [(leaver, admin.new_call(Server.people.set_disabled(leaver_id, true)))],
  }
}
