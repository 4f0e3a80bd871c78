// Each journal here was written by an earlier release, with made-up accounts.
import server/scenarios { TestClient, anonymous, checkpoint, set_peer, start, wait }
import ../share/place { place }
import ../share/route { stretch }
import ./bridges
import ./helpers { dump_truck, get_permit, inbox, mailed_code, move, sheet_of, signed_in, terms_of }
import ./main { play_on_disk }
import ./reset

// The release that wrote this had no mileposts or stretches. It ends as if that had crashed before
// finding whom to warn of its three changes of limits. The terms below are those that it gave.
const before_mileposts: [u8] = embed "before_mileposts.journal"

fn history(holder: TestClient, number: Str) -> List<Text> {
  sheet_of(holder, number).changes.map(it => {
    Text(
      "{it.bridge} {it.was.name} to {it.now.name}: {it.reason}{if it.is_unread { ", unread" } else { "" }}"
    )
  })
}

test "permits from before mileposts open as they were, and their warnings are sent" with scenarios {
  play_on_disk([("data/state.1", before_mileposts)], () => {
    set_peer("smtp", :down)  // so that all three changes are found before any is mailed
    start([])
    wait(1m)
    since = checkpoint()
    set_peer("smtp", :ok)
    wait(15m)
    (bricks, crane, dozer, anvils) = ("EZQA-PM9W", "PHS7-SXBJ", "2JV7-M3B8", "EVPN-YM4W")
    expect inbox("hauler", since).subjects()
      == ["Permit {dozer} is suspended", "Permit {crane} has stricter terms"]

    (ann, eve) = (with_new_password("hauler"), with_new_password("engineer"))
    expect [bricks, crane, dozer, anvils].map(number => terms_of(ann, number)) == [
      "Valid: Gorge alone, Mill normal",
      "Stricter terms: Weir alone, Mill normal, Gorge alone",
      "Suspended: Ford barred, Weir alone",
      "Surrendered: Weir alone",
    ]
    expect history(ann, bricks).is_empty()
    expect history(ann, crane) == ["Weir slow to alone: Scour, unread", "Weir normal to slow: Rust"]
    expect history(ann, dozer) == [
      "Ford normal to barred: Barge strike, unread",
      "Weir slow to alone: Scour, unread",
      "Weir normal to slow: Rust, unread",
    ]
    expect history(ann, anvils) == ["Weir slow to alone: Scour", "Weir normal to slow: Rust"]

    // Its bridges have no milepost, and its permits keep them wherever they go.
    listed = eve.send(Server.bridges.list())
    expect listed.map(it => it.label.place)
      == [place("SR 9"), place("SR 9"), place("SR9"), place("US 30")]
    number = get_permit(ann, dump_truck, [stretch("SR 9", "0", "1")])
    expect terms_of(ann, number) == "Valid: Gorge alone, Mill normal, Weir alone"
    move(eve, listed[2].id, place("US 30", "5"))
    expect terms_of(ann, number) == "Valid: Mill normal, Weir alone"
    expect terms_of(ann, bricks) == "Valid: Gorge alone, Mill normal"
  })
}

// The release that wrote this took a name with U+200B or U+FF0D for another road, and queued an
// email for each warning. It called all three permits "Valid" before Ford was cut with the relay
// down. Culvert was on no route, and Weir had come and gone unnoticed.
const before_dashes: [u8] = embed "before_dashes.journal"

test "roads that are already saved match whatever their dashes and invisible characters"
    with scenarios {
  play_on_disk([("data/state.1", before_dashes)], () => {
    since = checkpoint()
    start([])
    wait(1m)
    (plain, over_ford, pasted) = ("VNMX-Z2AB", "8E2W-6DH6", "M8FC-WVD5")
    expect inbox("hauler", since).subjects()
      == ["Permit {over_ford} has stricter terms", "Permit {pasted} has stricter terms"]

    ann = with_new_password("hauler")
    expect terms_of(ann, plain) == "Suspended: Mill normal, Culvert barred"
    expect terms_of(ann, pasted) == "Stricter terms: Mill normal, Ford slow"
    expect history(ann, plain) == [
      "Culvert normal to barred: The bridge was added., unread",
      "Weir slow to normal: Surveyed, unread",
      "Weir normal to slow: The bridge was added., unread",
    ]
  })
}

// A test can't check a password that the real server hashed.
fn with_new_password(name: Str) -> TestClient {
  since = checkpoint()
  anonymous().send(Server.reset.send_link("{name}@example.com"))
  _ = anonymous().send(Server.reset.set_password(mailed_code(name, since), "a-password"))
  signed_in(name)
}
