import test_tabs
import server/scenarios { anonymous }
import ./account { joined }
import ./main { play }

test "a new server has no bridges, and shows a visitor nothing" with scenarios, test_tabs {
  play(() => {
    expect joined("ann").open_tab("/").is_visible("No engineer has added a bridge yet.")
    expect anonymous().send(Server.bridges.list()) fails e and e.kind is :signed_out
  })
}
