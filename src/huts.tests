import test_tabs
import server/scenarios { anonymous }
import ./account { joined }
import ./main { play }

test "a new club has no huts, and only its members may ask" with scenarios, test_tabs {
  play(() => {
    expect joined("ann").open_tab("/").is_visible("The warden hasn't added any huts yet.")
    expect anonymous().send(Server.huts.list()) fails e and e.kind is :signed_out
  })
}
