import test_tabs
import server/scenarios
import ./helpers/accounts { joined, signed_in }
import ./main { play }

test "a new server has no turns" with scenarios, test_tabs {
  play(() => {
    expect signed_in("admin").open_tab("/").is_visible("There are no turns yet")

    // Someone with no farm isn't told even that.
    expect joined("ann").open_tab("/").is_visible("Welcome, ann")
  })
}
