import test_tabs
import server/scenarios
import ./account { joined }
import ./main { play }

test "a new server has no turns" with scenarios, test_tabs {
  play(() => {
    expect joined("ann").open_tab("/").is_visible("There are no turns yet")
  })
}
