import test_tabs
import server/scenarios { anonymous }
import ./main { play }
import ./people { member }

test "a new club has no ballots, and a visitor can't ask" with scenarios, test_tabs {
  play(() => {
    expect member("ann").open_tab("/").is_visible("No ballot has been posted yet")
    expect anonymous().send(Server.ballots.list()) fails e and e.kind is :signed_out
  })
}
