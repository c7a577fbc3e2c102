import test_tabs { css }
import server/scenarios { anonymous }
import ./account { joined, signed_in }
import ./fixtures { list_tank, slim_tank, wide_tank }
import ./main { play }

test "a winery sees the builder's tanks, newest first" with scenarios, test_tabs {
  play(() => {
    for listing in [slim_tank(), wide_tank()] { _ = list_tank(signed_in("admin"), listing) }
    expect joined("ann").open_tab("/").texts(css("main li")) == ["Wide", "Slim"]
  })
}

test "a winery can't list a tank, and a visitor can't see the board" with scenarios {
  play(() => {
    expect list_tank(joined("ann"), slim_tank()) fails e and e.kind is :forbidden
    expect anonymous().send(Server.tanks.list()) fails e and e.kind is :signed_out
  })
}
