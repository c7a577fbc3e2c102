// What an admin is asked before someone's role is raised.
import test_tabs
import server/scenarios
import ./fixtures { roomy_market, winery_with_cellar }
import ./main { play }
import ./people
import ./roles { Role }
import ./typing { question }

with scenarios

fn role_of(admin: scenarios.TestClient, name: Str) -> Role? {
  admin.send(Server.people.list()).first_where(it => it.email == "{name}@example.com")?.role
}

test "making a winery staff or admin asks first, and demoting doesn't" with test_tabs {
  play(() => {
    (market, bo) = (roomy_market(), winery_with_cellar("bo"))
    market.offer(market.ann, 4_000)
    tab = market.builder.open_tab("/people")
    tab.click("Make bo@example.com admin")
    as_admin: List<Text> = [
      "Make bo (bo@example.com) an admin?",
      "They'll see every winery's offers, and can disable you.",
    ]
    expect question(tab) == as_admin
    tab.click("Cancel")
    expect role_of(market.builder, "bo") == :winery
    expect market.shown_to(bo) fails e and e.kind is :not_found

    tab.click("Make bo@example.com staff")
    expect question(tab)
      == ["Make bo (bo@example.com) one of the staff?", "They'll see every winery's offers."]
    tab.click("Make them staff")
    expect role_of(market.builder, "bo") == :staff

    tab.click("Make bo@example.com admin")
    expect question(tab) == as_admin
    tab.click("Cancel")
    tab.click("Make bo@example.com winery")
    expect question(tab).is_empty() and role_of(market.builder, "bo") == :winery
  })
}
