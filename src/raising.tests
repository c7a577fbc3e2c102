// What an admin is asked before someone's role is raised.
import test_tabs { BrowserTab }
import server/scenarios { TestClient, wait }
import ../share/roles { Role }
import ./account { signed_in }
import ./fixtures { winery_with_cellar }
import ./main { play }
import ./markets { roomy_market }
import ./people
import ./screens { question }

with scenarios

fn role_of(admin: TestClient, name: Str) -> Role? {
  admin.send(Server.people.list()).first_where(it => it.email == "{name}@example.com")?.role
}

test "making a winery staff or admin asks first, and demoting doesn't" with test_tabs {
  play(() => {
    (market, bo) = (roomy_market(), winery_with_cellar("bo"))
    market.bid(4_000)
    tab = market.builder.open_tab("/people")
    tab.click("Make bo@example.com admin")
    as_admin: List<Text> = [
      "Make bo (bo@example.com) an admin?",
      "They'll see every winery's offers, and can disable you.",
    ]
    expect question(tab) == as_admin
    tab.click("Cancel")
    expect role_of(market.builder, "bo") == :winery
    expect market.shown_to(bo) fails e and e.kind is :not_found

    tab.click("Make bo@example.com staff")
    expect question(tab)
      == ["Make bo (bo@example.com) one of the staff?", "They'll see every winery's offers."]
    tab.click("Make them staff")
    expect role_of(market.builder, "bo") == :staff

    tab.click("Make bo@example.com admin")
    expect question(tab) == as_admin
    tab.click("Cancel")
    tab.click("Make bo@example.com winery")
    expect question(tab).is_empty() and role_of(market.builder, "bo") == :winery
  })
}

test "a call that doesn't say that the admin was asked raises nobody" {
  play(() => {
    admin = signed_in("admin")
    admin.send(Server.people.invite("bo", "bo@example.com", :winery))
    bo = admin.send(Server.people.list()).first_where(it => it.name == "bo") else panic("invited")
    call = each(
      Server.people.set_role(bo.id, :staff),
      Server.people.invite("bo", "bo@example.com", :staff),
    )
    expect admin.send(call) fails e and e.code == "raises_role"
    expect role_of(admin, "bo") == :winery
  })
}

// A role can be given by a button, or by inviting someone again before they've accepted. The screen
// may show an earlier role, so what looks like a demotion needn't be one.
test "however a role is given, it only goes up after a question" with test_tabs {
  play(() => {
    admin = signed_in("admin")
    (shown, wanted) = (Role.all[each(0..Role.all.size)], Role.all[each(0..Role.all.size)])
    (actual, way) = (each(shown, Role.winery), each("button", "invitation"))
    if way == "button" and wanted == shown { return }

    admin.send(Server.people.invite("bo", "bo@example.com", shown))
    tab = admin.open_tab("/people")
    tab.set_network(:late_request(2s), optional: true)
    give(tab, way, wanted)
    admin.send(Server.people.invite("bo", "bo@example.com", actual))
    tab.set_network(:ok)
    wait(10s)
    if wanted.rank() <= actual.rank() {
      expect question(tab).is_empty() and role_of(admin, "bo") == wanted
      return
    }

    expect role_of(admin, "bo") == actual
    if not question(tab).is_empty() { tab.click("Cancel") }
    expect role_of(admin, "bo") == actual

    give(tab, way, wanted)
    asked = question(tab).join(" ")
    expect asked.contains("bo (") and asked.lower_ascii().contains("bo@example.com")
    expect asked.contains("see every winery's offers")
    expect asked.contains("can disable you") == (wanted is :admin)
    tab.click("Make them {wanted.name}")
    expect role_of(admin, "bo") == wanted
  })
}

fn give(tab: BrowserTab, way: Str, role: Role) {
  if way == "button" { return tab.click("Make bo@example.com {role.name}") }
  tab.type("Their name", "bo")
  tab.type("Their email", "Bo@Example.com")
  tab.type("Their role", role.name)
  tab.click("Invite")
}
