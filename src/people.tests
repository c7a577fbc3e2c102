import test_tabs { css }
import server/scenarios { TestClient, anonymous, checkpoint }
import ../share/roles { Role }
import ./account { joined, mailed_code, signed_in }
import ./main { play }
import ./markets { offered }
import ./people
import ./reset
import ./screens { builder_tab, question }

// Returns someone whom the admin has invited, and their account's id.
pub fn invited(name: Str, role: Role = :winery) -> (TestClient, Text) {
  (admin, since) = (signed_in("admin"), checkpoint())
  admin.send(Server.people.invite(name, "{name}@example.com", role))
  anonymous().send(Server.reset.set_password(mailed_code(name, since), "a-password"))
  (signed_in(name), id_of(admin, name))
}

fn id_of(staff: TestClient, name: Str) -> Text {
  everyone = staff.send(Server.people.list())
  copy (everyone.first_where(it => it.email == "{name}@example.com") else panic("not listed")).id
}

test "an admin invites someone as staff, demotes them, and disables them"
    with scenarios, test_tabs {
  play(() => {
    (office, since) = (signed_in("admin").open_tab("/account"), checkpoint())
    office.click("People")
    office.type("Their name", "ann")
    office.type("Their email", "ann@example.com")
    office.type("Their role", "staff")
    office.click("Invite")
    anonymous().send(Server.reset.set_password(mailed_code("ann", since), "a-password"))

    ann = signed_in("ann")
    expect ann.send(Server.people.list()).size == 2
    office.click("Make ann@example.com winery")
    expect ann.send(Server.people.list()) fails e and e.kind is :forbidden
    office.click("Disable ann@example.com")
    expect ann.send(Server.people.list()) fails e and e.kind is :signed_out
  })
}

test "staff can't give a role, or change their equals or an admin" with scenarios {
  play(() => {
    ((ann, _), _) = (invited("ann", :staff), invited("bo", :staff))
    inviting = Server.people.invite("cy", "cy@example.com", :staff)
    expect ann.send(inviting) fails e and e.kind is :forbidden
    for person in ann.send(Server.people.list()) {
      expect ann.send(Server.people.set_disabled(person.id, true)) fails e and e.kind is :forbidden
    }
  })
}

test "an admin can disable another, even the first, but not themselves" with scenarios {
  play(() => {
    ((ann, ann_id), first) = (invited("ann", :admin), signed_in("admin"))
    ann.send(Server.people.set_disabled(id_of(ann, "admin"), true))
    expect first.send(Server.people.list()) fails e and e.kind is :signed_out
    expect ann.send(Server.people.set_disabled(ann_id, true)) fails e and e.kind is :forbidden
  })
}

test "a winery that's disabled isn't sold a tank until it's enabled again"
    with scenarios, test_tabs {
  play(() => {
    market = offered(4_000)
    (office, tab) = (market.builder.open_tab("/people"), builder_tab(market))
    office.click("Disable ann@example.com")
    for button in ["Accept €4,000", "Sell it"] { tab.click(button) }
    expect tab.is_visible("This winery's account has been disabled. Enable it first, or decline.")

    office.click("Enable ann@example.com")
    for button in ["Accept €4,000", "Sell it"] { tab.click(button) }
    sale = market.shown_to(market.builder)
    expect sale.standing is :accepted
      and sale.price == 4_000
      and market.tank().availability is :sold
  })
}

test "an invitation is sent and deleted with no question, and its link and role go with it"
    with scenarios, test_tabs {
  play(() => {
    (office, since) = (signed_in("admin").open_tab("/people"), checkpoint())
    office.type("Their name", "cy")
    office.type("Their email", "cy@example.com")
    office.type("Their role", "admin")
    office.click("Invite")
    expect question(office).is_empty()
    expect office.texts(css(".list small")).sorted() == ["admin", "admin, invited"]
    code = mailed_code("cy", since)

    office.click("Delete cy@example.com")
    expect question(office).is_empty() and office.texts(css(".list small")) == ["admin"]
    expect anonymous().send(Server.reset.set_password(code, "a-password")) fails e
      and e.message == "This link has been used or has expired."
    expect not joined("cy").send(Server.account.is_staff())
  })
}
