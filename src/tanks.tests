import test_tabs { BrowserTab, css }
import server/scenarios { anonymous }
import ./account { joined, signed_in }
import ./fixtures { list_tank, listing_of, slim_tank, wide_tank }
import ./main { play }

fn fill_in_tank(tab: BrowserTab, height: Str, diameter: Str) {
  tab.click("List a tank")
  tab.type("Name", "Slim")
  tab.type("Capacity", "2000")
  tab.type("Overall height", height)
  tab.type("Diameter", diameter)
  tab.type("Asking price", "4500")
  tab.click("Put it on the board")
}

test "the builder lists a tank, changes it and takes it off the board" with scenarios, test_tabs {
  play(() => {
    tab = signed_in("admin").open_tab("/")
    expect tab.is_visible("No tanks yet. List the first one.")
    fill_in_tank(tab, "2400", "1200")
    expect tab.texts(css(".stats dd")) == ["2,000 L", "2,400 mm", "1,200 mm", "€4,500"]

    tab.click("Edit")
    tab.type("Asking price", "4200")
    tab.click("Save")
    tab.click("Take off the board")
    tab.click("Take it off")
    expect not tab.is_visible("Edit")
    tab.click("Tanks")
    expect tab.texts(css("tbody td"))
      == ["Slim", "2,000 L", "2,400 mm", "1,200 mm", "€4,200", "0", "", "Taken off"]
  })
}

test "a size that can't be right is explained, and isn't saved" with scenarios, test_tabs {
  play(() => {
    builder = signed_in("admin")
    tab = builder.open_tab("/")
    (height, diameter, message) = each(
      ("240", "1200", "Enter a length in millimeters, from 300 to 30,000."),
      ("2400", "1000", "A tank of that height and diameter can't hold that much."),
    )
    fill_in_tank(tab, height, diameter)
    expect tab.has_text(css("form"), message)
    expect builder.send(Server.tanks.list()).is_empty()
  })
}

test "a winery sees the tanks that are for sale, newest first" with scenarios {
  play(() => {
    builder = signed_in("admin")
    scrapped = listing_of("Scrapped", 500, 1_000, 900, 100)
    ids = [slim_tank(), scrapped, wide_tank()].map(listing => list_tank(builder, listing))
    builder.send(Server.tanks.take_off(Seen.of(builder.send(Server.tanks.one(ids[1])))))
    expect joined("ann").send(Server.tanks.list()).map(it => it.listing.name) == ["Wide", "Slim"]
  })
}

test "a screen that's out of date can't overwrite a tank or take it off" with scenarios {
  play(() => {
    builder = signed_in("admin")
    id = list_tank(builder, slim_tank())
    as_it_was = builder.send(Server.tanks.one(id))
    _ = builder.send(Server.tanks.update(id, Edit.of(slim_tank(), wide_tank())))
    cheaper = Listing { ..slim_tank(), price: 1 }
    expect builder.send(Server.tanks.update(id, Edit.of(slim_tank(), cheaper))) fails _
    expect builder.send(Server.tanks.take_off(Seen.of(as_it_was))) fails _
    expect builder.send(Server.tanks.list()) == [Tank { ..as_it_was, listing: wide_tank() }]
  })
}

test "a winery can't keep the board, and a visitor can't see it" with scenarios, test_tabs {
  play(() => {
    (ann, id) = (joined("ann"), list_tank(signed_in("admin"), slim_tank()))
    (seen, change) = (Seen.of(ann.send(Server.tanks.one(id))), Edit.of(slim_tank(), wide_tank()))
    expect list_tank(ann, slim_tank()) fails e and e.kind is :forbidden
    expect ann.send(Server.tanks.update(id, change)) fails e and e.kind is :forbidden
    expect ann.send(Server.tanks.take_off(seen)) fails e and e.kind is :forbidden
    expect ann.open_tab("/new-tank").is_visible("This page is for the builder's staff.")
    expect anonymous().send(Server.tanks.list()) fails e and e.kind is :signed_out
  })
}
