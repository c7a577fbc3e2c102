import test_tabs { BrowserTab, css }
import server/scenarios
import ./account { joined, signed_in }
import ./fixtures {
  cellar_of, corner, door, list_tank, measure, narrow_cellar, slim_tank, wide_tank,
}
import ./main { play }

fn type_doorway(tab: BrowserTab, number: Int, name: Str, width: Int, height: Int) {
  tab.type("Doorway {number}", name)
  tab.type("Width of doorway {number}", "{width}")
  tab.type("Height of doorway {number}", "{height}")
}

fn described(cellar: Cellar?) -> List<Text> {
  (cellar else return []).way_in.map(place => match place.opening {
    :doorway(it) => "{place.name} {it.width} {it.height}"
    :corner(it) => "{place.name} {it.width_before} to {it.width_after} under {it.headroom else 0}"
  })
}

test "a winery enters its way in, and sees what would fit as it types" with scenarios, test_tabs {
  play(() => {
    for listing in [slim_tank(), wide_tank()] { _ = list_tank(signed_in("admin"), listing) }
    ann = joined("ann")
    tab = ann.open_tab("/cellar")
    type_doorway(tab, 1, "Gate", 3_000, 2_800)
    tab.type("Ceiling height", "2900")
    expect tab.texts(css(".big-number")) == ["2 of 2 tanks"]
    tab.click("Add a doorway")
    type_doorway(tab, 2, "Cellar door", 1_400, 2_100)
    expect tab.texts(css(".big-number")) == ["1 of 2 tanks"]

    tab.click("Save measurements")
    saved = ann.send(Server.cellars.mine())
    expect described(saved) == ["Gate 3000 2800", "Cellar door 1400 2100"]
    expect saved?.ceiling == 2_900
  })
}

test "doorways can be put in another order, and all but one removed" with scenarios, test_tabs {
  play(() => {
    ann = joined("ann")
    measure(ann, narrow_cellar())
    tab = ann.open_tab("/cellar")
    tab.focus(css(".places li:first-child > button"))
    for key in ["space", "arrowdown", "space"] { tab.press(key) }
    tab.click("Save measurements")
    expect described(ann.send(Server.cellars.mine())) == ["Cellar door 1400 2100", "Gate 3000 2800"]

    tab.click("My cellar")
    tab.click("Remove doorway 1")
    expect tab.is_disabled("Remove doorway 1")
    tab.click("Save measurements")
    expect described(ann.send(Server.cellars.mine())) == ["Gate 3000 2800"]
  })
}

test "a way in that's half entered is still there after a reload or a look at the board"
    with scenarios, test_tabs {
  play(() => {
    ann = joined("ann")
    is_first_time = each(true, false)
    if not is_first_time {
      measure(ann, cellar_of([door("Old gate", 2_000, 2_000)], 2_500))
    }

    tab = ann.open_tab("/cellar")
    type_doorway(tab, 1, "Gate", 3_000, 2_800)
    tab.click("Add a doorway")
    type_doorway(tab, 2, "Cellar door", 1_400, 2_100)

    match each("reload", "back", "link") {
      "reload" => tab.reload()
      "back" => {
        tab.click("Tanks")
        tab.back()
      }
      else => {
        tab.click("Tanks")
        tab.click("My cellar")
      }
    }

    tab.type("Ceiling height", "2900")
    tab.click("Save measurements")
    expect described(ann.send(Server.cellars.mine())) == ["Gate 3000 2800", "Cellar door 1400 2100"]
  })
}

test "a length in centimeters is explained, and isn't saved" with scenarios, test_tabs {
  play(() => {
    ann = joined("ann")
    tab = ann.open_tab("/cellar")
    type_doorway(tab, 1, "Gate", 140, 2_100)
    tab.type("Ceiling height", "2900")
    tab.click("Save measurements")
    expect tab.is_visible("Enter a length in millimeters, from 300 to 30,000.")
    expect ann.send(Server.cellars.mine()) is none
  })
}

test "a cellar can't be overwritten unseen, or erased, and staff have none" with scenarios {
  play(() => {
    (ann, barn) = (joined("ann"), cellar_of([door("Barn door", 4_000, 4_000)], 6_000))
    measure(ann, narrow_cellar())
    expect ann.send(Server.cellars.save(Edit.of(none, some(barn)))) fails _
    expect ann.send(Server.cellars.save(Edit.of(some(narrow_cellar()), none))) fails _
    expect ann.send(Server.cellars.mine()) == narrow_cellar()
    expect measure(signed_in("admin"), barn) fails e and e.kind is :forbidden
  })
}

// With one id for both, a second doorway that shrank to the size of the first wouldn't be listed as
// having changed.
test "a cellar in which two places have the same id is refused" with scenarios {
  play(() => {
    ann = joined("ann")
    var cellar = cellar_of(
      [
        door("Gate", 900, 900), door("Arch", 950, 950), door("Hall", 990, 990),
        corner("Bend", 990, 990),
      ],
      990,
    )
    measure(ann, cellar)
    saved = copy cellar
    (first, second) = each((0, 1), (1, 2), (0, 2), (1, 3))
    cellar.way_in[second].id = cellar.way_in[first].id
    expect measure(ann, cellar) fails e
      and e.message == "Each doorway and corner needs an id of its own."
    expect ann.send(Server.cellars.mine()) == saved
  })
}

// ## Corners

fn type_corner(tab: BrowserTab, number: Int, name: Str, before: Int, after: Int) {
  tab.type("Corner {number}", name)
  tab.type("Width before corner {number}", "{before}")
  tab.type("Width after corner {number}", "{after}")
}

test "the count of tanks follows a corner as it's typed, and it comes back if it wasn't saved"
    with scenarios, test_tabs {
  play(() => {
    _ = list_tank(signed_in("admin"), slim_tank())
    ann = joined("ann")
    measure(ann, cellar_of([door("Door", 1_400, 2_000)], 3_500))
    tab = ann.open_tab("/cellar")
    tab.click("Add a corner")
    expect tab.value("Width before corner 1") == "" and tab.count(css(".big-number")) == 0
    type_corner(tab, 1, "Press room", 1_500, 1_500)
    expect tab.texts(css(".big-number")) == ["0 of 1 tank"]
    tab.type("Width after corner 1", "2101")
    expect tab.texts(css(".big-number")) == ["1 of 1 tank"]
    tab.type("Headroom at corner 1", "1200")
    expect tab.texts(css(".big-number")) == ["0 of 1 tank"]

    tab.reload()
    tab.click("Save measurements")
    expect described(ann.send(Server.cellars.mine()))
      == ["Door 1400 2000", "Press room 1500 to 2101 under 1200"]

    tab.click("My cellar")
    tab.type("Headroom at corner 1", "")
    tab.reload()
    tab.click("Save measurements")
    expect described(ann.send(Server.cellars.mine()))[1] == "Press room 1500 to 2101 under 0"
  })
}

test "a corner can be moved or removed, but doesn't stand in for the last doorway"
    with scenarios, test_tabs {
  play(() => {
    ann = joined("ann")
    way_in = [
      corner("Yard", 2_000, 2_100), door("Door", 1_400, 2_000), corner("Hall", 1_800, 1_900),
    ]
    measure(ann, cellar_of(way_in, 3_500))
    tab = ann.open_tab("/cellar")
    expect tab.is_disabled("Remove doorway 1") and tab.value("Corner 2") == "Hall"
    tab.focus(css(".places li:first-child > button"))
    for key in ["space", "arrowdown", "space"] { tab.press(key) }
    tab.click("Remove corner 2")
    tab.reload()
    tab.click("Save measurements")
    expect described(ann.send(Server.cellars.mine()))
      == ["Door 1400 2000", "Yard 2000 to 2100 under 0"]
  })
}

test "the form saves twelve doorways and eight corners, and adds no more"
    with scenarios, test_tabs {
  play(() => {
    ann = joined("ann")
    way_in = List.filled(11, door("Door", 900, 900)) + List.filled(7, corner("Bend", 900, 900))
    measure(ann, cellar_of(way_in, 3_500))
    tab = ann.open_tab("/cellar")
    tab.click("Add a corner")
    expect tab.is_disabled("Add a corner")
    tab.click("Add a doorway")
    expect tab.is_disabled("Add a doorway")
    type_corner(tab, 8, "Last bend", 300, 30_000)
    type_doorway(tab, 12, "Last door", 950, 950)
    tab.click("Save measurements")
    expect described(ann.send(Server.cellars.mine()))[18..]
      == ["Last bend 300 to 30000 under 0", "Last door 950 950"]
  })
}

test "a corner's length that's out of range is explained, and isn't saved"
    with scenarios, test_tabs {
  play(() => {
    ann = joined("ann")
    measure(ann, narrow_cellar())
    tab = ann.open_tab("/cellar")
    tab.click("Add a corner")
    type_corner(tab, 1, "Hall", 1_800, 1_800)
    tab.type(each("Width before corner 1", "Width after corner 1", "Headroom at corner 1"), "299")
    tab.click("Save measurements")
    expect tab.is_visible("Enter a length in millimeters, from 300 to 30,000.")
    expect ann.send(Server.cellars.mine()) == narrow_cellar()
  })
}

// The page's types can't hold these, so each is a change to the text of a request that's in order.
test "the server refuses each figure and count that's past its limit" with scenarios {
  play(() => {
    ann = joined("ann")
    way_in = [door("Door", 900, 900)] + List.filled(8, corner("Bend", 901, 902, headroom: 903))
    cellar = Cellar { ..cellar_of(way_in, 3_500), skates: 904, hoist: 905 }
    body = ann.new_call(Server.cellars.save(Edit.of(none, some(copy cellar)))).body
    first = `{"id":0,"name":"Door","opening":{"doorway":{"width":900,"height":900}}},`
    ninth = `{"id":9,"name":"Bend","opening":{"corner":{"width_before":900,"width_after":900}}},`
    (valid, invalid) = each(
      ("{first}", "{first}{ninth}"),
      ("{first}", ""),
      ("901", "299"),
      ("902", "299"),
      ("903", "299"),
      ("904", "-1"),
      ("904", "1001"),
      ("905", "3001"),
      ("Bend", " "),
    )
    expect ann.post("/_calls/cellars/save", body.replace(valid, invalid)).status() == 400
    expect ann.send(Server.cellars.mine()) is none
    expect ann.post("/_calls/cellars/save", body).status() == 200
    expect ann.send(Server.cellars.mine()) == cellar
  })
}
