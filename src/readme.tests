// The sale that README.md walks through, with the same figures.
import test_tabs { css, open_tab }
import server/scenarios { checkpoint, wait }
import ./account { mailed_code, sign_in_by_form }
import ./main { play }
import ./screens { findings, verdict_in }

test "a tank is listed, measured for and sold, all through the page" with scenarios, test_tabs {
  play(() => {
    builder = open_tab("/")
    sign_in_by_form(builder, "admin", "a-password")
    builder.click("List a tank")
    builder.type("Name", "Slim")
    builder.type("Capacity", "2000")
    builder.type("Overall height", "2400")
    builder.type("Diameter", "1200")
    builder.type("Asking price", "5000")
    builder.click("Put it on the board")

    (ann, since) = (open_tab("/", browser: "private"), checkpoint())
    ann.click("Create an account")
    ann.type("Email", "ann@example.com")
    ann.type("Winery name", "Ann")
    ann.type("Password", "another-long-one")
    ann.click("Join")
    ann.type("Code", mailed_code("ann", since))
    ann.click("Join")

    ann.click("Enter measurements")
    ann.type("Doorway 1", "Cellar door")
    ann.type("Width of doorway 1", "1400")
    ann.type("Height of doorway 1", "2100")
    ann.type("Ceiling height", "2900")
    ann.click("Save measurements")
    expect verdict_in(ann)
      == ["Goes in on its side", "It has 200 mm to spare at the tightest place."]
    ann.click("Slim")
    expect findings(ann) == ["200 mm to spare", "216 mm to spare"]
    expect ann.has_text(css(".needs"), "diagonal of 2,684 mm")
    ann.click("Upright")
    expect findings(ann)[0] == "300 mm too low"

    ann.type("Your price", "4000")
    ann.click("Send offer")
    builder.click(css("nav a[href='/offers']"))
    builder.click("Slim")
    builder.type("Your counter", "4500")
    builder.click("Send counter")
    wait(20s)
    for button in ["Accept €4,500", "Buy it"] { ann.click(button) }
    wait(20s)
    expect ann.texts(css(".offer :is(.badge, .big-number)")) == ["Bought", "€4,500"]
    expect builder.texts(css(".offer .badge")) == ["Sold"]
    ann.click("Tanks")
    expect ann.count(css(".tank-card")) == 0
  })
}
