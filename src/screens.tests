// Opens the screens that several features' tests use, and reads what they show.
import test_tabs { BrowserTab, css }
import ../share/cellar { Cellar }
import ../share/listing { Listing }
import ./account { joined, signed_in }
import ./fixtures { list_tank, measure }
import ./markets { Market }

// ## Opening

pub fn winery_tab(market: Market) -> BrowserTab {
  market.winery.open_tab("/tanks/{market.tank_id}")
}

pub fn builder_tab(market: Market) -> BrowserTab {
  market.builder.open_tab("/offers/{market.tank_id}/{market.winery_id}")
}

pub fn editor_tab(market: Market) -> BrowserTab {
  market.builder.open_tab("/tanks/{market.tank_id}/edit")
}

pub fn report_on(listing: Listing, cellar: Cellar) -> BrowserTab {
  (ann, id) = (joined("ann"), list_tank(signed_in("admin"), listing))
  measure(ann, cellar)
  ann.open_tab("/tanks/{id}")
}

// ## An offer

pub fn buttons(tab: BrowserTab) -> List<Text> { tab.texts(css(".offer button")) }
pub fn changes(tab: BrowserTab) -> List<Text> { tab.texts(css(".changes li")) }

// The newest line comes first, with its note.
pub fn history(tab: BrowserTab) -> List<Text> { tab.texts(css(".history :is(p, blockquote)")) }

// The heading and the text of the question that's open.
pub fn question(tab: BrowserTab) -> List<Text> { tab.texts(css("dialog :is(h2, p)")) }

// ## Whether a tank goes in

pub fn verdict_in(tab: BrowserTab) -> List<Text> { tab.texts(css(".verdict > *")) }
pub fn findings(tab: BrowserTab) -> List<Text> { tab.texts(css(".finding")) }

// Reads an attribute of a shape in the first, second or third picture.
pub fn drawn(tab: BrowserTab, picture: Int, shape: Str, attribute: Str) -> Text? {
  tab.attribute(css(".checkpoints > li:nth-child({picture}) {shape}"), attribute)
}
