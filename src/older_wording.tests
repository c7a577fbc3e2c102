// before_wording/ is a store that commit 894e7aa saved in a scene, when a new name or description
// sent nothing back. Ann offered €4,000 on a tank, approved a cut in its price and then a new
// capacity. After that it was renamed "Renamed", and described as "Dented".
//
// She also offered on five more, and an email about each is waiting, since the relay put it off.
// The first three were taken off, and the last two countered. Then:
//
//   Gone      Nothing more happened.
//   Back      It was put back, and she was told.
//   Bought    It was put back, she bought it, and she was told.
//   Declined  Her offer was declined, and she was told.
//   Twice     Its capacity was changed, and that email is waiting too.
import calls { Edit }
import test_tabs { css }
import server/scenarios { checkpoint, wait }
import ../share/listing { Listing }
import ./account { signed_in }
import ./inbox { news_to }
import ./older_stores { play_on, saved_market }
import ./screens { winery_tab }
import ./tanks

with scenarios

test "an older offer counts as made on the wording that its tank had at the upgrade"
    with test_tabs {
  play_on(:before_wording, () => {
    market = saved_market("Renamed")
    expect market.standing() is :with_builder
    expect winery_tab(market).texts(css(".history p")) == [
      "You approved the new measurements",
      "You approved the offer as it stood",
      "You offered €4,000",
    ]

    if each(false, true) {
      market.relist(Listing { ..market.tank().listing, name: "Slim" })
      scenarios.kill()
      scenarios.start([])
      expect market.standing() is :sent_back
      market.approve()
    }

    market.accept(market.builder)
    expect market.standing() is :accepted
  })
}

test "an email that was waiting at the upgrade is sent, unless newer news went ahead of it" {
  play_on(:before_wording, () => {
    since = checkpoint()
    wait(1h)
    expect news_to("ann", since, about: "Gone") == [:gone]
    for tank in ["Back", "Bought", "Declined"] {
      expect news_to("ann", since, about: tank).is_empty()
    }

    expect news_to("ann", since, about: "Twice").last() == :resized
  })
}

test "an email that was waiting at the upgrade doesn't follow news from after it" {
  play_on(:before_wording, () => {
    since = checkpoint()
    builder = signed_in("admin")
    tank = builder.send(Server.tanks.list()).first_where(it => it.listing.name == "Twice")
      else panic("it wasn't saved")
    change = Edit.of(tank.listing, Listing { ..tank.listing, description: "Dented" })
    _ = builder.with_header("idempotency-key", "rewording")
      .send(Server.tanks.update(tank.id, change))
    wait(1h)
    expect news_to("ann", since, about: "Twice") == [:reworded]
  })
}
