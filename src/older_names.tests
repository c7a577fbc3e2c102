// before_tidying/ is a store that commit 78613c4 saved in a scene, when several saved types, fields
// and cases had other names, and a line of history had two flags. Each tank was listed at 2,000 L
// and €5,000.
//
//   Approved   Ann offered €4,000. She then approved a cut in the price, a new capacity, a new
//              description, and last a new capacity and description together.
//   Lapsed     She offered €3,000, and the builder countered €4,500. Its capacity was changed, and
//              then it was taken off and put back.
//   Countered  As Lapsed, but its capacity was only changed once it was back.
//   Waiting    She offered €4,000, and its capacity was changed. The builder's email about the one
//              and hers about the other are waiting, since the relay put them off.
import test_tabs
import server/scenarios { checkpoint, kill, start, wait }
import ./fixtures { measure, roomy_cellar }
import ./inbox { only_email_to }
import ./markets { outcomes }
import ./older_stores { play_on, saved_market }
import ./screens { history, winery_tab }

with scenarios

test "older offers stand as they did, and their histories carry on through a restart"
    with test_tabs {
  play_on(:before_tidying, () => {
    market = saved_market("Approved")
    expect outcomes(market.winery) == [
      "Approved: with_builder at 4000",
      "Countered: taken_off at 4500",
      "Lapsed: taken_off at 3000",
      "Waiting: sent_back at 4000",
    ]

    measure(market.winery, roomy_cellar(ceiling: 3_400))
    market.approve()
    kill()
    start([])
    expect history(winery_tab(market)) == [
      "You approved the new measurements",
      "You approved the new measurements, and the new name or description",
      "You approved the new name or description",
      "You approved the new measurements",
      "You approved the offer as it stood",
      "You offered €4,000",
    ]
  })
}

test "the emails that were waiting for a winery and for the staff both go, once" {
  play_on(:before_tidying, () => {
    since = checkpoint()
    wait(1h)
    expect only_email_to("ann", since)[..2]
      == ["A measurement has changed, so your offer needs your approval.", "Tank: Waiting"]
    expect only_email_to("admin", since)[..3]
      == ["An offer needs your answer.", "Tank: Waiting", "Winery: ann"]
  })
}
