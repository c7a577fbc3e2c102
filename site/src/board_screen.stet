// The first screen, which is the stock for the builder's staff, and the board for a winery.
import ../../src/account
import ../../src/cellars
import ../../src/offers
import ../../src/tanks
import ./layout { Shell }
import ./stock { Stock }
import ./winery_board { Order, WineryBoard }

view BoardScreen(edit order: Order = :newest) at "/" in Shell {
  live is_staff = await Server.account.is_staff()
  live board = await Server.tanks.list()
  live cellar = await Server.cellars.mine()
  live all_offers = await Server.offers.list()

  if @is_staff {
    <Stock stock={@board} bids={@all_offers}/>
  } else {
    <WineryBoard board={@board} cellar={@cellar} bids={@all_offers} order={edit @order}/>
  }
}
