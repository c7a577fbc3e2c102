// The first screen, which is the stock for the builder's staff, and the board for a winery.
import ../../src/account
import ../../src/tanks
import ./layout { Shell }
import ./stock { Stock }

view BoardScreen() at "/" in Shell {
  live is_staff = await Server.account.is_staff()
  live board = await Server.tanks.list()

  if @is_staff {
    <Stock stock={@board}/>
  } else {
    <h1>"Tanks"</h1>
    <ul class="list">
      for tank in @board { <li>{tank.listing.name}</li> }
    </ul>
  }
}
