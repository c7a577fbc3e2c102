// The first screen.
import ../../src/tanks
import ./layout { Shell }

view BoardScreen() at "/" in Shell {
  live board = await Server.tanks.list()

  <h1>"Tanks"</h1>
  <ul class="list">
    for tank in @board { <li>{tank.listing.name}</li> }
  </ul>
}
