// The first screen.
import ../../src/tanks
import ./layout { Layout }

view BoardScreen() at "/" in Layout {
  live board = await Server.tanks.list()

  <h1>"Tanks"</h1>
  <ul class="list">
    for tank in @board { <li>{tank.listing.name}</li> }
  </ul>
  <button on.click={Server.sign_out("/")}>"Sign out"</button>
}
