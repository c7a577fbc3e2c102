// One tank.
import calls
import icons { Icon }
import widgets/dialog
import ../../share/listing { Listing }
import ../../src/account
import ../../src/cellars
import ../../src/tanks { Tank }
import ./fit_report { FitReport }
import ./layout { Shell }
import ./verdict { MeasurePrompt }
import ./words { availability_label, euros, liters, mm }

view TankScreen(id: Text) at "/tanks/{id}" in Shell {
  live is_staff = await Server.account.is_staff()
  live tank = await Server.tanks.one(id)
  live cellar = await Server.cellars.mine()

  <title>{@tank.listing.name}</title>
  <header>
    <hgroup>
      <h1>{@tank.listing.name}</h1>
      if not @tank.listing.description.is_blank() {
        <p class="description">{@tank.listing.description}</p>
      }
    </hgroup>
    if @tank.availability is not :for_sale {
      <span class="badge">{availability_label(@tank.availability)}</span>
    } else if @is_staff {
      <StaffButtons tank={@tank}/>
    }
  </header>
  <Figures listing={@tank.listing}/>
  if @cellar is some(measured) {
    <div class="stack"><FitReport size={@tank.listing.size} cellar={measured}/></div>
  } else if not @is_staff {
    <MeasurePrompt/>
  }
}

view Figures(listing: Listing) {
  <dl class="stats">
    <div><dt>"Capacity"</dt><dd>{liters(listing.size.capacity)}</dd></div>
    <div><dt>"Overall height"</dt><dd>{mm(listing.size.height)}</dd></div>
    <div><dt>"Diameter"</dt><dd>{mm(listing.size.diameter)}</dd></div>
    <div><dt>"Asking price"</dt><dd>{euros(listing.price)}</dd></div>
  </dl>
}

view StaffButtons(tank: Tank) {
  live decision = calls.deciding_on(tank)

  fn take_off() {
    is_sure = await dialog.confirm(
      "Take {tank.listing.name} off the board?",
      detail: "Its open offers end, and this can't be undone.",
      accept: "Take it off",
      is_destructive: true,
    )
    if is_sure { await Server.tanks.take_off(@decision.seen) }
  }

  <div class="row">
    <button class="ghost" on.click={await take_off()}>"Take off the board"</button>
    <a class="button" href="/tanks/{tank.id}/edit"><Icon name={icons.pencil}/>"Edit"</a>
  </div>
}
