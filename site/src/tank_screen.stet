// One tank, and one offer on it.
import calls
import icons { Icon }
import widgets/dialog
import ../../share/listing { Listing }
import ../../share/names
import ../../src/offers { Negotiation, Summary }
import ../../src/people
import ../../src/tanks { Tank }
import ./fit_report { FitReport }
import ./layout { Shell }
import ./offer_panel { OfferPanel }
import ./offers_screen { OfferTable }
import ./verdict { MeasurePrompt }
import ./words { availability_label, euros, liters, mm }

view TankScreen(id: Text) at "/tanks/{id}" in Shell {
  live tank = await Server.tanks.one(id)
  live own = await Server.offers.mine(id)
  live all_offers = await Server.offers.list()

  <Heading tank={@tank}>
    if @own is none { <StaffButtons tank={@tank}/> }
  </Heading>
  if @own is some(deal) {
    <DealView deal={deal}/>
  } else {
    <OffersOnTank listed={@all_offers.filter(offer => offer.tank_id == id)}/>
  }
}

// The staff's view of one winery's offer.
view OfferScreen(tank_id: Text, winery_id: Text) at "/offers/{tank_id}/{winery_id}" in Shell {
  live deal = await Server.offers.one(tank_id, winery_id)
  live email = await Server.people.email_of(winery_id)

  <Heading tank={@deal.terms.tank} winery={@deal.winery}>
    <div class="row">
      <a href="mailto:{@email}">{@email}</a>
      <a class="button" href="/tanks/{tank_id}">"All offers on this tank"</a>
    </div>
  </Heading>
  <DealView deal={@deal}/>
}

view Heading(tank: Tank, winery: Text? = none, children: view()) {
  listing = tank.listing

  <title>{listing.name}</title>
  <header>
    <hgroup>
      if winery is some(name) { <p>"Offer from " <strong>{name}</strong></p> }
      <h1>{listing.name}</h1>
      if not listing.description.is_blank() { <p class="description">{listing.description}</p> }
    </hgroup>
    if tank.availability is not :for_sale {
      <span class="badge">{availability_label(tank.availability)}</span>
    }
    children()
  </header>
  <Figures listing={listing}/>
}

view DealView(deal: Negotiation) {
  if deal.measurements is some(measured) {
    <div class="with-aside">
      <div class="stack report">
        if not deal.are_current {
          <p class="muted">
            "This check uses the measurements that were last approved for this offer."
          </p>
        }
        <FitReport size={measured.size} cellar={measured.cellar}/>
      </div>
      <OfferPanel deal={deal}/>
    </div>
  } else {
    <MeasurePrompt/>
  }
}

view OffersOnTank(listed: List<Summary>) {
  <section>
    <h2>"Offers on this tank"</h2>
    if listed.is_empty() {
      <p class="empty">"There are none."</p>
    } else {
      <OfferTable listed={listed} for_staff={true} shows_tank={false}/>
    }
  </section>
}

view Figures(listing: Listing) {
  <dl class="stats">
    <div><dt>"Capacity"</dt><dd>{liters(listing.size.capacity)}</dd></div>
    <div><dt>"Overall height"</dt><dd>{mm(listing.size.height)}</dd></div>
    <div><dt>"Diameter"</dt><dd>{mm(listing.size.diameter)}</dd></div>
    <div><dt>"Asking price"</dt><dd>{euros(listing.price)}</dd></div>
  </dl>
}

view StaffButtons(tank: Tank) {
  live decision = calls.deciding_on(tank)

  fn take_off() {
    is_sure = await dialog.confirm(
      "Take {names.plain(tank.listing.name)} off the board?",
      detail: "Its open offers end, and stay ended if you put it back.",
      accept: "Take it off",
      is_destructive: true,
    )
    if is_sure { await Server.tanks.take_off(@decision.seen) }
  }

  fn put_back() {
    is_sure = await dialog.confirm(
      "Put {names.plain(tank.listing.name)} back on the board?",
      detail: "The offers that ended when it left stay ended. Their wineries are emailed, and can offer again.",
      accept: "Put it back",
    )
    if is_sure { await Server.tanks.put_back(@decision.seen) }
  }

  <div class="row">
    match tank.availability {
      :for_sale => {
        <button class="ghost" on.click={await take_off()}>"Take off the board"</button>
        <a class="button" href="/tanks/{tank.id}/edit"><Icon name={icons.pencil}/>"Edit"</a>
      }
      :taken_off => <button on.click={await put_back()}>"Put back on the board"</button>
      :sold => <p class="muted">"A sale can't be undone, so this tank can't be put back."</p>
    }
  </div>
}
