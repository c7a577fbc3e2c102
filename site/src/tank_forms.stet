// The screens on which the builder's staff list a tank and change it.
import editing { Draft }
import router
import ../../share/listing { Listing }
import ../../src/offers
import ../../src/tanks
import ./changes { SendBackWarning }
import ./layout { Field, NumberField, StaffOnly }

view NewTankScreen() at "/new-tank" in StaffOnly {
  var draft = Draft<Listing>.blank()

  <title>"List a tank"</title>
  <h1>"List a tank"</h1>
  <form
    class="card form-page"
    edits={edit @draft}
    key={1}
    on.submit={
      id = await Server.tanks.add(form)
      form.reset()
      router.push("/tanks/{id}")
    }
  >
    <ListingFields listing={edit @draft}/>
    <footer>
      <button type="button" on.click={router.push("/")}>"Cancel"</button>
      <button class="primary">"Put it on the board"</button>
    </footer>
  </form>
}

view EditTankScreen(id: Text) at "/tanks/{id}/edit" in StaffOnly {
  live tank = await Server.tanks.one(id)
  live all_offers = await Server.offers.list()
  live bids = @all_offers.filter(offer => offer.tank_id == id)
  var draft = Draft.of(@tank.listing)
  live is_resized = @draft.size.value() is some(size) and size != @tank.listing.size
  live is_reworded = @draft.name.text() != @tank.listing.name
    or @draft.description.text() != @tank.listing.description

  <title>"Edit {@tank.listing.name}"</title>
  <h1>"Edit {@tank.listing.name}"</h1>
  <form
    class="card form-page"
    edits={edit @draft}
    key={id}
    on.submit={
      await Server.tanks.update(id, form)
      router.push("/tanks/{id}")
    }
  >
    <ListingFields listing={edit @draft}/>
    if @is_resized or @is_reworded {
      <SendBackWarning affected={@bids}/>
    } else if @draft.price.value() is some(asking) {
      <SendBackWarning
        affected={@bids.filter(it => it.standing is not :sent_back and asking < it.asking_floor)}
      />
    }
    <footer>
      <button type="button" on.click={router.push("/tanks/{id}")}>"Cancel"</button>
      <button class="primary">"Save"</button>
    </footer>
  </form>
}

view ListingFields(edit listing: Draft<Listing>) {
  <Field label="Name" value={edit @listing.name} placeholder="Jacketed fermenter" required/>
  <div class="field-row">
    <NumberField label="Capacity" unit="L" value={edit @listing.size.capacity}/>
    <NumberField label="Overall height" unit="mm" value={edit @listing.size.height}/>
    <NumberField label="Diameter" unit="mm" value={edit @listing.size.diameter}/>
  </div>
  <small class="muted">
    "Measure over everything that stays on for the move: legs, lid, valves and jacket."
  </small>
  <div class="field-row">
    <NumberField label="Asking price" unit="€" value={edit @listing.price}/>
  </div>
  <label>
    "Condition and fittings"
    <textarea rows="3" value={edit @listing.description}></textarea>
  </label>
}
