// Where a winery enters its way in, its cellar's ceiling, and its skates and hoist.
import drafts
import editing { Draft }
import icons { Icon }
import router
import extra/sortable { Sortable }
import widgets/toasts
import ../../share/cellar { Cellar, Corner, Doorway, Place, WayIn, max_corners, max_doorways }
import ../../share/fit
import ../../src/cellars
import ../../src/offers
import ../../src/tanks { Tank }
import ./changes { SendBackWarning }
import ./layout { Field, NumberField, Shell }

view CellarScreen() at "/cellar" in Shell {
  live saved = await Server.cellars.mine()
  live board = await Server.tanks.list()
  live own_offers = await Server.offers.list()
  var draft = Draft.of(@saved).preset((edit new) => {
    if @saved is none { new.way_in.push(blank_doorway(0)) }
  })

  <title>"My cellar"</title>
  <hgroup>
    <h1>"My cellar"</h1>
    <p>"Walk the way that a tank would come, from the truck to where it will stand."</p>
  </hgroup>
  <form
    class="with-aside"
    edits={edit @draft}
    key={1}
    on.submit={
      await Server.cellars.save(form)
      toasts.show("Your measurements are saved.", kind: :success)
      router.push("/")
    }
  >
    <div class="stack">
      <drafts.Autosave name="cellar"/>
      <PlaceList places={edit @draft.way_in}/>
      <div class="card stack">
        <hgroup>
          <h2>"The cellar"</h2>
          <p>
            "Measure to the lowest beam, pipe or lamp over the spot where a tank would be stood up."
          </p>
        </hgroup>
        <div class="field-row">
          <NumberField label="Ceiling height" unit="mm" value={edit @draft.ceiling}/>
        </div>
      </div>
      <div class="card stack">
        <hgroup>
          <h2>"Skates and hoist"</h2>
          <p>
            "Give the height that your skates add, and the room that your hoist needs above a tank to stand it up. Leave either empty if you don't use it."
          </p>
        </hgroup>
        <div class="field-row">
          <NumberField label="Height of skates" unit="mm" is_optional value={edit @draft.skates}/>
          <NumberField label="Room for the hoist" unit="mm" is_optional value={edit @draft.hoist}/>
        </div>
      </div>
    </div>
    <aside class="card stack">
      typed = @draft.value() else none
      <Preview cellar={typed} board={@board}/>
      if (typed, @saved) is (some(now), some(was)) and not now.measures_same_as(was) {
        <SendBackWarning affected={@own_offers}/>
      }
      <button class="primary">"Save measurements"</button>
    </aside>
  </form>
}

// Only a whole value chooses a draft's case, so these two set one and then clear its fields.
fn blank_doorway(id: Int) -> Draft<Place> {
  var place = Draft<Place>.blank()
  place.id.set(id)
  place.opening.set(:doorway(Doorway { width: 300, height: 300 }))
  place.opening.doorway = Draft<Doorway>.blank()
  place
}

fn blank_corner(id: Int) -> Draft<Place> {
  var place = Draft<Place>.blank()
  place.id.set(id)
  place.opening.set(:corner(Corner { width_before: 300, width_after: 300 }))
  place.opening.corner = Draft<Corner>.blank()
  place
}

fn is_corner(place: Draft<Place>) -> Bool { place.opening.corner.is_on() }

view PlaceList(edit places: Draft<WayIn>) {
  live ids = @places.map(place => place.id.value() else 0)
  live corners = @places.count(place => is_corner(place))
  live doorways = @places.size - @corners

  // Doorways and corners are numbered apart.
  live numbers = List.filled_by(@places.size, i => {
    @places[..i].count(earlier => is_corner(earlier) == is_corner(@places[i])) + 1
  })

  fn name_of(id: Int) -> Text {
    position = @ids.find(id) else return ""
    "{if is_corner(@places[position]) { "corner" } else { "doorway" }} {@numbers[position]}"
  }

  <div class="card stack">
    <hgroup>
      <h2>"Doorways and corners on the way in"</h2>
      <p>
        "Measure a doorway's clear opening, inside the frame and with the door open. At a right-angle corner, measure the passage on each side of the turn, and leave the headroom empty outdoors."
      </p>
    </hgroup>
    <Sortable
      class="places"
      items={@ids}
      id={id => id}
      name={id => name_of(id)}
      label="The way in"
      by_handle_only
      on.move={@places.insert(value.to.index, @places.remove(value.from.index))}
    >
      view row(id) {
        position = @ids.find(id) else return
        <div class="place-fields" class.corner={is_corner(@places[position])}>
          if is_corner(@places[position]) {
            <CornerFields place={edit @places[position]} number={@numbers[position]}/>
          } else {
            <DoorwayFields place={edit @places[position]} number={@numbers[position]}/>
          }
          <button
            type="button"
            class="ghost icon"
            aria-label="Remove {name_of(id)}"
            disabled={@doorways == 1 and not is_corner(@places[position])}
            on.click={_ = @places.remove(position)}
          >
            <Icon name={icons.trash_2}/>
          </button>
        </div>
      }
    </Sortable>
    <div class="row">
      <button
        type="button"
        disabled={@doorways >= max_doorways}
        on.click={@places.push(blank_doorway(Random.below(1 << 50)))}
      >
        <Icon name={icons.plus}/>
        "Add a doorway"
      </button>
      <button
        type="button"
        disabled={@corners >= max_corners}
        on.click={@places.push(blank_corner(Random.below(1 << 50)))}
      >
        <Icon name={icons.corner_up_right}/>
        "Add a corner"
      </button>
    </div>
  </div>
}

view DoorwayFields(edit place: Draft<Place>, number: Int) {
  <Field label="Doorway {number}" value={edit @place.name} placeholder="Cellar door" required/>
  <NumberField
    label="Width"
    aria-label="Width of doorway {number}"
    unit="mm"
    value={edit @place.opening.doorway.width}
  />
  <NumberField
    label="Height"
    aria-label="Height of doorway {number}"
    unit="mm"
    value={edit @place.opening.doorway.height}
  />
}

view CornerFields(edit place: Draft<Place>, number: Int) {
  <Field label="Corner {number}" value={edit @place.name} placeholder="Press room" required/>
  <NumberField
    label="Width before"
    aria-label="Width before corner {number}"
    unit="mm"
    value={edit @place.opening.corner.width_before}
  />
  <NumberField
    label="Width after"
    aria-label="Width after corner {number}"
    unit="mm"
    value={edit @place.opening.corner.width_after}
  />
  <NumberField
    label="Headroom"
    aria-label="Headroom at corner {number}"
    unit="mm"
    is_optional
    value={edit @place.opening.corner.headroom}
  />
}

// Follows what's typed, so a winery can try out what a wider door would let in before it saves.
view Preview(cellar: Cellar?, board: List<Tank>) {
  <h2>"With these measurements"</h2>
  if cellar is some(typed) {
    passing = board.count(tank => fit.goes_in(tank.listing.size, typed))
    <p role="status">
      <strong class="big-number">"{passing} of {board.size.with_noun("tank", "tanks")}"</strong>
      " would go in."
    </p>
  } else {
    <p role="status" class="muted">"Fill in every field to see how many tanks would go in."</p>
  }
}
