// A winery's cellar, and the way into it.
import server/store
import ./measures { Millimeters }

pub const max_doorways = 12
pub const max_corners = 8

pub type PlaceName = Text
  where not it.is_blank() and it.char_count() <= 40, "Enter a name of up to 40 characters."

pub data Doorway { width: Millimeters, height: Millimeters }

// A right-angle turn, with the passage's width on each side of it. There's no headroom outdoors.
pub data Corner {
  width_before: Millimeters,
  width_after: Millimeters,
  headroom: Millimeters? = none,
}

// The figures that a tank meets at one place.
pub type Opening = doorway(Doorway) | corner(Corner)

// The id tells one place from another, in the form and in the list of what has changed.
pub data Place { key id: Int, name: PlaceName, opening: Opening }

// The places are in the order that a tank would meet them.
pub type WayIn = List<Place>
  where 1 <= it.count(place => place.opening is :doorway(_)) <= max_doorways
      and it.count(place => place.opening is :corner(_)) <= max_corners,
    "Enter from 1 to 12 doorways, and up to 8 corners."

pub type Skates = Int where 0 <= it <= 1_000, "Enter a height in millimeters, from 0 to 1,000."
pub type HoistRoom = Int where 0 <= it <= 3_000, "Enter the room in millimeters, from 0 to 3,000."

// `skates` and `hoist` are none if they were left empty, which means 0.
pub data Cellar {
  way_in: WayIn,
  ceiling: Millimeters,
  skates: Skates? = none,
  hoist: HoistRoom? = none,
}

pub fn Cellar.skates_height(self) -> Skates { @skates else 0 }
pub fn Cellar.hoist_room(self) -> HoistRoom { @hoist else 0 }

pub fn Cellar.has_distinct_ids(self) -> Bool {
  claim result == every i in 0..@way_in.size {
    every j in 0..i { @way_in[i].id != @way_in[j].id }
  }

  for i, place in @way_in {
    for j in 0..i {
      if @way_in[j].id == place.id { return false }
    }
  }

  true
}

// Renaming a place doesn't change a measurement, but adding, removing or moving one does.
pub fn Cellar.measures_same_as(self, other: Cellar) -> Bool {
  claim result
    == (@ceiling == other.ceiling
      and (@skates else 0) == (other.skates else 0)
      and (@hoist else 0) == (other.hoist else 0)
      and @way_in.size == other.way_in.size
      and every i in 0..@way_in.size { @way_in[i].opening == other.way_in[i].opening })

  if @ceiling != other.ceiling or @way_in.size != other.way_in.size { return false }
  if @skates_height() != other.skates_height() or @hoist_room() != other.hoist_room() {
    return false
  }

  for i, place in @way_in {
    if place.opening != other.way_in[i].opening { return false }
  }

  true
}

// ## Cellars that older builds saved

data DoorwayV1 { key id: Int, name: PlaceName, width: Millimeters, height: Millimeters }
type DoorwaysV1 = List<DoorwayV1> where 1 <= it.size <= 12
data CellarV1 { doorways: DoorwaysV1, ceiling: Millimeters }
pub CellarV1 is store.Row

pub Cellar is store.Row {
  version = 2

  fn upgrade(take old: CellarV1) -> Cellar {
    Cellar { way_in: old.doorways.map(place_of), ceiling: old.ceiling }
  }
}

fn place_of(saved: DoorwayV1) -> Place {
  DoorwayV1 { id, name, width, height } = saved
  Place { id, name, opening: :doorway(Doorway { width, height }) }
}
