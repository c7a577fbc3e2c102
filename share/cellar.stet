// A winery's cellar, and the way into it.
import ./measures { Millimeters }

pub const max_doorways = 12

pub type DoorwayName = Text
  where not it.is_blank() and it.char_count() <= 40, "Name the doorway, in up to 40 characters."

// The id tells one doorway from another, in the form and in the list of what has changed.
pub data Doorway { key id: Int, name: DoorwayName, width: Millimeters, height: Millimeters }

pub type Doorways = List<Doorway> where 1 <= it.size <= max_doorways, "Enter from 1 to 12 doorways."

// The doorways are in the order that a tank would meet them.
pub data Cellar { doorways: Doorways, ceiling: Millimeters }

pub fn Cellar.has_distinct_ids(self) -> Bool {
  claim result == every i in 0..@doorways.size {
    every j in 0..i { @doorways[i].id != @doorways[j].id }
  }

  for i, doorway in @doorways {
    for j in 0..i {
      if @doorways[j].id == doorway.id { return false }
    }
  }

  true
}

// Renaming a doorway doesn't change a measurement, but adding, removing or moving one does.
pub fn Cellar.measures_same_as(self, other: Cellar) -> Bool {
  claim result
    == (@ceiling == other.ceiling
      and @doorways.size == other.doorways.size
      and every i in 0..@doorways.size {
        @doorways[i].width == other.doorways[i].width
          and @doorways[i].height == other.doorways[i].height
      })

  if @ceiling != other.ceiling or @doorways.size != other.doorways.size { return false }
  for i, doorway in @doorways {
    if doorway.width != other.doorways[i].width or doorway.height != other.doorways[i].height {
      return false
    }
  }

  true
}
