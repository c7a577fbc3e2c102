// How the answers of share/fit.stet are put to a winery.
import ../../share/cellar { Cellar, Opening }
import ../../share/fit { Gaps, Obstacle, Pose, Room, Verdict }
import ../../share/measures { TankSize }
import ../../share/names
import ./words { mm }

pub table pose_label(pose: Pose) -> Str {
  :upright => "Upright"
  :on_side => "On its side"
}

pub fn verdict_label(verdict: Verdict) -> Str {
  match verdict {
    :goes_in(:upright) => "Goes in upright"
    :goes_in(:on_side) => "Goes in on its side"
    :blocked(_, _) => "Won't go in"
  }
}

pub fn to_spare(room: Room) -> Text {
  if room.spare == 0 { return "under 1 mm to spare" }
  if room.is_tight { "only {mm(room.spare)} to spare" } else { "{mm(room.spare)} to spare" }
}

pub fn what_it_needs(size: TankSize, pose: Pose) -> Text {
  shape = fit.outline(size, pose)
  figures = "it's {mm(shape.width)} wide and {mm(shape.height)} high"
  if pose is :upright { return "Upright, {figures}." }

  way = if size.height < size.diameter { "Rolled like a wheel" } else { "End first" }
  "{way}, {figures}. To be stood up, its diagonal of {mm(fit.diagonal(size))} has to clear the ceiling."
}

pub fn at_place(size: TankSize, pose: Pose, opening: Opening) -> Text {
  Gaps { across, overhead } = fit.gaps(size, pose, opening)
  match (across > 0, overhead > 0) {
    (true, true) => to_spare(fit.room_at(size, pose, opening))
    (false, true) => "{short_by(across)} too narrow"
    (true, false) => "{short_by(overhead)} too low"
    (false, false) => "{short_by(across)} too narrow and {short_by(overhead)} too low"
  }
}

pub fn at_ceiling(size: TankSize, pose: Pose, cellar: Cellar) -> Text {
  room = fit.ceiling_room(size, pose, cellar)
  if room.passes { return to_spare(room) }
  match pose {
    :upright => "{short_by(room.spare)} too low"
    :on_side => "{short_by(room.spare)} too low to stand it up"
  }
}

pub fn why_stopped(size: TankSize, pose: Pose, cellar: Cellar, obstacle: Obstacle) -> Text {
  match obstacle {
    :place(position) => {
      place = cellar.way_in[position]
      "{names.plain(place.name)} is {at_place(size, pose, place.opening)}."
    }
    :ceiling => "The ceiling is {at_ceiling(size, pose, cellar)}."
  }
}

fn short_by(room: Int) -> Text {
  if room == 0 { "just" } else { mm(-room) }
}
