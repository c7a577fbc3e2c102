// How the answers of share/fit.stet are put to a winery.
import ../../share/cellar { Cellar, Opening, Skates }
import ../../share/fit { Gaps, Obstacle, Pose, Room, Verdict }
import ../../share/measures { TankSize }
import ../../share/names
import ./words { mm }

pub table pose_label(pose: Pose) -> Str {
  :upright => "Upright"
  :on_side => "On its side"
}

pub fn verdict_label(verdict: Verdict) -> Str {
  match verdict {
    :goes_in(:upright) => "Goes in upright"
    :goes_in(:on_side) => "Goes in on its side"
    :blocked(_, _) => "Won't go in"
  }
}

pub fn to_spare(room: Room) -> Text {
  if room.spare == 0 { return "under 1 mm to spare" }
  if room.is_tight { "only {mm(room.spare)} to spare" } else { "{mm(room.spare)} to spare" }
}

pub fn on_skates(skates: Skates) -> Text? {
  if skates > 0 { "on {mm(skates)} skates" } else { none }
}

// Whichever of the skates and the hoist counts in the room that's shown.
pub fn added_under_ceiling(size: TankSize, pose: Pose, cellar: Cellar) -> Text? {
  if not fit.is_highest_as_it_rises(size, pose, cellar) { return on_skates(cellar.skates_height()) }
  if cellar.hoist_room() > 0 { "with {mm(cellar.hoist_room())} for the hoist" } else { none }
}

pub fn what_it_needs(size: TankSize, pose: Pose, cellar: Cellar) -> Text {
  (skates, hoist) = (cellar.skates_height(), cellar.hoist_room())
  shape = fit.outline(size, pose, skates)
  var figures = "it's {mm(shape.width)} wide and {mm(shape.height)} high"
  if on_skates(skates) is some(added) { figures.add(" {added}") }
  if pose is :upright { return "Upright, {figures}." }

  way = if size.height < size.diameter { "Rolled like a wheel" } else { "End first" }
  off_skates = if skates > 0 { " off its skates" } else { "" }
  for_hoist = if hoist > 0 { " plus {mm(hoist)} for the hoist" } else { "" }
  rising = "its diagonal of {mm(fit.diagonal(size))}{for_hoist} has to clear the ceiling"
  "{way}, {figures}. To be stood up{off_skates}, {rising}."
}

pub fn at_place(size: TankSize, pose: Pose, skates: Skates, opening: Opening) -> Text {
  Gaps { across, overhead } = fit.gaps(size, pose, skates, opening)
  match (across > 0, overhead > 0) {
    (true, true) => to_spare(fit.room_at(size, pose, skates, opening))
    (false, true) => "{short_by(across)} too narrow"
    (true, false) => "{short_by(overhead)} too low"
    (false, false) => "{short_by(across)} too narrow and {short_by(overhead)} too low"
  }
}

pub fn at_ceiling(size: TankSize, pose: Pose, cellar: Cellar) -> Text {
  room = fit.ceiling_room(size, pose, cellar)
  if room.passes { return to_spare(room) }
  too_low = "{short_by(room.spare)} too low"
  if fit.is_highest_as_it_rises(size, pose, cellar) { "{too_low} to stand it up" } else { too_low }
}

pub fn why_stopped(size: TankSize, pose: Pose, cellar: Cellar, obstacle: Obstacle) -> Text {
  match obstacle {
    :place(position) => {
      place = cellar.way_in[position]
      "{names.plain(place.name)} is {at_place(size, pose, cellar.skates_height(), place.opening)}."
    }
    :ceiling => "The ceiling is {at_ceiling(size, pose, cellar)}."
  }
}

fn short_by(room: Int) -> Text {
  if room == 0 { "just" } else { mm(-room) }
}
