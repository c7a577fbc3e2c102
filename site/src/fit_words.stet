// How the answers of share/fit.stet are put to a winery.
import ../../share/cellar { Cellar, Opening, Skates }
import ../../share/fit { Gaps, Obstacle, Pose, Room, Verdict }
import ../../share/measures { TankSize }
import ../../share/names
import ./words { mm }

pub table pose_label(pose: Pose) -> Str {
  :upright => "Upright"
  :on_side => "On its side"
}

pub fn verdict_label(verdict: Verdict) -> Str {
  match verdict {
    :goes_in(:upright) => "Goes in upright"
    :goes_in(:on_side) => "Goes in on its side"
    :blocked(_, _) => "Won't go in"
  }
}

pub fn to_spare(room: Room) -> Text {
  if room.spare == 0 { return "under 1 mm to spare" }
  if room.is_tight { "only {mm(room.spare)} to spare" } else { "{mm(room.spare)} to spare" }
}

pub fn on_skates(skates: Skates) -> Text? {
  if skates > 0 { "on {mm(skates)} skates" } else { none }
}

// Whichever of the skates and the hoist counts in the room that's shown.
pub fn added_under_ceiling(size: TankSize, pose: Pose, cellar: Cellar) -> Text? {
  if not fit.is_highest_as_it_rises(size, pose, cellar) { return on_skates(cellar.skates_height()) }
  if cellar.hoist_room() > 0 { "with {mm(cellar.hoist_room())} for the hoist" } else { none }
}

pub fn what_it_needs(size: TankSize, pose: Pose, cellar: Cellar) -> Text {
  (skates, hoist) = (cellar.skates_height(), cellar.hoist_room())
  shape = fit.outline(size, pose, skates)
  var figures = "it's {mm(shape.width)} wide and {mm(shape.height)} high"
  if on_skates(skates) is some(added) { figures.add(" {added}") }
  if pose is :upright { return "Upright, {figures}." }

  way = if size.height < size.diameter { "Rolled like a wheel" } else { "End first" }
  off_skates = if skates > 0 { " off its skates" } else { "" }
  for_hoist = if hoist > 0 { " plus {mm(hoist)} for the hoist" } else { "" }
  rising = "its diagonal of {mm(fit.diagonal(size))}{for_hoist} has to clear the ceiling"
  "{way}, {figures}. To be stood up{off_skates}, {rising}."
}

// This is none if the opening is wide and high enough.
fn too_small(gaps: Gaps) -> Text? {
  var faults = List<Text>()
  if gaps.across <= 0 { faults.push("{short_by(gaps.across)} too narrow") }
  if gaps.overhead is some(gap) and gap <= 0 { faults.push("{short_by(gap)} too low") }
  if faults.is_empty() { none } else { faults.join(" and ") }
}

// Length means nothing in a passage that the tank can't enter.
fn too_long(gaps: Gaps) -> Text? {
  gap = try gaps.in_length
  if gap <= 0 and gaps.across > 0 { "{short_by(gap)} too long to turn" } else { none }
}

pub fn at_place(size: TankSize, pose: Pose, skates: Skates, opening: Opening) -> Text {
  gaps = fit.gaps(size, pose, skates, opening)
  match (too_small(gaps), too_long(gaps)) {
    (none, none) => to_spare(fit.room_at(size, pose, skates, opening))
    (some(small), none) => small
    (none, some(long)) => "the tank is {long}"
    (some(small), some(long)) => "{small}, and the tank is {long}"
  }
}

pub fn at_ceiling(size: TankSize, pose: Pose, cellar: Cellar) -> Text {
  room = fit.ceiling_room(size, pose, cellar)
  if room.passes { return to_spare(room) }
  too_low = "{short_by(room.spare)} too low"
  if fit.is_highest_as_it_rises(size, pose, cellar) { "{too_low} to stand it up" } else { too_low }
}

pub fn why_stopped(size: TankSize, pose: Pose, cellar: Cellar, obstacle: Obstacle) -> Text {
  match obstacle {
    :place(position) => {
      place = cellar.way_in[position]
      (name, skates) = (names.plain(place.name), cellar.skates_height())
      gaps = fit.gaps(size, pose, skates, place.opening)
      if too_small(gaps) is none and too_long(gaps) is some(long) {
        return "The tank is {long} at {name}."
      }

      "{name} is {at_place(size, pose, skates, place.opening)}."
    }
    :ceiling => "The ceiling is {at_ceiling(size, pose, cellar)}."
  }
}

fn short_by(room: Int) -> Text {
  if room == 0 { "just" } else { mm(-room) }
}
