// Whether a tank goes into a cellar. The page shows these answers, and the server holds offers to
// them.
import ./cellar { Cellar, Corner, Doorway, Opening, Skates }
import ./measures { Millimeters, TankSize }

pub type Pose = upright | on_side

// A place is given by its position on the way in.
pub type Obstacle = place(Int) | ceiling

pub type Verdict = goes_in(Pose) | blocked(upright: Obstacle, on_side: Obstacle)

// What a tank on its skates looks like from the opening that it's coming to.
pub data Outline { width: Int, height: Int }

// On its side, a tall tank goes end first, and a squat one goes through like a wheel.
pub fn outline(size: TankSize, pose: Pose, skates: Skates) -> Outline {
  match pose {
    :upright => Outline { width: size.diameter, height: size.height + skates }
    :on_side => Outline { width: min(size.diameter, size.height), height: size.diameter + skates }
  }
}

// This is rounded up to a millimeter.
pub fn diagonal(size: TankSize) -> Int {
  spec squared = size.height * size.height + size.diameter * size.diameter
  claim 0 < result and (result - 1) * (result - 1) < squared <= result * result

  (size.height * size.height + size.diameter * size.diameter - 1).isqrt() + 1
}

// The highest that a tank reaches in the cellar. One that's being stood up comes off its skates and
// turns on the edge of its base, so its top corner swings as high as its diagonal.
pub fn reach(size: TankSize, pose: Pose, cellar: Cellar) -> Int {
  on_skates = outline(size, pose, cellar.skates_height()).height
  if pose is :upright { on_skates } else { max(on_skates, diagonal(size) + cellar.hoist_room()) }
}

// Whether a tank needs more of the cellar's height as it's stood up than it did on its skates.
pub fn is_highest_as_it_rises(size: TankSize, pose: Pose, cellar: Cellar) -> Bool {
  reach(size, pose, cellar) > outline(size, pose, cellar.skates_height()).height
}

// With less room than this, a tank passes, but a door's hinge or an uneven floor could still stop
// it.
const tight_room = 50

// `spare` is rounded down to a millimeter, so a tank can pass when it's 0.
pub data Room { spare: Int, passes: Bool, is_tight: Bool }

fn Room.new(spare: Int, passes: Bool) -> Room {
  Room { spare, passes, is_tight: passes and spare < tight_room }
}

// What's left at one place in each direction. A tank needs more than 0 of each. `overhead` is
// none outdoors, and `in_length` unless a tank on its side has to turn.
pub data Gaps { across: Int, overhead: Int?, in_length: Int? = none }

// A tank has to be shorter than this to turn. It errs on the safe side, as README.md explains.
fn length_limit(corner: Corner, width: Int) -> Int {
  narrower = min(corner.width_before, corner.width_after)
  max(corner.width_before, corner.width_after) + narrower * 18 / 10 - 2 * width
}

pub fn gaps(size: TankSize, pose: Pose, skates: Skates, opening: Opening) -> Gaps {
  shape = outline(size, pose, skates)
  match opening {
    :doorway(doorway) => Gaps {
      across: doorway.width - shape.width,
      overhead: doorway.height - shape.height,
    }
    :corner(corner) => {
      across = min(corner.width_before, corner.width_after) - shape.width
      overhead = corner.headroom.map(it => it - shape.height)
      if pose is :upright { return Gaps { across, overhead } }
      length = max(size.height, size.diameter)
      Gaps { across, overhead, in_length: length_limit(corner, shape.width) - length }
    }
  }
}

// The least of the gaps.
pub fn room_at(size: TankSize, pose: Pose, skates: Skates, opening: Opening) -> Room {
  claim every margin: Int {
    (result.spare >= margin) == has_room_at(size, pose, skates, opening, margin)
  }

  claim result.passes == gets_through(size, pose, skates, opening)
  claim result.is_tight
    == (gets_through(size, pose, skates, opening)
      and not has_room_at(size, pose, skates, opening, 50))

  left = gaps(size, pose, skates, opening)
  var spare = left.across
  if left.overhead is some(gap) { spare = min(spare, gap) }
  if left.in_length is some(gap) { spare = min(spare, gap) }
  Room(spare, spare > 0)
}

pub fn ceiling_room(size: TankSize, pose: Pose, cellar: Cellar) -> Room {
  claim every margin: Int {
    (result.spare >= margin) == has_room_under(size, pose, cellar, margin)
  }

  claim result.passes == can_stand(size, pose, cellar)
  claim result.is_tight
    == (can_stand(size, pose, cellar) and not has_room_under(size, pose, cellar, 50))

  spare = cellar.ceiling - reach(size, pose, cellar)

  // A diagonal that was rounded up leaves a little more than `spare`.
  rounded = diagonal(size)
  is_rounded = is_highest_as_it_rises(size, pose, cellar)
    and rounded * rounded > size.height * size.height + size.diameter * size.diameter
  Room(spare, spare > 0 or (spare == 0 and is_rounded))
}

// The room that's left at the tightest place on the way.
pub fn least_room(size: TankSize, pose: Pose, cellar: Cellar) -> Room {
  // There's truly this much room everywhere, and not a millimeter more.
  claim every margin: Int {
    (result.spare >= margin) == has_room_all_the_way(size, pose, cellar, margin)
  }

  claim result.passes == can_travel(size, pose, cellar)
  claim result.is_tight
    == (can_travel(size, pose, cellar) and not has_room_all_the_way(size, pose, cellar, 50))

  // The board never says that a tank goes in with nothing to spare, or the other way around.
  claim if verdict(size, cellar) == :goes_in(pose) { result.passes and result.spare >= 0 }
  claim if verdict(size, cellar) is :blocked(_, _) { not result.passes and result.spare <= 0 }

  var least = ceiling_room(size, pose, cellar)
  for place in cellar.way_in {
    room = room_at(size, pose, cellar.skates_height(), place.opening)
    least = Room(min(least.spare, room.spare), least.passes and room.passes)
  }

  least
}

pub fn first_obstacle(size: TankSize, pose: Pose, cellar: Cellar) -> Obstacle? {
  claim (result is none) == can_travel(size, pose, cellar)
  claim if result is some(obstacle) { stops_first(obstacle, size, pose, cellar) }

  skates = cellar.skates_height()
  if cellar.way_in.find_where(it => not room_at(size, pose, skates, it.opening).passes)
      is some(position) {
    return :place(position)
  }

  if ceiling_room(size, pose, cellar).passes { none } else { :ceiling }
}

pub fn verdict(size: TankSize, cellar: Cellar) -> Verdict {
  claim match result {
    :goes_in(:upright) => can_travel(size, :upright, cellar)
    :goes_in(:on_side) =>
      can_travel(size, :on_side, cellar) and not can_travel(size, :upright, cellar)
    :blocked(upright, on_side) =>
      stops_first(upright, size, :upright, cellar) and stops_first(on_side, size, :on_side, cellar)
  }

  upright = first_obstacle(size, :upright, cellar) else return :goes_in(:upright)
  on_side = first_obstacle(size, :on_side, cellar) else return :goes_in(:on_side)
  :blocked(upright, on_side)
}

pub fn goes_in(size: TankSize, cellar: Cellar) -> Bool {
  claim result == (can_travel(size, :upright, cellar) or can_travel(size, :on_side, cellar))

  // However it travels, nobody is sold a tank that can't stand in their cellar, or that's too big
  // for one of their doorways or corners whichever way it's turned.
  claim if result { size.height < cellar.ceiling }
  claim if result {
    min(size.height, size.diameter) + (cellar.skates else 0) < cellar.ceiling
  }

  claim if result {
    every place in cellar.way_in {
      match place.opening {
        :doorway(doorway) => size.diameter < max(doorway.width, doorway.height)
          and min(size.diameter, size.height) < min(doorway.width, doorway.height)
          and min(size.diameter, size.height) + (cellar.skates else 0) < doorway.height
        :corner(corner) => min(size.diameter, size.height)
            < min(corner.width_before, corner.width_after)
          and if corner.headroom is some(headroom) {
            min(size.diameter, size.height) + (cellar.skates else 0) < headroom
          }
      }
    }
  }

  verdict(size, cellar) is :goes_in(_)
}

// ## Claims about the rules themselves

// The harm to rule out is a tank that's said to turn, and then jams. With its ends on the outer
// walls, it stays short of the inner corner at each angle, whose sine is `rise / slope`.
pub proof fn a_tank_that_passes_can_turn(
  size: TankSize,
  skates: Skates,
  corner: Corner,
  rise: Int,
  run: Int,
  slope: Int,
) {
  require rise >= 0 and run >= 0 and slope > 0 and rise * rise + run * run == slope * slope
  require room_at(size, :on_side, skates, :corner(corner)).passes

  (length, width) = (Int(max(size.height, size.diameter)), Int(min(size.height, size.diameter)))
  claim length * rise * run + width * slope * slope
    < (corner.width_before * rise + corner.width_after * run) * slope

  if corner.width_before >= corner.width_after {
    limit_is_safe(length, width, corner.width_before, corner.width_after, rise, run, slope)
  } else {
    limit_is_safe(length, width, corner.width_after, corner.width_before, run, rise, slope)
  }
}

proof fn limit_is_safe(
  length: Int,
  width: Int,
  wider: Int,
  narrower: Int,
  rise: Int,
  run: Int,
  slope: Int,
) {
  require rise >= 0 and run >= 0 and slope > 0 and rise * rise + run * run == slope * slope
  require 0 < width < narrower <= wider and 5 * length < 5 * wider + 9 * narrower - 10 * width
  claim length * rise * run + width * slope * slope < (wider * rise + narrower * run) * slope

  // Five times the difference splits into a part for the length, the width, the wider passage and
  // the narrower. None is below 0, and the first two are never both 0.
  prove (5 * wider + 9 * narrower - 10 * width - 5 * length) * rise * run >= rise * run
  prove (narrower - width) * (slope * slope - 2 * rise * run) >= slope * slope - 2 * rise * run >= 0
  prove run <= slope
  prove (wider - narrower) * rise * (slope - run) >= 0
  prove slope <= rise + run
  prove 2 * (rise + run) <= 3 * slope

  // This is the part for the narrower passage, and the reason that 1.8 is small enough.
  prove narrower * (5 * (rise + run) * slope - 5 * slope * slope - 4 * rise * run) >= 0
}

// The harm to rule out is that a winery measures more honestly, and is then sold a tank that was
// stopped before. `harder` may have places added anywhere, and higher skates or hoist.
pub proof fn more_in_the_way_lets_nothing_in(size: TankSize, cellar: Cellar, harder: Cellar) {
  require harder.ceiling == cellar.ceiling
  require every place in cellar.way_in { harder.way_in.has(place) }
  require (harder.skates else 0) >= (cellar.skates else 0)
  require (harder.hoist else 0) >= (cellar.hoist else 0)
  claim if goes_in(size, harder) { goes_in(size, cellar) }
}

// These are the rules and the figures from before there were corners, skates and hoists.
pub proof fn plain_cellars_are_as_before(size: TankSize, cellar: Cellar, doorway: Doorway) {
  require (cellar.skates else 0) == 0 and (cellar.hoist else 0) == 0

  (height, diameter, ceiling) = (Int(size.height), Int(size.diameter), Int(cellar.ceiling))

  claim gaps(size, :upright, 0, :doorway(doorway))
    == Gaps { across: doorway.width - diameter, overhead: doorway.height - height }
  claim gaps(size, :on_side, 0, :doorway(doorway))
    == Gaps { across: doorway.width - min(diameter, height), overhead: doorway.height - diameter }

  claim ceiling_room(size, :upright, cellar).spare == ceiling - height
  claim ceiling_room(size, :upright, cellar).passes == (height < ceiling)
  claim ceiling_room(size, :on_side, cellar).spare == ceiling - diagonal(size)
  claim ceiling_room(size, :on_side, cellar).passes
    == (height * height + diameter * diameter < ceiling * ceiling)
  claim every pose: Pose {
    is_highest_as_it_rises(size, pose, cellar) == (pose is :on_side)
  }
}

// ## The rules as NOTES.md gives them
// The claims above compare the code with these, which share nothing with it.

spec fn gets_through(size: TankSize, pose: Pose, skates: Skates, opening: Opening) -> Bool {
  gets_through_with(size, pose, skates, opening, 0)
}

// A `margin` is room that has to be left as well, in each direction.
spec fn gets_through_with(
  size: TankSize,
  pose: Pose,
  skates: Skates,
  opening: Opening,
  margin: Int,
) -> Bool {
  match opening {
    :doorway(doorway) => clears_doorway(size, pose, skates, doorway, margin)
    :corner(corner) => clears_corner(size, pose, skates, corner, margin)
  }
}

spec fn clears_doorway(
  size: TankSize,
  pose: Pose,
  skates: Skates,
  doorway: Doorway,
  margin: Int,
) -> Bool {
  (width, height) = (doorway.width - margin, doorway.height - margin)
  match pose {
    :upright => size.diameter < width and size.height + skates < height
    :on_side => size.diameter + skates < height and (size.diameter < width or size.height < width)
  }
}

spec fn clears_corner(
  size: TankSize,
  pose: Pose,
  skates: Skates,
  corner: Corner,
  margin: Int,
) -> Bool {
  (before, after) = (corner.width_before, corner.width_after)
  (length, lesser) = (max(size.height, size.diameter), min(size.height, size.diameter))
  (width, height) = if pose is :upright {
    (size.diameter, size.height)
  } else {
    (lesser, size.diameter)
  }

  // A whole number is below a rounded-down figure just when the next one isn't above the exact one.
  turns = 5 * (length + margin + 2 * lesser - max(before, after) + 1) <= 9 * min(before, after)

  width + margin < before
    and width + margin < after
    and (pose is :upright or turns)
    and if corner.headroom is some(headroom) { height + skates + margin < headroom }
}

spec fn can_stand(size: TankSize, pose: Pose, cellar: Cellar) -> Bool {
  (skates, under_hoist) = (cellar.skates else 0, cellar.ceiling - (cellar.hoist else 0))
  match pose {
    :upright => size.height + skates < cellar.ceiling
    :on_side => size.diameter + skates < cellar.ceiling
      and under_hoist > 0
      and size.height * size.height + size.diameter * size.diameter < under_hoist * under_hoist
  }
}

spec fn can_travel(size: TankSize, pose: Pose, cellar: Cellar) -> Bool {
  can_stand(size, pose, cellar) and every place in cellar.way_in {
    gets_through(size, pose, cellar.skates else 0, place.opening)
  }
}

// These say whether there's truly that much room, or more. At an opening it's a whole number, so
// 50 mm is the same as more than 49.
spec fn has_room_at(
  size: TankSize,
  pose: Pose,
  skates: Skates,
  opening: Opening,
  room: Int,
) -> Bool {
  gets_through_with(size, pose, skates, opening, room - 1)
}

spec fn has_room_under(size: TankSize, pose: Pose, cellar: Cellar, room: Int) -> Bool {
  limit = cellar.ceiling - room
  (skates, under_hoist) = (cellar.skates else 0, limit - (cellar.hoist else 0))
  match pose {
    :upright => size.height + skates <= limit
    :on_side => size.diameter + skates <= limit
      and under_hoist > 0
      and size.height * size.height + size.diameter * size.diameter <= under_hoist * under_hoist
  }
}

spec fn has_room_all_the_way(size: TankSize, pose: Pose, cellar: Cellar, room: Int) -> Bool {
  has_room_under(size, pose, cellar, room) and every place in cellar.way_in {
    has_room_at(size, pose, cellar.skates else 0, place.opening, room)
  }
}

spec fn stops_first(obstacle: Obstacle, size: TankSize, pose: Pose, cellar: Cellar) -> Bool {
  match obstacle {
    :place(position) => 0 <= position < cellar.way_in.size
      and not gets_through(size, pose, cellar.skates else 0, cellar.way_in[position].opening)
      and every earlier in 0..position {
        gets_through(size, pose, cellar.skates else 0, cellar.way_in[earlier].opening)
      }
    :ceiling => not can_stand(size, pose, cellar) and every place in cellar.way_in {
      gets_through(size, pose, cellar.skates else 0, place.opening)
    }
  }
}
