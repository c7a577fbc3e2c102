// Each answer here was worked out by hand.
import ./cellar { Place }

fn tank(height: Int, diameter: Int) -> TankSize { TankSize { capacity: 1, height, diameter } }

// Each opening is a width and a height.
fn cellar_with(openings: [(Int, Int)], ceiling: Int) -> Cellar {
  Cellar { way_in: openings.map(((width, height)) => door(width, height)), ceiling }
}

fn door(width: Int, height: Int) -> Place {
  Place { id: 0, name: "Door", opening: :doorway(Doorway { width, height }) }
}

test "a tank that can go in upright does, even if it couldn't be stood up there" {
  expect verdict(tank(2_400, 1_800), cellar_with([(1_900, 2_500)], 2_401)) == :goes_in(:upright)
}

test "a tank on its side needs a ceiling that's higher than its diagonal" {
  size = tank(2_400, 1_800)
  expect diagonal(size) == 3_000
  expect verdict(size, cellar_with([(1_900, 2_000)], 3_001)) == :goes_in(:on_side)
  expect verdict(size, cellar_with([(1_900, 2_000)], 3_000)) == :blocked(:place(0), :ceiling)
}

test "a diagonal that isn't a whole number is compared exactly" {
  size = tank(2_400, 1_200)  // 2,683.28 mm
  expect goes_in(size, cellar_with([(1_300, 2_000)], 2_684))
  expect not goes_in(size, cellar_with([(1_300, 2_000)], 2_683))
}

test "an exact fit doesn't pass" {
  size = tank(2_000, 1_000)
  expect verdict(size, cellar_with([(1_001, 2_001)], 2_001)) == :goes_in(:upright)
  expect verdict(size, cellar_with([(1_000, 2_001)], 9_000)) == :blocked(:place(0), :place(0))
  expect verdict(size, cellar_with([(1_001, 2_000)], 9_000)) == :goes_in(:on_side)
  expect verdict(size, cellar_with([(1_001, 2_001)], 2_000)) == :blocked(:ceiling, :ceiling)
}

test "each pose names the first opening that stops it" {
  cellar = cellar_with([(3_000, 3_000), (1_500, 2_000), (1_100, 2_000), (900, 900)], 2_000)
  expect verdict(tank(2_400, 1_200), cellar) == :blocked(:place(1), :place(2))
}

test "a squat tank rolls through a door that's narrower than its diameter" {
  expect verdict(tank(1_000, 1_600), cellar_with([(1_100, 2_000)], 2_500)) == :goes_in(:on_side)
}

test "a tank isn't tipped over between a narrow door and a low one" {
  cellar = cellar_with([(1_100, 2_000), (2_000, 1_100)], 5_000)
  expect verdict(tank(1_000, 1_600), cellar) == :blocked(:place(0), :place(1))
}

test "the least room is at the tightest doorway, or under the ceiling" {
  cellar = cellar_with([(2_000, 2_700), (1_830, 2_600)], 3_010)
  expect least_room(tank(2_400, 1_800), :upright, cellar)
    == Room { spare: 30, passes: true, is_tight: true }
  expect least_room(tank(2_400, 1_800), :on_side, cellar)
    == Room { spare: 10, passes: true, is_tight: true }
}

test "a diagonal that leaves exactly 50 mm isn't tight, and one that leaves 49.72 is" {
  exact = least_room(tank(2_400, 1_800), :on_side, cellar_with([(1_850, 1_850)], 3_050))
  expect exact == Room { spare: 50, passes: true, is_tight: false }
  rounded = least_room(tank(2_400, 1_200), :on_side, cellar_with([(1_250, 1_250)], 2_733))
  expect rounded == Room { spare: 49, passes: true, is_tight: true }
}

test "a sliver above the diagonal passes, and doesn't hide an exact fit at a doorway" {
  width = each(1_200, 1_201)
  room = least_room(tank(2_400, 1_200), :on_side, cellar_with([(width, 2_000)], 2_684))
  expect room == Room { spare: 0, passes: width == 1_201, is_tight: width == 1_201 }
}

// ## Skates and the hoist

test "skates count at each doorway in either pose, and the hoist only for standing a tank up" {
  (size, cellar) = (tank(2_400, 1_200), cellar_with([(1_400, 2_500)], 3_500))
  expect verdict(size, Cellar { ..cellar, hoist: 3_000, skates: 99 }) == :goes_in(:upright)
  expect verdict(size, Cellar { ..cellar, hoist: 817, skates: 100 })
    == :blocked(:place(0), :ceiling)
  expect verdict(size, Cellar { ..cellar, hoist: 816, skates: 1_000 }) == :goes_in(:on_side)

  low = cellar_with([(1_400, 2_000)], 3_500)
  expect goes_in(size, Cellar { ..low, skates: 799 })
  expect verdict(size, Cellar { ..low, skates: 800 }) == :blocked(:place(0), :place(0))
}

test "a tank that can't stand upright on its skates may still be stood up off them" {
  cellar = Cellar { ..cellar_with([(3_000, 3_000)], 2_700), skates: 300 }
  expect verdict(tank(2_400, 1_200), cellar) == :goes_in(:on_side)
}

// The diagonal is 2,220.36 mm, so on 421 mm skates the tank is as high as that is when rounded up.
test "a sliver above the diagonal doesn't hide an exact fit on skates" {
  skates = each(420, 421)
  cellar = Cellar { ..cellar_with([(3_000, 3_000)], 2_221), skates }
  expect ceiling_room(tank(1_300, 1_800), :on_side, cellar)
    == Room { spare: 0, passes: skates == 420, is_tight: skates == 420 }
}

// ## Corners

fn turn(width_before: Int, width_after: Int, headroom: Int? = none) -> Opening {
  :corner(Corner { width_before, width_after, headroom })
}

test "the narrower passage counts 1.8 times, rounded down, whichever side it's on" {
  (wider, narrower, spare) = each(
    (1_500, 1_500, -600),
    (2_100, 1_500, 0),
    (2_101, 1_500, 1),
    (2_100, 1_501, 1),
    (2_100, 1_505, 9),
  )
  corner = each(turn(wider, narrower), turn(narrower, wider))
  expect room_at(tank(2_400, 1_200), :on_side, 0, corner)
    == Room { spare, passes: spare > 0, is_tight: spare > 0 }
}

test "an upright tank only has to be narrower than both passages, and lower than any headroom" {
  size = tank(30_000, 1_200)
  expect room_at(size, :upright, 1_000, turn(1_201, 1_201)).passes
  expect not room_at(size, :upright, 0, each(turn(1_200, 9_000), turn(9_000, 1_200))).passes
  expect not room_at(size, :upright, 0, turn(9_000, 9_000, headroom: 30_000)).passes
}

test "skates count against a corner's headroom in either pose" {
  (size, corner) = (tank(2_400, 1_200), turn(3_000, 3_000, headroom: 2_000))
  expect room_at(size, :upright, 150, corner).spare == -550
  expect room_at(size, :on_side, 150, corner).spare == 650
}

// With its ends on the outer walls, a rectangle has to stay short of the inner corner at each
// angle.
test "a tank that's said to turn truly can" (
  before: Millimeters,
  after: Millimeters,
  width: Millimeters,
) {
  (narrower, wider) = (min(before, after), max(before, after))
  diameter = min(width, narrower - 1)
  longest = min(30_000, wider + narrower * 9 / 5 - 2 * diameter - 1)
  if diameter < 300 or longest < diameter { return }

  expect room_at(tank(longest, diameter), :on_side, 0, turn(before, after)).passes
  for tenths in 0..=900 {
    angle = (F64(tenths) / 10.0).to_radians()
    (sine, cosine) = (angle.sin(), angle.cos())
    expect F64(longest) * sine * cosine + F64(diameter) < F64(before) * sine + F64(after) * cosine
  }
}
