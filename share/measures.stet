// The numbers that describe a tank. A form shows the message that follows each `where`.

// The lower limit catches most lengths that were typed in centimeters or meters.
pub type Millimeters = Int
  where 300 <= it <= 30_000, "Enter a length in millimeters, from 300 to 30,000."

pub type Liters = Int where 1 <= it <= 1_000_000, "Enter a capacity from 1 to 1,000,000 liters."
pub type Euros = Int where 1 <= it <= 10_000_000, "Enter a price from €1 to €10,000,000."

// The height and the diameter are overall, with the legs, the valves and any jacket. A slip that
// makes a tank too small would have it pass doors that it can't, so they have to suit its capacity.
pub data TankSize { capacity: Liters, height: Millimeters, diameter: Millimeters }
  where capacity <= cylinder_liters(height, diameter),
    "A tank of that height and diameter can't hold that much. Check all three."

// This takes 355/113 for pi.
fn cylinder_liters(height: Millimeters, diameter: Millimeters) -> Int {
  355 * diameter * diameter * height / (113 * 4 * 1_000_000)
}

expect cylinder_liters(2_000, 1_000) == 1_570
