# Notes

## Open questions
The brief is silent on these. Each has the answer that the app gives today.

- **Is an exact fit a fit?** No. A tank has to be smaller than the opening.
- **Can a tank be tipped over between two doorways?** No. Nobody has measured the room there, so it
  travels upright all the way, or on its side all the way.
- **Which way does a tank on its side point?** Whichever is narrower. A tall tank goes end first, and
  one that's wider than it's tall goes through like a wheel.
- **Is capacity a measurement?** Yes, so correcting it sends offers back too.
- **Which units?** Whole millimeters, liters and euros.

## Rules that must always hold

### Who may see and do what
- A visitor can join as a winery or sign in, and sees nothing else.
- A winery sees the board, its own cellar and its own offers. It never learns of another winery's
  cellar or offers, or who bought a tank, or for how much.
- Only a winery can change its cellar, put its name to a price, or approve measurements.
- Only the builder's staff can list a tank, change it or take it off the board. They see every offer,
  with the measurements behind it, and accept, counter or decline it. They don't make offers.
- An admin is one of the staff who also gives out roles.

### Whether a tank goes in
- Upright, a tank passes if it's narrower and lower than every doorway, and lower than the ceiling.
- A tank that has to travel on its side passes only if it gets through every doorway lying down, and
  its diagonal clears the cellar's ceiling.
- If a tank doesn't pass, the winery is told what stops it first, both upright and on its side.

### Offers
- A winery can only offer on a tank that passes.
- Changing any measurement, of the tank or of the cellar, sends an open offer back to the winery.
  Nobody can accept it until the winery approves, which it can only do if the tank still passes.
- A tank is only sold at a price that one side named and the other accepted.
- Each tank is sold once, and a sale is never changed or undone.
