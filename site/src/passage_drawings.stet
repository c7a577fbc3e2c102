// Draws a tank at a doorway, in a corner and under the ceiling. The units are those of
// tank_drawing.stet.
import ../../share/cellar { Cellar, Corner, Doorway, Skates }
import ../../share/fit { Pose }
import ../../share/measures { TankSize }
import ./tank_drawing { TankShape }

// `span` is the width and the height of the picture, so that pictures in a row share one scale.
view Scene(span: Int, children: view()) {
  <svg class="drawing scene" viewBox="{-span / 2} {-span} {span} {span}" aria-hidden="true">
    <rect class="wall" x={-span / 2} y={-span} width={span} height={span}/>
    children()
  </svg>
}

pub view DoorwayDrawing(size: TankSize, pose: Pose, skates: Skates, doorway: Doorway, span: Int) {
  (width, height) = (Int(doorway.width), Int(doorway.height))

  <Scene span={span}>
    <rect class="opening" x={-width / 2} y={-height} width={width} height={height}/>
    <TravelingTank size={size} pose={pose} skates={skates}/>
    <path class="limit" d="M {-width / 2} 0 V {-height} H {width / 2} V 0"/>
  </Scene>
}

// This is what `fit.outline` measures.
view TravelingTank(size: TankSize, pose: Pose, skates: Skates) {
  width = fit.outline(size, pose, skates).width

  if skates > 0 {
    <rect class="skates" x={-width / 2} y={-skates} width={width} height={skates}/>
  }
  <g class="load" transform="translate(0 {-skates})">
    if pose is :upright { <TankShape size={size}/> } else { <LyingTank size={size}/> }
  </g>
}

// A tall tank's lid, or a squat tank's side.
view LyingTank(size: TankSize) {
  radius = size.diameter / 2

  if size.height < size.diameter {
    <g transform="translate({-size.height / 2} {-radius}) rotate(90)"><TankShape size={size}/></g>
  } else {
    <Lid radius={radius} x={0} y={-radius}/>
  }
}

view Lid(radius: Int, x: Int, y: Int) {
  <g class="tank">
    <circle class="steel" cx={x} cy={y} r={radius}/>
    <circle class="fitting" cx={x} cy={y} r={radius * 2 / 7}/>
  </g>
}

// This is seen from above. The tank comes up from the bottom and leaves to the right. The inner
// corner is at x, y, and stays in the picture even if that crops a wide yard's outer wall.
pub view CornerDrawing(size: TankSize, pose: Pose, corner: Corner, span: Int) {
  (x, y) = (min(corner.width_before, span * 4 / 5), min(corner.width_after, span * 4 / 5))
  (left, top, wall) = (x - corner.width_before, y - corner.width_after, span / 18)

  <Scene span={span}>
    <g class="plan" transform="translate({wall - span / 2} {wall - span})">
      <path class="opening" d="M {left} {top} H {span} V {y} H {x} V {span} H {left} Z"/>
      if pose is :upright {
        <Lid radius={size.diameter / 2} x={x / 2} y={y / 2}/>
      } else {
        <TurningTank size={size} x={x} y={y}/>
      }
      <path class="limit" d="M {left} {span} V {top} H {span} M {x} {span} V {y} H {span}"/>
    </g>
  </Scene>
}

// The tank with one end on each axis, where it comes closest to an inner corner at x, y.
view TurningTank(size: TankSize, x: Int, y: Int) {
  (length, width) = (Int(max(size.height, size.diameter)), Int(min(size.height, size.diameter)))
  degrees = tightest_angle(length, x, y)
  start = F64(length) * F64(degrees).to_radians().sin()

  <g class="turning" transform="translate(0 {start.to_fixed(0)}) rotate({-degrees})">
    <rect class="guide" width={length} height={width}/>
    if size.height < size.diameter {
      <g transform="translate({length / 2} {width})"><TankShape size={size}/></g>
    } else {
      <g transform="translate(0 {width / 2}) rotate(90)"><TankShape size={size}/></g>
    }
  </g>
}

// From 20 to 70 degrees. Beyond those, a tank wouldn't look as if it were turning.
fn tightest_angle(length: Int, x: Int, y: Int) -> Int {
  tightest = List.filled_by(51, i => i + 20).min_by(degrees => {
    (sine, cosine) = (F64(degrees).to_radians().sin(), F64(degrees).to_radians().cos())
    F64(x) * sine + F64(y) * cosine - F64(length) * sine * cosine
  })

  tightest else panic("there are angles to choose from")
}

// Shows the tank where it comes closest to the ceiling.
pub view CeilingDrawing(size: TankSize, pose: Pose, cellar: Cellar, span: Int) {
  ceiling = Int(cellar.ceiling)

  <Scene span={span}>
    <rect class="opening" x={-span / 2} y={-ceiling} width={span} height={ceiling}/>
    if fit.is_highest_as_it_rises(size, pose, cellar) {
      <RisingTank size={size} hoist={cellar.hoist_room()}/>
    } else {
      <TravelingTank size={size} pose={pose} skates={cellar.skates_height()}/>
    }
    <path class="limit" d="M {-span / 2} {-ceiling} H {span / 2}"/>
  </Scene>
}

// The tank at the top of its swing, with its diagonal straight up from the edge that it turns on.
view RisingTank(size: TankSize, hoist: Int) {
  (height, diameter, diagonal) = (Int(size.height), Int(size.diameter), fit.diagonal(size))
  degrees = F64(diameter).atan2(F64(height)).to_degrees()

  <g class="rising" transform="rotate({degrees.to_fixed(1)}) translate({-diameter / 2} 0)">
    <rect class="guide" x={-diameter / 2} y={-height} width={diameter} height={height}/>
    <TankShape size={size}/>
  </g>
  <path
    class="guide"
    d="M {height} {-diameter} A {diagonal} {diagonal} 0 0 0 {-diameter} {-height}"
  />
  <path class="diagonal" d="M 0 0 V {-diagonal}"/>
  if hoist > 0 {
    <rect
      class="hoist"
      x={-diagonal / 16}
      y={-diagonal - hoist}
      width={diagonal / 8}
      height={hoist}
    />
  }
}
