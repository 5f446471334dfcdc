// What's drawn over the deck to explain a move.
import ../rules/geometry { Pose, Square }
import ../rules/road { Route }
import ./track { center_of, middle_of, path_of }

pub view RouteLine(route: Route, ...path) {<path class="route" d={path_of(route)} .../>}

// A frame round a vehicle's squares.
pub view Outline(pose: Pose, ...rect) {
  middle = middle_of(pose)
  long = F64(pose.length * 100 - 2)
  (width, height) = if pose.heading.is_lengthwise() { (long, 98.0) } else { (98.0, long) }

  <rect
    class="outline"
    x={middle.x - width / 2.0}
    y={middle.y - height / 2.0}
    width={width}
    height={height}
    rx="20"
    ...
  />
}

pub view Dot(square: Square) {
  <circle class="dot" cx={center_of(square).x} cy={center_of(square).y} r="7"/>
}

// Where a maneuver would stop. A detour's ring is dashed, and an exit's shows what it pays.
pub view Target(square: Square, is_detour: Bool, pay: Int?) {
  <g class="target" class.detour={is_detour} transform="translate({center_of(square).text()})">
    if pay is some(points) {
      <circle class="coin" r="40"/>
      <text class="pay">"+{points}"</text>
    } else {
      <circle class="ring" r={if is_detour { 15 } else { 19 }}/>
    }
  </g>
}
