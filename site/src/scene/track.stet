// Turns squares and routes into the picture's own units.
import ../rules/geometry { Heading, Pose, Square }
import ../rules/road { Route, end_of }

pub const square_size = 100.0

pub data Point { x: F64, y: F64 }

pub fn center_of(square: Square) -> Point {
  Point { x: (F64(square.x) + 0.5) * square_size, y: (F64(square.y) + 0.5) * square_size }
}

pub fn middle_of(pose: Pose) -> Point { center_of(pose.front).toward(center_of(pose.back()), 0.5) }

pub fn Point.toward(self, other: Point, share: F64) -> Point {
  Point { x: @x + (other.x - @x) * share, y: @y + (other.y - @y) * share }
}

// The angle is in degrees, clockwise from east.
pub fn Point.angle_to(self, other: Point) -> F64 {
  (other.y - @y).atan2(other.x - @x) * 180.0 / 3.141592653589793
}

pub fn Point.distance_to(self, other: Point) -> F64 { (other.x - @x).hypot(other.y - @y) }

pub fn Point.text(self) -> Text { "{@x.to_fixed(0)} {@y.to_fixed(0)}" }

// The squares that a vehicle's wheels follow, from its back at the start to its front at the end. A
// place along it is a number of squares from the first one.
pub type Track { squares: List<Square>, first_heading: Heading, last_heading: Heading }

pub fn Track.new(route: Route) -> Track {
  var squares = route[0].squares()
  for i in 1..route.size {
    squares.extend(route[i].squares().filter(square => not route[i - 1].covers(square)))
  }

  Track { squares, first_heading: route[0].heading, last_heading: end_of(route).heading }
}

pub fn Track.end(self) -> F64 { F64(@squares.size - 1) }

// An SVG path along the track, from the square that the front sets off from.
pub fn path_of(route: Route) -> Text {
  squares = Track(route).squares
  "M" + squares[route[0].length - 1..].map(square => center_of(square).text()).join("L")
}

pub fn Track.point_at(self, along: F64) -> Point {
  index = along.floor().to_int_clamped(-99, 99)
  center_of(@square_at(index)).toward(center_of(@square_at(index + 1)), along - F64(index))
}

// The track runs straight on past both of its ends.
fn Track.square_at(self, index: Int) -> Square {
  last = @squares.size - 1
  if index < 0 { return @squares[0].moved(@first_heading, index) }
  if index > last { return @squares[last].moved(@last_heading, index - last) }
  @squares[index]
}

// A vehicle on a track. `front` is how far along it the leading end is.
pub data Stance { track: Track, length: Int, front: F64, in_reverse: Bool = false }

pub fn standing_at(pose: Pose) -> Stance {
  Stance { track: Track([pose]), length: pose.length, front: F64(pose.length - 1) }
}

// The SVG transform for a part of the vehicle, whose axles are these many squares behind the
// middle of its first square. It puts the part's middle at the origin, facing east.
pub fn Stance.transform(self, front_axle: F64, rear_axle: F64) -> Text {
  (ahead, behind) = (@point_behind_nose(front_axle), @point_behind_nose(rear_axle))
  placed =
    "translate({ahead.toward(behind, 0.5).text()}) rotate({behind.angle_to(ahead).to_fixed(0)})"

  // A part is squeezed a little in a bend, or its ends would swing over the vehicles beside it.
  squeeze = ahead.distance_to(behind) / ((rear_axle - front_axle) * square_size)
  if squeeze > 0.995 { placed } else { "{placed} scale({squeeze.to_fixed(2)} 1)" }
}

pub fn Stance.point_behind_nose(self, squares: F64) -> Point {
  @track.point_at(if @in_reverse { @front - F64(@length - 1) + squares } else { @front - squares })
}
