// Squares, headings, and how a vehicle lies across squares. x runs from the stern to the bow, and y
// from port to starboard, so that east is to the right of the screen and south is down.
import json { Json }

pub data Square is Json { x: Int, y: Int }

pub type Heading = east | south | west | north
pub Heading is Json

pub type Steer = straight | left | right
pub Steer is Json

pub type Length = Int where 2 <= it <= 4

// A vehicle's front is whichever end leads, so one that's reversing has its tail in front. The
// limits are far beyond the end of any ramp.
pub data Pose is Json { front: Square, heading: Heading, length: Length }
  where -99 <= front.x <= 99 and -99 <= front.y <= 99

pub table Heading.steered(self, steer: Steer) -> Heading {
  _      | :straight => self
  :east  | :left     => :north
  :north | :left     => :west
  :west  | :left     => :south
  :south | :left     => :east
  :east  | :right    => :south
  :south | :right    => :west
  :west  | :right    => :north
  :north | :right    => :east
}

pub fn Heading.opposite(self) -> Heading { @steered(:left).steered(:left) }

pub fn Heading.is_lengthwise(self) -> Bool { self is :east | :west }

pub fn Square.moved(self, heading: Heading, distance: Int) -> Square {
  match heading {
    :east => Square { x: @x + distance, y: @y }
    :south => Square { x: @x, y: @y + distance }
    :west => Square { x: @x - distance, y: @y }
    :north => Square { x: @x, y: @y - distance }
  }
}

pub fn Pose.back(self) -> Square { @front.moved(@heading, 1 - @length) }

// The squares that it stands on, from back to front.
pub fn Pose.squares(self) -> List<Square> {
  claim every square: Square { result.has(square) == @covers(square) }

  List.filled_by(@length, i => @front.moved(@heading, i + 1 - @length))
}

pub fn Pose.covers(self, square: Square) -> Bool {
  (x, y) = (@front.x, @front.y)
  match @heading {
    :east => square.y == y and x - @length < square.x <= x
    :south => square.x == x and y - @length < square.y <= y
    :west => square.y == y and x <= square.x < x + @length
    :north => square.x == x and y <= square.y < y + @length
  }
}

pub spec fn Pose.stands_as(self, other: Pose) -> Bool {
  every square: Square { @covers(square) == other.covers(square) }
}

// The same squares, with the other end leading.
pub fn Pose.flipped(self) -> Pose {
  claim every square: Square { result.covers(square) == @covers(square) }
  claim result.length == @length

  Pose { front: @back(), heading: @heading.opposite(), length: @length }
}

// The same squares, facing east or south, for when it doesn't matter which end is which.
pub fn Pose.aligned(self) -> Pose {
  claim result.stands_as(self)

  if @heading is :east | :south { self } else { @flipped() }
}

// There are just two ways to stand on the same squares.
pub proof fn stands_either_way(a: Pose, b: Pose) {
  require a.stands_as(b)
  claim a == b or a == b.flipped()
  claim a.aligned() == b.aligned()

  prove b.covers(a.front) and b.covers(a.back()) and a.covers(b.front) and a.covers(b.back())
}

// One step of a drive. Going straight takes a vehicle one square on. In a turn it goes right round
// the corner, and straightens up with its back on the square where its front was.
pub fn Pose.stepped(self, steer: Steer) -> Pose {
  heading = @heading.steered(steer)
  distance = if steer == :straight { 1 } else { @length - 1 }
  Pose { front: @front.moved(heading, distance), heading, length: @length }
}

// The square inside the bend that a van or a trailer cuts across on its way to `next`. A car is
// short enough to miss it.
pub fn Pose.cut_corner(self, next: Pose) -> Square? {
  if next.heading == @heading or @length == 2 { return none }
  @front.moved(@heading, -1).moved(next.heading, 1)
}
