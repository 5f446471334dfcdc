// A short way for tests to write a pose.
import ./geometry { Heading, Length, Pose, Square }

pub fn pose(x: Int, y: Int, heading: Heading, length: Length) -> Pose {
  Pose { front: Square { x, y }, heading, length }
}
