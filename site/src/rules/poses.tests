// Helpers that the rules' tests share.
import ./geometry { Heading, Length, Pose, Square }

pub fn pose(x: Int, y: Int, heading: Heading, length: Length) -> Pose {
  Pose { front: Square { x, y }, heading, length }
}
