import ../rules/samples { random_game }
import ./track { standing_at }

test "a drive starts where the vehicle was drawn, and ends where it will be" {
  moments = random_game(:selkie, each(0..2))
  for i in 1..moments.size {
    drive = moments[i].last_drive else panic("no drive")
    for (game, progress) in [(moments[i - 1], 0.0), (moments[i], 1.0)] {
      pose = game.position.layout.pose_of(drive.vehicle) else continue
      for squares in [0.0, 0.6, F64(pose.length - 1)] {
        expect stance_during(drive, progress).point_behind_nose(squares).text()
          == standing_at(pose).point_behind_nose(squares).text()
      }
    }
  }
}
