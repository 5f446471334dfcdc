// Where a vehicle is while it drives.
import ../rules/game { Drive }
import ../rules/maneuver { goes_ashore }
import ./track { Stance, Track }

// One that goes ashore carries on for this many squares, out of the picture.
const run_out = 5.0

fn squares_driven(drive: Drive) -> F64 {
  on_track = Track(drive.route).end() - F64(drive.route[0].length - 1)
  if goes_ashore(drive.route) { on_track + run_out } else { on_track }
}

pub fn duration_ms(drive: Drive) -> F64 { min(300.0 + 80.0 * squares_driven(drive), 1500.0) }

// `progress` goes from 0 to 1. The vehicle pulls away gently, and brakes before it stops.
pub fn stance_during(drive: Drive, progress: F64) -> Stance {
  eased = progress * progress * (3.0 - 2.0 * progress)
  length = drive.route[0].length
  Stance {
    track: Track(drive.route),
    length,
    front: F64(length - 1) + eased * squares_driven(drive),
    in_reverse: drive.in_reverse,
  }
}
