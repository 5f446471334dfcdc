// Times a drive, frame by frame.
import ../rules/game { Drive }
import ../scene/motion { duration_ms }

// How much of the drive has gone by, from 0 to 1.
pub var progress = 0.0

pub fn is_wanted() -> Bool { not Window.matches_media("(prefers-reduced-motion: reduce)") }

pub fn run(drive: Drive) {
  @progress = 0.0

  start = await Window.next_frame()
  while @progress < 1.0 {
    now = await Window.next_frame()
    @progress = min((now - start) / duration_ms(drive), 1.0)
  }
}
