// What the tests of window sizes share.
import test_tabs { BoundingBox }

// A small window and a large one for each of the four layouts that app.css names.
pub const screens = [
  (320, 256), (538, 399), (320, 640), (896, 1200), (568, 320), (896, 414), (897, 600), (1920, 1080),
]

pub fn is_on_screen(box: BoundingBox, width: Int, height: Int) -> Bool {
  0.0 <= box.x <= F64(width) - box.width and 0.0 <= box.y <= F64(height) - box.height
}
