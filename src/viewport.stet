// Which part of the picture is on the screen.
import ./layout { Point, Rect }

pub data Viewport {
  origin: Point = Point { x: 0, y: 0 },
  // This is off while the user scrolls by hand.
  follows_cursor: Bool = true,
}

// Scrolls as little as it can to show the target, or its top left if it doesn't all fit.
pub fn Viewport.follow(edit self, target: Rect, width: Int, height: Int) {
  if not @follows_cursor { return }
  @origin.x = scrolled(@origin.x, width, target.x - 4, target.x + target.width + 4)
  @origin.y = scrolled(@origin.y, height, target.y - 1, target.y + target.height + 1)
}

fn scrolled(origin: Int, room: Int, start: Int, end: Int) -> Int {
  max(min(max(origin, end - room), start), 0)
}

pub fn Viewport.scroll(edit self, x: Int, y: Int) {
  @follows_cursor = false
  @origin = Point { x: max(@origin.x + x, 0), y: max(@origin.y + y, 0) }
}
