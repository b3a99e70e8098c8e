// The view of the map that's on show. It follows the window, and others move it.
import shading { vec2 }
import extra/gestures
import ./map/lens { Lens }
import ./rules/network { Place }

pub var lens = Lens {}

task follow_window {
  loop {
    (width, height) = Window.size()
    @lens.resize(vec2(F32(max(width, 1)), F32(max(height, 1))))
    await Window.wait_for(["resize"])
  }
}

// Moves and zooms the map, for a drag, a pinch, the wheel or a key.
pub fn follow(motion: gestures.Motion) {
  @lens.follow(
    vec2(F32(motion.x), F32(motion.y)),
    vec2(F32(motion.dx), F32(motion.dy)),
    F32(motion.scale),
  )
}

pub fn center_on(place: Place) { @lens.center_on(@lens.atlas().center(place)) }
pub fn show_books(is_open: Bool) { @lens.show_books(is_open) }
