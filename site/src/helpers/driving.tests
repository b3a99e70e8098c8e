// Helpers that open the page, let time pass and work its controls. A point on the map is one of
// `wide_map`'s, in a window the size of `desk`.
import shading { Vec2, vec2 }
import test_tabs { BoundingBox, BrowserTab, becomes_true, css, open_blank_tab, wait }
import ../map/atlas { Atlas }
import ../map/lens { Lens }
import ../rules/network { Place }

pub const desk = Lens { window: vec2(1440, 780) }
pub const wide_map = Atlas {}

// Drawing in software is slow, so there are only ten frames a second, and none is drawn until
// `skip`.
pub fn open_undrawn(lens: Lens = desk, has_touch_screen: Bool = false) -> BrowserTab {
  tab = open_blank_tab()
  if has_touch_screen { tab.add_touch_screen() }
  tab.add_gpu()
  tab.resize(lens.window.x.to_int_clamped(), lens.window.y.to_int_clamped())
  tab.set_frame_rate(10)
  tab.visit("/")
  tab.set_gpu_drawing(false)
  tab
}

pub fn open_world(lens: Lens = desk) -> BrowserTab {
  tab = open_undrawn(lens)
  skip(tab, 250ms)
  tab
}

// Lets time pass without drawing, and then draws what has come of it.
pub fn skip(tab: BrowserTab, time: Duration) {
  tab.set_gpu_drawing(false)
  wait(time - 100ms)
  tab.set_gpu_drawing(true)
  wait(100ms)
}

pub fn point_on_map(tab: BrowserTab, point: Vec2) {
  pixel = desk.to_pixel(point)
  tab.point_at(css("canvas"), F64(pixel.x), F64(pixel.y))
}

pub fn click_on_map(tab: BrowserTab, point: Vec2) {
  tab.set_gpu_drawing(false)
  point_on_map(tab, point)
  tab.pointer_down()
  tab.pointer_up()
}

// Presses at one point and moves to another, without letting go.
pub fn pull_on_map(tab: BrowserTab, from: Vec2, to: Vec2) {
  tab.set_gpu_drawing(false)
  point_on_map(tab, from)
  tab.pointer_down()
  point_on_map(tab, to)
}

pub fn plate_selector(place: Place) -> Text { "#plate-{place.name}" }

// A site's name plate, as a target. `more` is the rest of a selector, such as " .shut".
pub fn plate(place: Place, more: Str = "") -> Text { css(plate_selector(place) + more) }

pub fn point_on(tab: BrowserTab, place: Place) { point_on_map(tab, wide_map.center(place)) }
pub fn click_on(tab: BrowserTab, place: Place) { click_on_map(tab, wide_map.center(place)) }

pub fn wire(tab: BrowserTab, from: Place, to: Place) {
  pull_on_map(tab, wide_map.center(from), wide_map.center(to))
  tab.pointer_up()
}

// Taps whatever is on top at this pixel, and fails unless that's `within` the given element.
pub fn tap_at(tab: BrowserTab, pixel: Vec2, within: Str = "body") {
  tab.finger_down(css(within), F64(pixel.x), F64(pixel.y))
  tab.finger_up()
}

// Taps the map at a site's plate, in a window of any size.
pub fn tap_on(tab: BrowserTab, place: Place) {
  tap_at(tab, middle_of(tab.bounding_box(plate(place))), within: "canvas")
}

pub fn middle_of(box: BoundingBox) -> Vec2 {
  vec2(F32(box.x + box.width / 2.0), F32(box.y + box.height / 2.0))
}

// Plays a paused world, and pauses it again on this day.
pub fn play_until(tab: BrowserTab, day: Int, within: Duration = 8s) {
  tab.press("p")
  expect becomes_true(within, () => tab.is_visible("Day {day}"))
  tab.press("p")
}
