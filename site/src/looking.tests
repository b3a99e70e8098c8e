// Helpers for tests that look at the picture.
import shading { Vec2, vec2 }
import test_tabs { BrowserTab, TestColor, css, open_blank_tab, wait }
import ./map/atlas { Atlas }
import ./map/lens { Lens }
import ./rules/network { Place }

pub const desk = Lens { window: vec2(1440, 780) }
pub const wide_map = Atlas {}

pub fn open_world(lens: Lens = desk) -> BrowserTab {
  tab = open_undrawn(lens)
  skip(tab, 250ms)
  tab
}

pub fn color_at_pixel(tab: BrowserTab, pixel: Vec2) -> TestColor {
  tab.color_at(css("canvas"), F64(pixel.x), F64(pixel.y))
}

pub fn color_on_map(tab: BrowserTab, point: Vec2) -> TestColor {
  color_at_pixel(tab, desk.to_pixel(point))
}

pub fn looks_like(color: TestColor, hex: Int) -> Bool {
  (color.r - (hex >> 16)).abs()
      + (color.g - ((hex >> 8) & 255)).abs()
      + (color.b - (hex & 255)).abs()
    <= 24
}

// Whether this color is within a few pixels of a point on the map.
pub fn shows_near(tab: BrowserTab, point: Vec2, hex: Int, pixels: Int = 2) -> Bool {
  for y in -pixels..=pixels {
    for x in -pixels..=pixels {
      if looks_like(color_at_pixel(tab, desk.to_pixel(point) + vec2(F32(x), F32(y))), hex) {
        return true
      }
    }
  }

  false
}

// Lets time pass without drawing, and then draws what has come of it.
pub fn skip(tab: BrowserTab, time: Duration) {
  tab.set_gpu_drawing(false)
  wait(time - 100ms)
  tab.set_gpu_drawing(true)
  wait(100ms)
}

// The colors at even steps along a line on the map.
pub fn colors_along(tab: BrowserTab, from: Vec2, to: Vec2, count: Size) -> List<TestColor> {
  List.filled_by(count, k => color_on_map(tab, from.mix(to, F32(k) / F32(count))))
}

pub fn is_red(color: TestColor) -> Bool { color.r > 150 and color.r > color.g * 2 }
pub fn is_pale(color: TestColor) -> Bool { color.r > 160 and color.b > 160 }
pub fn is_blue(color: TestColor) -> Bool { color.b > 150 and color.b > color.r * 2 }

pub fn is_straw(color: TestColor) -> Bool {
  color.r > 100 and color.r > color.b and (color.r - color.g).abs() < 35
}

// The page's pixels for each unit of the wide map, going by its name plates.
pub fn scale_on_page(tab: BrowserTab) -> F32 {
  (first, last) = (foot_on_page(tab, :corner_shop), foot_on_page(tab, :south_factory))
  (last - first).length() / (wide_map.foot(:south_factory) - wide_map.foot(:corner_shop)).length()
}

// The point of the wide map that the page has at this pixel.
pub fn point_at_pixel(tab: BrowserTab, pixel: Vec2) -> Vec2 {
  wide_map.foot(:corner_shop) + (pixel - foot_on_page(tab, :corner_shop)) / scale_on_page(tab)
}

// This is how labels.css hangs a plate in a large window.
fn foot_on_page(tab: BrowserTab, place: Place) -> Vec2 {
  plate = tab.bounding_box(css("#plate-{place.name}"))
  vec2(F32(plate.x + plate.width * 0.5), F32(plate.y + plate.height * 0.45))
}

pub fn point_on_map(tab: BrowserTab, point: Vec2) {
  pixel = desk.to_pixel(point)
  tab.point_at(css("canvas"), F64(pixel.x), F64(pixel.y))
}

pub fn click_on_map(tab: BrowserTab, point: Vec2) {
  tab.set_gpu_drawing(false)
  point_on_map(tab, point)
  tab.pointer_down()
  tab.pointer_up()
}

// Presses at one point and moves to another, without letting go.
pub fn pull_on_map(tab: BrowserTab, from: Vec2, to: Vec2) {
  tab.set_gpu_drawing(false)
  point_on_map(tab, from)
  tab.pointer_down()
  point_on_map(tab, to)
}

// Drawing in software is slow, so there are only ten frames a second, and none is drawn until
// `skip`.
pub fn open_undrawn(lens: Lens = desk, has_touch_screen: Bool = false) -> BrowserTab {
  tab = open_blank_tab()
  if has_touch_screen { tab.add_touch_screen() }
  tab.add_gpu()
  tab.resize(lens.window.x.to_int_clamped(), lens.window.y.to_int_clamped())
  tab.set_frame_rate(10)
  tab.visit("/")
  tab.set_gpu_drawing(false)
  tab
}

// The shops whose plates say so.
pub fn shown_as_shut(tab: BrowserTab) -> List<Place> {
  Place.all.filter(place => tab.is_visible(css("#plate-{place.name} .shut")))
}
