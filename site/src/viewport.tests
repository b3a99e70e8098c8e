// Zooming and moving the map, and resizing its window.
import shading { Vec2 }
import test_tabs { BrowserTab, css, role }
import ./helpers/driving { desk, open_undrawn, open_world, plate, skip, wide_map }
import ./helpers/looking { color_at_pixel, looks_like, wood }
import ./helpers/reading { card_box, card_title, plate_boxes, point_at_pixel, scale_on_page }

with test_tabs

// The part of a window that's left for the map, between the top bar, the sidebar and the advice.
// These figures are worked out by hand, so that they check `Lens`.
data MapView { width: F32, top: F32, bottom: F32 }

const map_width: F32 = 1800
const high_desk = Lens { window: vec2(1440, 900) }
const high_view = MapView { width: 1184, top: 66, bottom: 694 }

// Makes `high_desk` a little lower, and returns the map's new view.
fn lower_window(tab: BrowserTab) -> MapView {
  tab.resize(1440, 880)
  MapView { ..high_view, bottom: 678 }
}

// In both of those, it's the view's width that sets the map's scale.
fn zoom_on_page(tab: BrowserTab) -> F32 { scale_on_page(tab) * map_width / high_view.width }

fn point_in_middle(tab: BrowserTab, room: MapView) -> Vec2 {
  point_at_pixel(tab, vec2(room.width, room.top + room.bottom) / 2)
}

test "the wheel zooms in on what's under the pointer, by up to five times" {
  set_time_limit(8m)
  tab = open_world()
  middle = desk.window / 2
  heap = middle + (desk.to_pixel(vec2(1020, 509)) - middle) * 5
  expect not looks_like(color_at_pixel(tab, heap), wood)
  tab.set_gpu_drawing(false)
  for _ in 0..12 { tab.scroll_by(css("canvas"), 0.0, -240.0) }
  skip(tab, 100ms)
  expect looks_like(color_at_pixel(tab, heap), wood)
}

test "making the window a little lower keeps the zoom, and what's in the middle" {
  set_time_limit(8m)
  tab = open_undrawn(high_desk)
  for _ in 0..2 { tab.scroll_by(css("canvas"), 0.0, -240.0) }
  tab.press_in(role(:button, "Pause"), "up")

  (zoom, middle) = (zoom_on_page(tab), point_in_middle(tab, high_view))
  expect zoom > 1.3 and middle.y < 400
  lower_view = lower_window(tab)
  expect zoom_on_page(tab).is_near(zoom, 0.001)
  expect (point_in_middle(tab, lower_view) - middle).length() < 0.5
}

test "the keyboard can zoom and move the map, and Tab keeps its site in sight" {
  set_time_limit(8m)
  tab = open_undrawn()
  at_first = plate_boxes(tab)
  tab.focus(plate(:corner_shop))
  for _ in 0..12 { tab.press("+") }
  zoomed = plate_boxes(tab)
  expect ((zoomed[15].y - zoomed[0].y) / (at_first[15].y - at_first[0].y)).is_near(5.0, 0.01)

  for place in Place.all {
    box = tab.bounding_box(plate(place))
    expect card_title(tab) == place.title
    expect 0.0 < box.x and box.x + box.width < F64(desk.window.x)
    (top, bottom) = (desk.header_height(), desk.window.y - desk.charts_height())
    expect point_at_pixel(tab, vec2(0, top)).y
      < wide_map.center(place).y
      < point_at_pixel(tab, vec2(0, bottom)).y

    // At this zoom, a larger site's rim is beyond the view, and its plate hangs there.
    if place.tier is :shop | :depot { expect F64(top) < box.y and box.y + box.height < F64(bottom) }
    tab.press("tab")
  }

  before = tab.bounding_box(plate(:south_factory))
  tab.press("left")
  expect tab.bounding_box(plate(:south_factory)).x > before.x + 50.0
  tab.press("0")
  expect plate_boxes(tab) == at_first
}

test "the keyboard zooms in on the North Warehouse's building, which stays there in a lower window" {
  set_time_limit(8m)
  tab = open_undrawn(high_desk)
  building = wide_map.center(:north_warehouse)
  tab.focus(plate(:north_warehouse))
  for _ in 0..5 { tab.press("+") }

  scale = scale_on_page(tab)
  expect (point_in_middle(tab, high_view) - building).length() < 0.5
  lower_view = lower_window(tab)
  expect (point_in_middle(tab, lower_view) - building).length() < 0.5
  expect scale_on_page(tab).is_near(scale, 0.001)
}

test "the card of a site that's in the middle keeps to its side while the window is resized" {
  set_time_limit(8m)
  tab = open_undrawn(high_desk)
  tab.focus(plate(:north_warehouse))
  for _ in 0..5 { tab.press("+") }
  for less in 0..20 {
    tab.resize(1440 - less, 900 - less)
    expect card_box(tab).x > 720.0
  }
}

test "however the keyboard comes to a site, it's as near to the middle as the map can be dragged" {
  set_time_limit(8m)
  tab = open_undrawn(high_desk)
  tab.focus(plate(:corner_shop))
  for place in Place.all {
    expect_in_middle(tab, place)

    // Each site is left a little more zoomed in than the last, until that's at its limit.
    for keys in [["+", "+"], ["left", "-"], ["down", "c"]] {
      for key in keys { tab.press(key) }
      expect_in_middle(tab, place)
    }

    tab.press("tab")
  }
}

// The map can be dragged only as far as it has grown.
fn expect_in_middle(tab: BrowserTab, place: Place) {
  margin = wide_map.size() / 2 / zoom_on_page(tab)
  nearest = wide_map.center(place).max(margin).min(wide_map.size() - margin)
  expect (point_in_middle(tab, high_view) - nearest).length() < 0.5

  // Its card is to the right of the map's view.
  expect card_box(tab).x > F64(high_view.width)
}
