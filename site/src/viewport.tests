// Zooming and moving the map, and resizing its window.
import shading { vec2 }
import test_tabs { css }
import ./helpers/driving { desk, open_world, skip }
import ./helpers/looking { color_at_pixel, looks_like, wood }

with test_tabs

test "the wheel zooms in on what's under the pointer, by up to five times" {
  set_time_limit(8m)
  tab = open_world()
  middle = desk.window / 2
  heap = middle + (desk.to_pixel(vec2(1020, 509)) - middle) * 5
  expect not looks_like(color_at_pixel(tab, heap), wood)
  tab.set_gpu_drawing(false)
  for _ in 0..12 { tab.scroll_by(css("canvas"), 0.0, -240.0) }
  skip(tab, 100ms)
  expect looks_like(color_at_pixel(tab, heap), wood)
}
