// Helpers that read back the colors that the GPU has drawn.
import shading { Vec2, vec2 }
import test_tabs { BrowserTab, TestColor, css }
import ./driving { desk }

// These are written out again, so that a slip in the palette fails a test.
pub const brick = 0xb9644c
pub const dirt = 0x6a5d4a
pub const wood = 0xf2b04e
pub const paper = 0xf6f1e4
pub const pink = 0xff7ad0
pub const red = 0xf0434f
pub const green = 0xa6f25c
pub const lilac = 0xc9a8ff

pub fn color_at_pixel(tab: BrowserTab, pixel: Vec2) -> TestColor {
  tab.color_at(css("canvas"), F64(pixel.x), F64(pixel.y))
}

pub fn color_on_map(tab: BrowserTab, point: Vec2) -> TestColor {
  color_at_pixel(tab, desk.to_pixel(point))
}

pub fn looks_like(color: TestColor, hex: Int) -> Bool {
  (color.r - (hex >> 16)).abs()
      + (color.g - ((hex >> 8) & 255)).abs()
      + (color.b - (hex & 255)).abs()
    <= 24
}

// Whether this color is within a few pixels of a point on the map.
pub fn shows_near(tab: BrowserTab, point: Vec2, hex: Int, pixels: Int = 2) -> Bool {
  for y in -pixels..=pixels {
    for x in -pixels..=pixels {
      if looks_like(color_at_pixel(tab, desk.to_pixel(point) + vec2(F32(x), F32(y))), hex) {
        return true
      }
    }
  }

  false
}

// The colors at even steps along a line on the map.
pub fn colors_along(tab: BrowserTab, from: Vec2, to: Vec2, count: Size) -> List<TestColor> {
  List.filled_by(count, k => color_on_map(tab, from.mix(to, F32(k) / F32(count))))
}

pub fn is_red(color: TestColor) -> Bool { color.r > 150 and color.r > color.g * 2 }
pub fn is_pale(color: TestColor) -> Bool { color.r > 160 and color.b > 160 }
pub fn is_blue(color: TestColor) -> Bool { color.b > 150 and color.b > color.r * 2 }

pub fn is_straw(color: TestColor) -> Bool {
  color.r > 100 and color.r > color.b and (color.r - color.g).abs() < 35
}
