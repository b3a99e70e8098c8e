// Helpers that read back the page's text, and where its plates are.
import shading { Vec2, vec2 }
import test_tabs { BrowserTab, css }
import ../rules/network { Place }
import ./driving { wide_map }

// The shops whose plates say so.
pub fn shown_as_shut(tab: BrowserTab) -> List<Place> {
  Place.all.filter(place => tab.is_visible(css("#plate-{place.name} .shut")))
}

// The page's pixels for each unit of the wide map, going by its name plates.
pub fn scale_on_page(tab: BrowserTab) -> F32 {
  (first, last) = (foot_on_page(tab, :corner_shop), foot_on_page(tab, :south_factory))
  (last - first).length() / (wide_map.foot(:south_factory) - wide_map.foot(:corner_shop)).length()
}

// The point of the wide map that the page has at this pixel.
pub fn point_at_pixel(tab: BrowserTab, pixel: Vec2) -> Vec2 {
  wide_map.foot(:corner_shop) + (pixel - foot_on_page(tab, :corner_shop)) / scale_on_page(tab)
}

// This is how labels.css hangs a plate in a large window.
fn foot_on_page(tab: BrowserTab, place: Place) -> Vec2 {
  plate = tab.bounding_box(css("#plate-{place.name}"))
  vec2(F32(plate.x + plate.width * 0.5), F32(plate.y + plate.height * 0.45))
}
