// Helpers that read back the page's text, and where its plates are.
import shading { Vec2, vec2 }
import test_tabs { BoundingBox, BrowserTab, css }
import ../rules/network { Firm, Place }
import ./driving { plate, wide_map }

pub fn has_card(tab: BrowserTab) -> Bool { tab.count(css("aside")) > 0 }
pub fn card_box(tab: BrowserTab) -> BoundingBox { tab.bounding_box(css("aside")) }
pub fn card_notes(tab: BrowserTab) -> List<Text> { tab.texts(css("aside p")) }

// This is empty if there's no card.
pub fn card_title(tab: BrowserTab) -> Text { tab.texts(css("aside h2")).join("") }

pub fn card_figures(tab: BrowserTab) -> List<Int> {
  tab.texts(css("aside dd")).filter_map(figure => figure.to_int())
}

// These are in the order of `Place.all`.
pub fn plate_texts(tab: BrowserTab) -> List<Text> { tab.texts(css(".labels button")) }

pub fn plate_boxes(tab: BrowserTab) -> List<BoundingBox> {
  tab.bounding_boxes(css(".labels button"))
}

// The shops whose plates say so.
pub fn shown_as_shut(tab: BrowserTab) -> List<Place> {
  Place.all.filter(place => tab.is_visible(plate(place, " .shut")))
}

// The page's pixels for each unit of the wide map, going by its name plates.
pub fn scale_on_page(tab: BrowserTab) -> F32 {
  (first, last) = (foot_on_page(tab, :corner_shop), foot_on_page(tab, :south_factory))
  (last - first).length() / (wide_map.foot(:south_factory) - wide_map.foot(:corner_shop)).length()
}

// The point of the wide map that the page has at this pixel.
pub fn point_at_pixel(tab: BrowserTab, pixel: Vec2) -> Vec2 {
  wide_map.foot(:corner_shop) + (pixel - foot_on_page(tab, :corner_shop)) / scale_on_page(tab)
}

// This is how labels.css hangs a plate in a large window.
fn foot_on_page(tab: BrowserTab, place: Place) -> Vec2 {
  box = tab.bounding_box(plate(place))
  vec2(F32(box.x + box.width * 0.5), F32(box.y + box.height * 0.45))
}

pub fn bill_of(tab: BrowserTab, firm: Firm) -> List<Text> {
  tab.texts(css("#bill-{firm.name} :is(dt, dd)"))
}

// The title of the tab that the books are open at, which is empty if they're closed.
pub fn open_books(tab: BrowserTab) -> Text {
  tab.texts(css("#books [aria-selected=true]")).join("")
}
