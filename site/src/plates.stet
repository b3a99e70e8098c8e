// Where the name plates lie. A plate's size depends on its text, so this asks the browser.
// panels/labels.stet draws them.
import page
import shading { Vec2 }
import ./rules/network { Place }
import ./viewport

// The plates that are left out, since they'd lie on others.
pub var crowded_out: List<Place> = []

// The `favored` site's plate has the first call on its room. A map that has room for the names has
// room for every plate.
pub fn thin_out(favored: Place?) {
  @crowded_out = if viewport.lens.shows_names() { [] } else { find_crowded_out(favored) }
}

fn find_crowded_out(favored: Place?) -> List<Place> {
  var taken = List<page.Rect>(), left_out = List<Place>()
  for place in Place.all.sorted_by(place => place != favored) {
    boxes = boxes_of(place)
    if boxes.any(box => taken.any(other => other.overlaps(box))) {
      left_out.push(place)
    } else {
      taken.extend(boxes)
    }
  }

  left_out
}

// A plate, its sign and its mark, less the edges that another may overlap without hiding anything.
fn boxes_of(place: Place) -> List<page.Rect> {
  ["", " .shut", " .mark"].filter_map(part => page.rect("#plate-{place.name}{part}")).map(box => {
    page.Rect { x: box.x + 1.0, y: box.y + 1.0, width: box.width - 2.0, height: box.height - 2.0 }
  })
}

// The site whose plate is under a pixel. Later plates cover earlier ones.
pub fn place_under(pixel: Vec2) -> Place? {
  Place.all.last_where(place => {
    plate = page.rect("#plate-{place.name}:not(.crowded-out)") else return false
    0.0 <= F64(pixel.x) - plate.x <= plate.width and 0.0 <= F64(pixel.y) - plate.y <= plate.height
  })
}
