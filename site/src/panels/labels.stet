// A name plate under each site. It's a button too, so that a keyboard can reach the site.
import page
import shading { Vec2 }
import ../hand
import ../rules/network { Place }
import ../session
import ../viewport

// Below this, plates are small, and those of the shops and depots have their figure on a second
// line. A long one for Quay Market would run off the window's edge.
const least_scale_for_long_plates: F32 = 0.46

// The plates that are left out, since they'd lie on others.
pub var crowded_out: List<Place> = []

pub view Labels() {
  // The plates go when the GPU is lost, and one that's removed hears no blur.
  task drop_choice {
    on_exit(() => hand.lose_focus())
    await until false
  }

  // A map that has room for the names has room for every plate.
  task thin_out {
    restart on viewport.lens, hand.chosen, session.economy

    await next_draw()
    @crowded_out = if viewport.lens.shows_names() { [] } else { find_crowded_out() }
  }

  <div class="labels" style.bottom="{viewport.lens.charts_height()}px">
    for place in Place.all { <Label place={place}/> }
  </div>
}

// The chosen site's plate has the first call on its room.
fn find_crowded_out() -> List<Place> {
  var taken = List<page.Rect>(), left_out = List<Place>()
  for place in Place.all.sorted_by(place => place != hand.chosen?.place()) {
    boxes = boxes_of(place)
    if boxes.any(box => taken.any(other => other.overlaps(box))) {
      left_out.push(place)
    } else {
      taken.extend(boxes)
    }
  }

  left_out
}

// A plate, its sign and its mark, less the edges that another may overlap without hiding anything.
fn boxes_of(place: Place) -> List<page.Rect> {
  ["", " .shut", " .mark"].filter_map(part => page.rect("#plate-{place.name}{part}")).map(box => {
    page.Rect { x: box.x + 1.0, y: box.y + 1.0, width: box.width - 2.0, height: box.height - 2.0 }
  })
}

// The site whose plate is under a pixel. A plate's size depends on its text, so this asks the
// browser. Later plates cover earlier ones.
pub fn place_under(pixel: Vec2) -> Place? {
  Place.all.last_where(place => {
    plate = page.rect("#plate-{place.name}:not(.crowded-out)") else return false
    0.0 <= F64(pixel.x) - plate.x <= plate.width and 0.0 <= F64(pixel.y) - plate.y <= plate.height
  })
}

view Label(place: Place) {
  foot = viewport.lens.to_pixel(viewport.lens.atlas().foot(place))
  is_cramped = viewport.lens.scale() < least_scale_for_long_plates
  is_marked = session.economy.chain.at(place).has_new_habits()
  owes = session.economy.chain.owed_by(place)

  <button
    id="plate-{place.name}"
    class="plain"
    class.cramped={is_cramped}
    class.stacked={is_cramped and place.tier is :shop | :depot}
    class.crowded-out={@crowded_out.has(place)}
    class.marked={is_marked}
    style.left="{foot.x}px"
    style.top="{foot.y}px"
    on.focus={hand.choose(:site(place))}
    on.blur={hand.lose_focus()}
    on.click={hand.tap(:site(place))}
  >
    <span class.sr-only={not viewport.lens.shows_names()}>"{place.title} "</span>
    if owes > 0 {
      <strong class="owes">"owes {owes.with_commas()}"</strong>
    } else {
      <strong>{session.economy.chain.at(place).office.stock.with_commas()}</strong>
    }
    if session.economy.is_shut(place) { <span class="shut">" shut"</span> }
    if is_marked {
      <span class="mark" role="img" aria-label="with changed habits"></span>
    }
  </button>
}
