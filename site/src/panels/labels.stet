// A name plate under each site. It's a button too, so that a keyboard can reach the site.
import page
import ../hand
import ../rules/network { Place }
import ../session

// Below this, plates are small, and those of the shops and depots have their figure on a second
// line. A long one for Quay Market would run off the window's edge.
const least_scale_for_long_plates: F32 = 0.46

pub view Labels() {
  <div class="labels" style.bottom="{hand.lens.charts_height()}px">
    for place in Place.all { <Label place={place}/> }
  </div>
}

// The site whose plate is under the pointer. A plate's size depends on its text, so this asks the
// browser. Later plates cover earlier ones.
pub fn place_under(event: PointerEvent) -> Place? {
  Place.all.last_where(place => {
    plate = page.rect("#plate-{place.name}") else return false
    0.0 <= event.client_x - plate.x <= plate.width
      and 0.0 <= event.client_y - plate.y <= plate.height
  })
}

view Label(place: Place) {
  foot = hand.lens.to_pixel(hand.lens.atlas().foot(place))
  is_cramped = hand.lens.scale() < least_scale_for_long_plates
  is_marked = session.economy.chain.at(place).has_new_habits()
  owes = session.economy.chain.owed_by(place)

  <button
    id="plate-{place.name}"
    class="plain"
    class.cramped={is_cramped}
    class.stacked={is_cramped and place.tier is :shop | :depot}
    class.marked={is_marked}
    style.left="{foot.x}px"
    style.top="{foot.y}px"
    on.focus={hand.choose(:site(place))}
    on.blur={hand.lose_focus()}
    on.click={hand.tap(:site(place))}
  >
    <span class.sr-only={not hand.lens.shows_names()}>"{place.title} "</span>
    if owes > 0 {
      <strong class="owes">"owes {owes.with_commas()}"</strong>
    } else {
      <strong>{session.economy.chain.at(place).office.stock.with_commas()}</strong>
    }
    if session.economy.is_shut(place) { <span class="shut">" shut"</span> }
    if is_marked {
      <span class="mark" role="img" aria-label="with changed habits"></span>
    }
  </button>
}
