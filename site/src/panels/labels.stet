// A name plate under each site. It's a button too, so that a keyboard can reach the site.
import ../hand
import ../plates
import ../pointer
import ../rules/network { Place }
import ../session
import ../viewport

// Below this, plates are small, and those of the shops and depots have their figure on a second
// line. A long one for Quay Market would run off the window's edge.
const least_scale_for_long_plates: F32 = 0.46

pub view Labels() {
  // The plates go when the GPU is lost, and one that's removed hears no blur.
  task drop_choice {
    on_exit(() => hand.lose_focus())
    await until false
  }

  task thin_out {
    restart on viewport.lens, hand.chosen, session.economy

    await next_draw()
    plates.thin_out(hand.chosen?.place())
  }

  <div class="labels" style.bottom="{viewport.lens.charts_height()}px">
    for place in Place.all { <Label place={place}/> }
  </div>
}

view Label(place: Place) {
  foot = viewport.lens.to_pixel(viewport.lens.atlas().foot(place))
  is_cramped = viewport.lens.scale() < least_scale_for_long_plates
  is_marked = session.economy.chain.at(place).has_new_habits()
  owes = session.economy.chain.owed_by(place)

  <button
    id="plate-{place.name}"
    class="plain"
    class.cramped={is_cramped}
    class.stacked={is_cramped and place.tier is :shop | :depot}
    class.crowded-out={plates.crowded_out.has(place)}
    class.marked={is_marked}
    style.left="{foot.x}px"
    style.top="{foot.y}px"
    on.focus={hand.choose(:site(place))}
    on.blur={hand.lose_focus()}
    on.click={pointer.tap(:site(place))}
  >
    <span class.sr-only={not viewport.lens.shows_names()}>"{place.title} "</span>
    if owes > 0 {
      <strong class="owes">"owes {owes.with_commas()}"</strong>
    } else {
      <strong>{session.economy.chain.at(place).office.stock.with_commas()}</strong>
    }
    if session.economy.is_shut(place) { <span class="shut">" shut"</span> }
    if is_marked {
      <span class="mark" role="img" aria-label="with changed habits"></span>
    }
  </button>
}
