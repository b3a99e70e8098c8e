// A card about whatever the pointer is on. For a site, it sets out the sum behind today's order.
import ../hand
import ../pointer
import ../rules/habits { Choice }
import ../rules/network { Place, supplier_of }
import ../rules/office { Plan }
import ../rules/road { rebuilt }
import ../rules/site { Site }
import ../session
import ../viewport

pub view Inspector() {
  // A card goes at the tap's click, which would otherwise land on whatever was beneath it. The tap
  // that brings a card up can end on it too, and that one doesn't count.
  var is_pressed = false

  target = hand.target else return
  place = target.place()

  <div
    role="presentation"
    on.pointerdown={@is_pressed = true}
    on.click={if replace(edit @is_pressed, false) { hand.put_card_away() }}
  >
    <aside
      aria-label="Details"
      class.broad={not viewport.lens.has_sidebar() or viewport.lens.has_books_in_sidebar()}
      class.below-map={not viewport.lens.has_sidebar()}
      class.solid={pointer.card_takes_taps}
    >
      match target {
        :site(_) => <SiteCard place={place}/>
        :road(_) => <RoadCard buyer={place}/>
        :wire(_) => <WireCard buyer={place}/>
      }
    </aside>
  </div>
}

view SiteCard(place: Place) {
  office = session.economy.chain.at(place).office
  plan = office.plan

  <hgroup>
    <h2>{place.title}</h2>
    if session.economy.shut_until(place) is some(day) {
      <p class="shut">"Opens on day {day.with_commas()}"</p>
    }
  </hgroup>
  <dl>
    <Figure label="Demand it heard today" crates={office.heard}/>
    <Figure label="Forecast for a day" crates={plan.forecast}/>
  </dl>
  <dl>
    <Figure label="Wants, here or on the way" crates={plan.wanted}/>
    <Figure label="+ owes" crates={plan.owes}/>
    <Figure label="− has in stock" crates={plan.stock}/>
    <Figure label="− has already ordered" crates={plan.on_order}/>
    <Figure
      label={if plan.shortfall() < 0 { "= too many by" } else { "= short by" }}
      crates={plan.shortfall().abs()}
    />
  </dl>
  <dl class="verdict"><Figure label="So it orders" crates={plan.order()}/></dl>
  <p>{reasoning(plan)}</p>
  <HabitsNote site={session.economy.chain.at(place)}/>
  <p class="hint">
    if place.tier == :shop { "Click to start a rush. " }
    "Drag from here to draw a wire."
  </p>
}

// The habits that have been chosen, and those behind today's order if they're not yet the same.
view HabitsNote(site: Site) {
  (pace, cover) = (site.habits.pace, site.habits.cover)
  (placed_at, aimed) = (site.office.plan.pace, site.office.aimed_cover)

  <p class="habits" class.changed={site.has_new_habits()}>
    "Habits: {Choice.pace(pace).words()}, {Choice.cover(cover).words()}"
    if (placed_at, aimed) != (pace, cover.days * 100) {
      <span>
        "Today: {Choice.pace(placed_at).words()}, {aimed / 100}.{aimed / 10 % 10} days' cover"
      </span>
    }
  </p>
}

fn reasoning(plan: Plan) -> Text {
  if plan.shortfall() >= 0 {
    return "That's its forecast, plus {plan.pace.share} of the gap."
  }

  if plan.order() > 0 {
    "That's its forecast, less {plan.pace.share} of the excess."
  } else {
    "It's waiting for the glut to clear."
  }
}

view RoadCard(buyer: Place) {
  supply = session.economy.chain.at(buyer).road
  (grade, next) = (supply.grade, rebuilt(supply.grade))

  <h2>"{grade.title} to {buyer.title}"</h2>
  <dl>
    <Figure label="Ordered on slips in the post" crates={supply.slips.load}/>
    <Figure label="Owed at the far end" crates={supply.owed}/>
    <Figure label="Crates on their way" crates={supply.trucks.load}/>
  </dl>
  <p>
    "Slips take {grade.slip_days.with_noun("day", "days")}, and crates take {grade.crate_days}."
  </p>
  if next != grade {
    <p class="hint">
      "Click for a {next.title.lower_ascii()}: {next.round_trip()} days there and back."
    </p>
  }
}

view WireCard(buyer: Place) {
  supplier = supplier_of(buyer) else return
  office = session.economy.chain.at(buyer).office

  <h2>"Wire from {buyer.title}"</h2>
  <dl>
    <Figure label="Demand on the wire" crates={office.heard}/>
    <Figure label="Order on today's slip" crates={office.plan.order()}/>
  </dl>
  <p>"{supplier.title} fills the slips, but forecasts from the wire."</p>
  <p class="hint">"Click to cut it."</p>
}

view Figure(label: Str, crates: Int) {
  <div><dt>{label}</dt><dd>{crates.with_commas()}</dd></div>
}
