import test_tabs { BrowserTab, css, wait }
import ./helpers/driving { click_on, click_on_map, open_undrawn, wide_map, wire }
import ./rules/network { Place }

with test_tabs

fn let_a_rush_play_out(tab: BrowserTab) {
  tab.click("4×")
  wait(8s)
}

fn advises(tab: BrowserTab, lesson: Lesson) -> Bool {
  tab.texts(css(".advice")) == [advice_for(lesson)]
}

test "a rush that's refused doesn't count as a rush over a wire" {
  set_time_limit(8m)
  tab = open_undrawn()
  for _ in 0..3 { click_on(tab, :corner_shop) }
  wire(tab, :corner_shop, :north_factory)
  click_on(tab, :corner_shop)
  expect tab.has_text(css(".toast"), "Corner Shop is as busy as it can be.")
  let_a_rush_play_out(tab)
  expect advises(tab, :wired_rush)
}

test "each piece of advice stays through every near miss, until it has been followed" {
  set_time_limit(8m)
  tab = open_undrawn()
  click_on(tab, :hill_depot)
  expect advises(tab, :rush)
  click_on(tab, :corner_shop)
  wait(1s)
  expect advises(tab, :watch)
  let_a_rush_play_out(tab)

  for (from, to) in [
    (Place.corner_shop, Place.south_factory),
    (:hill_depot, :north_factory),
    (:last_stop, :south_warehouse),
  ] {
    wire(tab, from, to)
    expect advises(tab, :wire)
  }

  // This completes a line that was strung in two parts.
  wire(tab, :hill_depot, :corner_shop)
  for place in [Place.hill_depot, :hill_stores] {
    click_on(tab, place)
    expect advises(tab, :wired_rush)
  }

  click_on(tab, :corner_shop)
  click_on_map(tab, wide_map.course(:north_factory, 0).at(0.5))
  expect advises(tab, :road)
  click_on_map(tab, wide_map.course(:fen_depot, 1).at(0.5))
  expect advises(tab, :books)
  tab.click("South")
  expect advises(tab, :books)
  for control in ["Books", "Whole firm: usual pace", "Last Stop: 3 days' cover"] {
    tab.click(control)
    expect advises(tab, :habit)
  }

  tab.click("Whole firm: patient pace")
  expect advises(tab, :roam)
}
