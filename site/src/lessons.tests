// The advice, and what moves it on.
import test_tabs { BrowserTab, css, wait }
import ./helpers/driving { click_on, click_on_map, open_undrawn, wide_map, wire }
import ./rules/economy { Economy }
import ./rules/network { Place }

with test_tabs

fn let_a_rush_play_out(tab: BrowserTab) {
  tab.click("4×")
  wait(8s)
}

fn advises(tab: BrowserTab, lesson: Lesson) -> Bool {
  tab.texts(css(".advice")) == [advice_for(lesson)]
}

test "a rush that's refused doesn't count as a rush over a wire" {
  set_time_limit(8m)
  tab = open_undrawn()
  for _ in 0..3 { click_on(tab, :corner_shop) }
  wire(tab, :corner_shop, :north_factory)
  click_on(tab, :corner_shop)
  expect tab.has_text(css(".toast"), "Corner Shop is as busy as it can be.")
  let_a_rush_play_out(tab)
  expect advises(tab, :wired_rush)
}

test "each piece of advice stays through every near miss, until it has been followed" {
  set_time_limit(8m)
  tab = open_undrawn()
  click_on(tab, :hill_depot)
  expect advises(tab, :rush)
  click_on(tab, :corner_shop)
  wait(1s)
  expect advises(tab, :watch)
  let_a_rush_play_out(tab)

  for (from, to) in [
    (Place.corner_shop, Place.south_factory),
    (:hill_depot, :north_factory),
    (:last_stop, :south_warehouse),
  ] {
    wire(tab, from, to)
    expect advises(tab, :wire)
  }

  // This completes a line that was strung in two parts.
  wire(tab, :hill_depot, :corner_shop)
  for place in [Place.hill_depot, :hill_stores] {
    click_on(tab, place)
    expect advises(tab, :wired_rush)
  }

  click_on(tab, :corner_shop)
  click_on_map(tab, wide_map.course(:north_factory, 0).at(0.5))
  expect advises(tab, :road)
  click_on_map(tab, wide_map.course(:fen_depot, 1).at(0.5))
  expect advises(tab, :books)
  tab.click("South")
  expect advises(tab, :books)
  for control in ["Books", "Whole firm: usual pace", "Last Stop: 3 days' cover"] {
    tab.click(control)
    expect advises(tab, :habit)
  }

  tab.click("Whole firm: patient pace")
  expect advises(tab, :roam)
}

test "the advice leads from a rush to wires and roads, and the peaks are reported" {
  set_time_limit(8m)
  tab = open_undrawn()
  expect tab.has_text(css(".advice"), "Click the Corner Shop")
  click_on(tab, :corner_shop)
  expect tab.has_text(css(".advice"), "Follow the pink slips")

  var expected = Economy.opening()
  expect expected.start_rush(:corner_shop)
  for _ in 0..40 { expected.pass_day() }
  peaks =
    (expected.latest_ripple(:both) else panic("a rush has begun")).peaks.map(peak => peak.extra)
  tab.click("4×")
  wait(8s)
  expect tab.texts(css(".peaks")) == [
    "Daily peaks since the rush at Corner Shop: customers +11 → shop +{peaks[0]}"
      + " → depot +{peaks[1]} → warehouse +{peaks[2]} → factory +{peaks[3]}",
  ]

  expect tab.has_text(css(".advice"), "Drag a wire")
  wire(tab, :corner_shop, :north_factory)
  click_on(tab, :last_stop)
  expect tab.has_text(css(".advice"), "a shop that has a wire")
  click_on(tab, :corner_shop)
  expect tab.has_text(css(".advice"), "Click a road")
  click_on_map(tab, wide_map.course(:fen_depot, 1).at(0.5))
  expect tab.has_text(css(".advice"), "open the Books")
}
