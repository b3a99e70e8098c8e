// What the cards say.
import shading { vec2 }
import test_tabs { BrowserTab, css, wait }
import ../helpers/driving { click_on, open_undrawn, plate, point_on, point_on_map, wide_map, wire }
import ../helpers/reading { card_figures, card_notes, card_title, has_card, plate_texts }
import ../rules/economy { Economy }

with test_tabs

// The card's reasoning and its habits, once its sum has been checked.
fn explanation(tab: BrowserTab, parts: Int) -> List<Text> {
  tab.focus(plate(:corner_shop))
  [_, forecast, wanted, owes, stock, ordered, _, order] =
    card_figures(tab) else panic("it has eight figures")
  gap = wanted + owes - stock - ordered
  expect gap > 16 and order == forecast + gap / parts
  card_notes(tab)[..2].map(words => words.replace("\n", " "))
}

test "a card names a new habit at once, and explains each order by the pace that placed it" {
  set_time_limit(8m)
  tab = open_undrawn()
  tab.press_in(plate(:corner_shop), "enter")
  wait(1s)
  by_quarter = "That's its forecast, plus a quarter of the gap."
  expect explanation(tab, 4) == [by_quarter, "Habits: usual pace, 3 days' cover"]

  for control in ["Books", "Corner Shop: patient pace", "Corner Shop: 5 days' cover"] {
    tab.click(control)
  }

  habits = "Habits: patient pace, 5 days' cover"
  expect explanation(tab, 4) == [by_quarter, "{habits} Today: usual pace, 3.0 days' cover"]
  wait(800ms)
  expect explanation(tab, 8) == [
    "That's its forecast, plus an eighth of the gap.",
    "{habits} Today: patient pace, 3.1 days' cover",
  ]

  tab.click("Corner Shop: hasty pace")
  tab.click("Corner Shop: 3 days' cover")
  wait(800ms)
  expect explanation(tab, 2)
    == ["That's its forecast, plus half of the gap.", "Habits: hasty pace, 3 days' cover"]
}

test "pointing at a site shows the sum behind its order, and at a road shows what's on it" {
  set_time_limit(8m)
  tab = open_undrawn()
  depot = Economy.opening().chain.at(:quay_depot)
  point_on(tab, :quay_depot)
  expect card_title(tab) == "Quay Depot"
  [heard, forecast, wanted, owes, stock, ordered, gap, order] =
    card_figures(tab) else panic("a site's card has eight figures")
  expect (heard, stock) == (depot.office.heard, depot.office.stock)
  expect tab.is_visible("= short by") and gap == wanted + owes - stock - ordered
  expect order == forecast + gap / 4

  point_on(tab, :south_factory)
  expect tab.is_visible("= too many by") and card_figures(tab).last() == 0

  point_on_map(tab, wide_map.course(:quay_depot, 1).at(0.5))
  expect card_figures(tab) == [depot.road.slips.load, 0, depot.road.trucks.load]
  expect card_figures(tab).sum() == ordered + order
  expect card_notes(tab)
    == ["Slips take 3 days, and crates take 4.", "Click for a paved road: 5 days there and back."]

  wire(tab, :quay_depot, :south_warehouse)
  point_on_map(tab, wide_map.wire(:quay_depot).at(0.5))
  expect card_figures(tab) == [heard, order]

  point_on_map(tab, vec2(1200, 415))
  expect not has_card(tab)
}

test "in a shortage, the cards and the plate show what's owed, and to whom" {
  set_time_limit(8m)
  tab = open_undrawn()
  var expected = Economy.opening()
  for _ in 0..3 {
    click_on(tab, :corner_shop)
    expect expected.start_rush(:corner_shop)
  }

  wait(6s)
  for _ in 0..7 { expected.pass_day() }
  (office, road) = (expected.chain.at(:hill_depot).office, expected.chain.at(:corner_shop).road)
  (plan, debt) = (office.plan, expected.chain.owed_by(:hill_depot))
  expect tab.is_visible("Day 177") and 0 < road.owed < debt
  expect plate_texts(tab)[8] == "Hill Depot owes {debt}"

  point_on(tab, :hill_depot)
  gap = plan.wanted + debt - plan.on_order
  expect card_figures(tab) == [
    office.heard,
    plan.forecast,
    plan.wanted,
    debt,
    0,
    plan.on_order,
    gap,
    plan.forecast + gap / 4,
  ]

  point_on_map(tab, wide_map.course(:corner_shop, 1).at(0.5))
  expect card_figures(tab) == [road.slips.load, road.owed, road.trucks.load]
}

test "a production line's card offers no click, and R and W do nothing there" {
  set_time_limit(8m)
  tab = open_undrawn()
  tab.click("Pause")
  tab.press_in(plate(:north_factory), "c")
  expect card_title(tab) == "Production line to North Factory" and card_figures(tab) == [78, 0, 310]
  expect card_notes(tab) == ["Slips take 1 day, and crates take 4."]
  before = tab.screen()
  for key in ["r", "w"] {
    tab.press(key)
    expect tab.screen() == before and tab.count(css(".toast")) == 0
  }

  // A wire's card would come next.
  tab.press("c")
  expect card_title(tab) == "North Factory"
}

test "a site that has too many orders less than its forecast, and in a glut it orders none" {
  set_time_limit(8m)
  tab = open_undrawn()
  tab.click("Pause")
  tab.focus(plate(:north_factory))
  expect tab.is_visible("= too many by")
    and card_figures(tab)[1] == 79
    and card_figures(tab)[6..] == [6, 78]
  expect card_notes(tab)[0] == "That's its forecast, less a quarter of the excess."
  tab.focus(plate(:south_factory))
  expect tab.is_visible("= too many by") and card_figures(tab)[6..] == [396, 0]
  expect card_notes(tab)[0] == "It's waiting for the glut to clear."
}
