import shading { vec2 }
import test_tabs { BrowserTab, css, open_tab, wait }
import ./helpers/driving {
  click_on, click_on_map, desk, open_undrawn, open_world, plate, point_on, point_on_map, skip,
  tap_at, wide_map, wire,
}
import ./helpers/looking { brick, color_at_pixel, looks_like, shows_near, wood }
import ./helpers/reading {
  card_figures, card_notes, card_title, has_card, plate_boxes, plate_texts,
}
import ./map/lens { Lens }
import ./rules/economy { Economy }

with test_tabs

test "the picture comes back after the GPU is lost" {
  set_time_limit(8m)
  tab = open_world()
  tab.lose_gpu(missing_for: 1s)
  wait(2400ms)
  expect shows_near(tab, vec2(1466, 212), brick)
}

test "a browser with no GPU is told so" {
  expect open_tab("/").is_visible("This page needs a browser with WebGPU.")
}

test "the wheel zooms in on what's under the pointer, by up to five times" {
  set_time_limit(8m)
  tab = open_world()
  middle = desk.window / 2
  heap = middle + (desk.to_pixel(vec2(1020, 509)) - middle) * 5
  expect not looks_like(color_at_pixel(tab, heap), wood)
  tab.set_gpu_drawing(false)
  for _ in 0..12 { tab.scroll_by(css("canvas"), 0.0, -240.0) }
  skip(tab, 100ms)
  expect looks_like(color_at_pixel(tab, heap), wood)
}

test "a wire to the other firm is refused" {
  set_time_limit(8m)
  tab = open_world()
  wire(tab, :corner_shop, :fen_depot)
  expect tab.has_text(css(".toast"), "Fen Depot isn't upstream or downstream of Corner Shop.")
}

test "the ledger balances through a rush" {
  set_time_limit(8m)
  tab = open_undrawn()
  chain = Economy.opening().chain
  expect tab.texts(css(".ledger dt")) == ["crates made", "stored", "traveling", "sold"]
  expect ledger(tab) == [chain.made, chain.stored(), chain.traveling(), chain.sold()]
  click_on(tab, :corner_shop)
  for _ in 0..4 {
    wait(2s)
    [made, stored, traveling, sold] = ledger(tab) else panic("the ledger has four figures")
    expect made == stored + traveling + sold and sold > chain.sold()
  }
}

fn ledger(tab: BrowserTab) -> List<Int> {
  tab.texts(css(".ledger dd")).filter_map(figure => figure.replace(",", "").to_int())
}

test "the clock can be paused, hurried and started over" {
  set_time_limit(8m)
  tab = open_undrawn()
  wait(2s)
  tab.click("Pause")
  wait(2s)
  expect tab.is_visible("Day 172")
  tab.click("4×")
  tab.click("Play")
  wait(2s)
  expect tab.is_visible("Day 182")
  tab.click("Surprises")
  tab.click("Start over")
  expect tab.is_visible("Day 170") and not tab.is_checked("Surprises")
}

test "each site's plate has its stock, or else its debts" {
  set_time_limit(8m)
  tab = open_undrawn()
  var expected = Economy.opening()
  for _ in 0..3 {
    click_on(tab, :corner_shop)
    expect expected.start_rush(:corner_shop)
  }

  wait(2800ms)
  for _ in 0..3 { expected.pass_day() }
  plates = plate_texts(tab)
  expect plates[0] == "Corner Shop owes {expected.chain.at(:corner_shop).till.waiting}"
  expect plates[15] == "South Factory {expected.chain.at(:south_factory).office.stock}"

  box = plate_boxes(tab)[15]
  foot = desk.to_pixel(vec2(1470, 792)).to_f64()
  expect box.x < foot.x < box.x + box.width and box.y < foot.y < box.y + box.height
}

test "pointing at a site shows the sum behind its order, and at a road shows what's on it" {
  set_time_limit(8m)
  tab = open_undrawn()
  depot = Economy.opening().chain.at(:quay_depot)
  point_on(tab, :quay_depot)
  expect card_title(tab) == "Quay Depot"
  [heard, forecast, wanted, owes, stock, ordered, gap, order] =
    card_figures(tab) else panic("a site's card has eight figures")
  expect (heard, stock) == (depot.office.heard, depot.office.stock)
  expect tab.is_visible("= short by") and gap == wanted + owes - stock - ordered
  expect order == forecast + gap / 4

  point_on(tab, :south_factory)
  expect tab.is_visible("= too many by") and card_figures(tab).last() == 0

  point_on_map(tab, wide_map.course(:quay_depot, 1).at(0.5))
  expect card_figures(tab) == [depot.road.slips.load, 0, depot.road.trucks.load]
  expect card_figures(tab).sum() == ordered + order
  expect card_notes(tab)
    == ["Slips take 3 days, and crates take 4.", "Click for a paved road: 5 days there and back."]

  wire(tab, :quay_depot, :south_warehouse)
  point_on_map(tab, wide_map.wire(:quay_depot).at(0.5))
  expect card_figures(tab) == [heard, order]

  point_on_map(tab, vec2(1200, 415))
  expect not has_card(tab)
}

test "in a shortage, the cards and the plate show what's owed, and to whom" {
  set_time_limit(8m)
  tab = open_undrawn()
  var expected = Economy.opening()
  for _ in 0..3 {
    click_on(tab, :corner_shop)
    expect expected.start_rush(:corner_shop)
  }

  wait(6s)
  for _ in 0..7 { expected.pass_day() }
  (office, road) = (expected.chain.at(:hill_depot).office, expected.chain.at(:corner_shop).road)
  (plan, debt) = (office.plan, expected.chain.owed_by(:hill_depot))
  expect tab.is_visible("Day 177") and 0 < road.owed < debt
  expect plate_texts(tab)[8] == "Hill Depot owes {debt}"

  point_on(tab, :hill_depot)
  gap = plan.wanted + debt - plan.on_order
  expect card_figures(tab) == [
    office.heard,
    plan.forecast,
    plan.wanted,
    debt,
    0,
    plan.on_order,
    gap,
    plan.forecast + gap / 4,
  ]

  point_on_map(tab, wide_map.course(:corner_shop, 1).at(0.5))
  expect card_figures(tab) == [road.slips.load, road.owed, road.trucks.load]
}

test "the advice leads from a rush to wires and roads, and the peaks are reported" {
  set_time_limit(8m)
  tab = open_undrawn()
  expect tab.has_text(css(".advice"), "Click the Corner Shop")
  click_on(tab, :corner_shop)
  expect tab.has_text(css(".advice"), "Follow the pink slips")

  var expected = Economy.opening()
  expect expected.start_rush(:corner_shop)
  for _ in 0..40 { expected.pass_day() }
  peaks =
    (expected.latest_ripple(:both) else panic("a rush has begun")).peaks.map(peak => peak.extra)
  tab.click("4×")
  wait(8s)
  expect tab.texts(css(".peaks")) == [
    "Daily peaks since the rush at Corner Shop: customers +11 → shop +{peaks[0]}"
      + " → depot +{peaks[1]} → warehouse +{peaks[2]} → factory +{peaks[3]}",
  ]

  expect tab.has_text(css(".advice"), "Drag a wire")
  wire(tab, :corner_shop, :north_factory)
  click_on(tab, :last_stop)
  expect tab.has_text(css(".advice"), "a shop that has a wire")
  click_on(tab, :corner_shop)
  expect tab.has_text(css(".advice"), "Click a road")
  click_on_map(tab, wide_map.course(:fen_depot, 1).at(0.5))
  expect tab.has_text(css(".advice"), "open the Books")
}

test "the keyboard can start a rush, rebuild a road, wire it and open the help" {
  set_time_limit(8m)
  tab = open_undrawn()
  tab.focus(plate(:hill_stores))
  expect card_title(tab) == "Hill Stores"
  for key in ["enter", "r", "w", "p"] { tab.press(key) }
  expect tab.has_text(css(".peaks"), "the rush at Hill Stores") and tab.is_visible("Play")
  point_on_map(tab, wide_map.course(:hill_stores, 0).at(0.5))
  expect card_title(tab) == "Paved road to Hill Stores"
  point_on_map(tab, wide_map.wire(:hill_stores).at(0.5))
  expect card_title(tab) == "Wire from Hill Stores"
  tab.press("w")
  point_on_map(tab, wide_map.wire(:hill_stores).at(0.45))
  expect not tab.is_visible("Wire from Hill Stores")

  tab.press("?")
  expect tab.has_text(css("dialog"), "This is the bullwhip effect.")
  tab.click("Back to the map")
  expect tab.count(css("dialog")) == 0
}

test "on a phone, a finger starts a rush even if it's a little off, and two fingers zoom" {
  set_time_limit(8m)
  phone = Lens { window: vec2(390, 800) }
  tab = open_undrawn(phone)
  center = phone.to_pixel(phone.atlas().center(:last_stop))
  tap_at(tab, center + vec2(24, 0), within: "canvas")
  expect tab.has_text(css(".peaks"), "the rush at Last Stop") and not has_card(tab)

  // The Corner Shop and the Last Stop are 325 pixels apart, until the fingers spread fourfold.
  expect spread_of_shops(tab).is_near(325.0, 1.0)
  shop = center.to_f64()
  tab.finger_down(css("canvas"), shop.x, shop.y)
  tab.finger_down(css("canvas"), shop.x, shop.y + 50.0, finger: 2)
  tab.finger_move(css("canvas"), shop.x, shop.y + 200.0, finger: 2)
  expect spread_of_shops(tab).is_near(4.0 * 325.0, 4.0)
}

fn spread_of_shops(tab: BrowserTab) -> F64 {
  plates = plate_boxes(tab)
  (plates[7].x + plates[7].width / 2.0) - (plates[0].x + plates[0].width / 2.0)
}
