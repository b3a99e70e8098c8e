import shading { direction, vec2 }
import test_tabs { BrowserTab, TestColor, css, open_tab, wait }
import ./helpers/driving {
  click_on, click_on_map, desk, open_undrawn, open_world, plate, point_on, point_on_map,
  pull_on_map, skip, tap_at, wide_map, wire,
}
import ./helpers/looking {
  color_at_pixel, color_on_map, colors_along, is_blue, is_pale, is_red, is_straw, looks_like,
  shows_near,
}
import ./helpers/reading {
  card_figures, card_notes, card_title, has_card, plate_boxes, plate_texts,
}
import ./map/lens { Lens }
import ./rules/economy { Economy }
import ./rules/history { Stage, swing }
import ./rules/network { Place, Scope }

with test_tabs

const brick = 0xb9644c
const dirt = 0x6a5d4a
const wood = 0xf2b04e
const paper = 0xf6f1e4
const pink = 0xff7ad0
const red = 0xf0434f
const green = 0xa6f25c
const lilac = 0xc9a8ff

test "the map has a river, roads and each kind of building" {
  set_time_limit(8m)
  tab = open_world()
  expect shows_near(tab, vec2(900, 404), 0x1b3d58)
  expect shows_near(tab, wide_map.course(:fen_grocer, 1).at(0.62), dirt)
  expect shows_near(tab, vec2(290, 68), 0xe2574c)
  expect shows_near(tab, vec2(608, 114), brick)
  expect shows_near(tab, vec2(1010, 203), 0x5f7c92)
  expect shows_near(tab, vec2(1466, 212), brick)
}

test "a tall window turns the chain to run downward" {
  set_time_limit(8m)
  phone = Lens { window: vec2(600, 1200) }
  tab = open_world(phone)
  expect looks_like(color_at_pixel(tab, phone.to_pixel(vec2(364, 874))), 0x5f7c92)
}

test "the picture comes back after the GPU is lost" {
  set_time_limit(8m)
  tab = open_world()
  tab.lose_gpu(missing_for: 1s)
  wait(2400ms)
  expect shows_near(tab, vec2(1466, 212), brick)
}

test "a browser with no GPU is told so" {
  expect open_tab("/").is_visible("This page needs a browser with WebGPU.")
}

// The colors across a factory's ring chart, where its pen was on this day.
fn ring_colors(tab: BrowserTab, factory: Place, day: F32) -> List<TestColor> {
  (center, outward) = (wide_map.center(factory), direction((day * 6 - 90).to_radians()))
  colors_along(tab, center + outward * 48, center + outward * 144, 24)
}

test "a ring chart shows a thin red famine and a thick blue flood, and grows" {
  set_time_limit(8m)
  tab = open_world()

  // The south's rush began on day 138, and the north is calm.
  famine = ring_colors(tab, :south_factory, 154).count(is_red)
  flood = ring_colors(tab, :south_factory, 164).count(is_blue)
  expect famine >= 2 and flood > 2 * famine
  expect not ring_colors(tab, :north_factory, 164)[12..].any(is_blue)

  // The pen's arm is thinner than a pixel, so only some of the samples land on it.
  expect ring_colors(tab, :north_factory, 170.31).count(is_pale) >= 4
  expect ring_colors(tab, :north_factory, 168).count(is_pale) == 0

  before = ring_colors(tab, :north_factory, 176).count(is_straw)
  skip(tab, 8s)
  expect ring_colors(tab, :north_factory, 176).count(is_straw) >= before + 4
}

test "slips travel up a road while crates travel down it" {
  set_time_limit(8m)
  tab = open_world()
  road = wide_map.course(:fen_grocer, 1)
  (on_truck, beside_road) = (vec2(0, -8), vec2(0, 14))

  // A quarter of a second is 0.31 of a day. Slips take three days, and trucks take four.
  expect shows_near(tab, road.at(1.31 / 3) + beside_road, paper)
  expect shows_near(tab, road.at(1 - 1.31 / 4) + on_truck, wood)
  wait(300ms)
  expect shows_near(tab, road.at(1.69 / 3) + beside_road, paper)
  expect shows_near(tab, road.at(1 - 1.69 / 4) + on_truck, wood)
  expect not shows_near(tab, road.at(1 - 1.31 / 4) + on_truck, wood)
}

test "a flooded factory has a tall heap and a blue glow, and its works have stopped smoking" {
  set_time_limit(8m)
  tab = open_world()
  (north, south) = (wide_map.center(:north_factory), wide_map.center(:south_factory))
  expect shows_near(tab, south - vec2(0, 185), wood)
  expect color_on_map(tab, south + vec2(120, 120)).b
    > color_on_map(tab, north + vec2(120, 120)).b + 40
  expect shows_near(tab, north - vec2(0, 161), wood)
  expect not shows_near(tab, north - vec2(0, 185), wood)
  expect color_on_map(tab, wide_map.works(:north_factory) + vec2(13, -68)).r > 90
  expect color_on_map(tab, wide_map.works(:south_factory) + vec2(13, -68)).r < 60
}

test "a click on a shop brings a crowd, then a queue and pink slips, and then debts at the factory" {
  set_time_limit(8m)
  tab = open_world()
  shop = wide_map.center(:corner_shop)
  (pavement, head_of_queue) = (shop - vec2(73, 0), shop + vec2(-31, -44))
  factory_yard = wide_map.center(:north_factory) - vec2(0, 153)
  invitation = shop + vec2(57, 6)
  expect shows_near(tab, invitation, pink) and not shows_near(tab, pavement, pink, pixels: 6)
  for _ in 0..3 { click_on(tab, :corner_shop) }
  skip(tab, 100ms)
  expect shows_near(tab, pavement, pink, pixels: 6) and not shows_near(tab, invitation, pink)
  expect not shows_near(tab, head_of_queue, red) and not shows_near(tab, factory_yard, red)

  // It's then halfway through day 174.
  skip(tab, 3250ms)
  expect shows_near(tab, head_of_queue, red)
  expect shows_near(tab, wide_map.course(:corner_shop, 1).at(0.5) + vec2(-3, 18), pink)
  skip(tab, 8s)
  expect shows_near(tab, factory_yard, red, pixels: 4)
}

test "clicks on a track pave it, and then straighten it into a highway" {
  set_time_limit(8m)
  tab = open_world()
  straight = wide_map.course(:fen_depot, 0)
  click_on_map(tab, straight.at(0.5))
  skip(tab, 800ms)
  expect shows_near(tab, wide_map.course(:fen_depot, 0.45).at(0.35), 0x59646e)
  click_on_map(tab, straight.at(0.5))
  skip(tab, 800ms)
  expect shows_near(tab, straight.at(0.55), 0x272e3a)
  expect not shows_near(tab, wide_map.course(:fen_depot, 1).at(0.55), dirt)
  expect shows_near(tab, wide_map.course(:quay_depot, 1).at(0.55), dirt)
}

test "a highway's traffic stays as far along when it becomes a track, and goes on from there" {
  set_time_limit(8m)
  tab = open_undrawn()
  (highway, track) = (wide_map.course(:north_warehouse, 0), wide_map.course(:north_warehouse, 1))
  (on_truck, beside_road) = (vec2(0, -12), vec2(0, 20))
  for _ in 0..2 { click_on_map(tab, highway.at(0.5)) }

  // It's then 0.81 of the way through a day. Slips take one day, and trucks take two.
  wait(2250ms)
  tab.click("Pause")
  skip(tab, 100ms)
  expect shows_near(tab, highway.at(0.81) + beside_road, paper)
  expect shows_near(tab, highway.at(1 - 0.81 / 2) + on_truck, wood)

  click_on_map(tab, highway.at(0.3))
  skip(tab, 800ms)
  expect card_title(tab) == "Winding track to North Warehouse"
  expect shows_near(tab, track.at(0.81) + beside_road, paper)
  expect shows_near(tab, track.at(1 - 0.81 / 2) + on_truck, wood)

  // A day later, the slip has 1.19 of its 2.19 days to go, and the truck has 2.19 of its 3.19.
  tab.click("Play")
  skip(tab, 800ms)
  expect shows_near(tab, track.at(0.9) + beside_road, paper)
  expect shows_near(tab, track.at(0.41) + on_truck, wood)
  expect not shows_near(tab, track.at(0.81) + beside_road, paper)

  // Starting over forgets all that. An eighth of a day later, the first slip is at 2.13 of 3 days.
  tab.click("Start over")
  skip(tab, 100ms)
  expect shows_near(tab, track.at(2.13 / 3) + beside_road, paper)
  expect not shows_near(tab, track.at(0.91) + beside_road, paper)
}

test "the wheel zooms in on what's under the pointer, by up to five times" {
  set_time_limit(8m)
  tab = open_world()
  middle = desk.window / 2
  heap = middle + (desk.to_pixel(vec2(1020, 509)) - middle) * 5
  expect not looks_like(color_at_pixel(tab, heap), wood)
  tab.set_gpu_drawing(false)
  for _ in 0..12 { tab.scroll_by(css("canvas"), 0.0, -240.0) }
  skip(tab, 100ms)
  expect looks_like(color_at_pixel(tab, heap), wood)
}

test "a drag wires every road between two sites, and a click cuts one wire" {
  set_time_limit(8m)
  tab = open_world()
  warehouse = wide_map.center(:north_warehouse)
  pull_on_map(tab, wide_map.center(:corner_shop), warehouse)
  skip(tab, 100ms)
  expect shows_near(tab, warehouse + vec2(0, 112), green)
  expect not shows_near(tab, wide_map.center(:south_warehouse) + vec2(0, 112), green)

  tab.pointer_up()
  skip(tab, 100ms)
  spots =
    [Place.corner_shop, :hill_depot, :north_warehouse].map(buyer => wide_map.wire(buyer).at(0.25))
  expect spots.map(spot => shows_near(tab, spot, green)) == [true, true, false]

  // The spark is 0.69 of the way up its wire.
  skip(tab, 100ms)
  expect shows_near(tab, wide_map.wire(:hill_depot).at(0.69), paper)

  click_on_map(tab, wide_map.wire(:corner_shop).at(0.5))
  skip(tab, 100ms)
  expect spots.map(spot => shows_near(tab, spot, green)) == [false, true, false]
}

test "a site whose habits have been changed is ringed" {
  set_time_limit(8m)
  tab = open_undrawn()
  for control in ["Books", "Hill Depot: 5 days' cover", "Books"] { tab.click(control) }
  skip(tab, 100ms)
  expect shows_near(tab, wide_map.center(:hill_depot) + vec2(54, -54), lilac)
  expect not shows_near(tab, wide_map.center(:ferry_depot) + vec2(54, -54), lilac)
}

test "a wire to the other firm is refused" {
  set_time_limit(8m)
  tab = open_world()
  wire(tab, :corner_shop, :fen_depot)
  expect tab.has_text(css(".toast"), "Fen Depot isn't upstream or downstream of Corner Shop.")
}

// How many of a dozen pixels are pink, across the days on which a chart's rush peaked.
fn pink_in_chart(tab: BrowserTab, column: Int, height: F32) -> Int {
  pixels = List.filled_by(12, k => vec2(F32(column * 240 + 120 + k * 6), 729 - height))
  pixels.count(pixel => looks_like(color_at_pixel(tab, pixel), pink))
}

test "the charts show one rush growing from stage to stage, and the whip's tip is down" {
  set_time_limit(8m)
  tab = open_world()
  expect pink_in_chart(tab, 0, 2) > 0 and pink_in_chart(tab, 0, 9) == 0
  expect pink_in_chart(tab, 2, 9) > 0 and pink_in_chart(tab, 2, 30) == 0
  expect pink_in_chart(tab, 4, 30) > 0
  expect List
    .filled_by(14, k => 752 + k)
    .any(y => looks_like(color_at_pixel(tab, vec2(1425, F32(y))), paper))

  days = Economy.opening().history.days[110..]
  swings = List.filled_by(5, stage => {
    surges = days.map(day => day.surge.at(Stage.all[stage], :both)).sorted()
    "Swing {surges[59] - surges[0]}"
  })

  expect tab.texts(css(".captions p"))[..5] == swings
}

test "the switch chooses whose charts, whip and peaks are shown, and changes nothing else" {
  set_time_limit(8m)
  tab = open_undrawn()
  tab.click("Pause")
  (history, world) = (Economy.opening().history, tab.texts(css(".labels, .ledger, .bills")))
  expect tab.texts(css(".scope [aria-pressed=true]")) == ["Both"]
  for (scope, shop) in [
    (Scope.south, "Mill Pantry"),
    (:both, "Mill Pantry"),
    (:north, "Elm Grocer"),
  ] {
    tab.click(scope.title)
    expect tab.has_text(css(".peaks"), "the rush at {shop}:")
    expect tab.texts(css(".captions p"))[..5]
      == Stage.all.map(stage => "Swing {swing(history.surges(stage, scope))}")
    expect tab.texts(css(".labels, .ledger, .bills")) == world
  }

  // The south's rush has gone from the charts, and the whip's tip is level with its handle.
  skip(tab, 1s)
  expect pink_in_chart(tab, 2, 9) == 0 and pink_in_chart(tab, 4, 30) == 0
  expect List
    .filled_by(8, k => 725 + k)
    .any(y => looks_like(color_at_pixel(tab, vec2(1425, F32(y))), paper))
  tab.set_gpu_drawing(false)
  tab.click("South")
  skip(tab, 1s)
  expect pink_in_chart(tab, 2, 9) > 0 and pink_in_chart(tab, 4, 30) > 0
}

test "the ledger balances through a rush" {
  set_time_limit(8m)
  tab = open_undrawn()
  chain = Economy.opening().chain
  expect tab.texts(css(".ledger dt")) == ["crates made", "stored", "traveling", "sold"]
  expect ledger(tab) == [chain.made, chain.stored(), chain.traveling(), chain.sold()]
  click_on(tab, :corner_shop)
  for _ in 0..4 {
    wait(2s)
    [made, stored, traveling, sold] = ledger(tab) else panic("the ledger has four figures")
    expect made == stored + traveling + sold and sold > chain.sold()
  }
}

fn ledger(tab: BrowserTab) -> List<Int> {
  tab.texts(css(".ledger dd")).filter_map(figure => figure.replace(",", "").to_int())
}

test "the clock can be paused, hurried and started over" {
  set_time_limit(8m)
  tab = open_undrawn()
  wait(2s)
  tab.click("Pause")
  wait(2s)
  expect tab.is_visible("Day 172")
  tab.click("4×")
  tab.click("Play")
  wait(2s)
  expect tab.is_visible("Day 182")
  tab.click("Surprises")
  tab.click("Start over")
  expect tab.is_visible("Day 170") and not tab.is_checked("Surprises")
}

test "each site's plate has its stock, or else its debts" {
  set_time_limit(8m)
  tab = open_undrawn()
  var expected = Economy.opening()
  for _ in 0..3 {
    click_on(tab, :corner_shop)
    expect expected.start_rush(:corner_shop)
  }

  wait(2800ms)
  for _ in 0..3 { expected.pass_day() }
  plates = plate_texts(tab)
  expect plates[0] == "Corner Shop owes {expected.chain.at(:corner_shop).till.waiting}"
  expect plates[15] == "South Factory {expected.chain.at(:south_factory).office.stock}"

  box = plate_boxes(tab)[15]
  foot = desk.to_pixel(vec2(1470, 792)).to_f64()
  expect box.x < foot.x < box.x + box.width and box.y < foot.y < box.y + box.height
}

test "pointing at a site shows the sum behind its order, and at a road shows what's on it" {
  set_time_limit(8m)
  tab = open_undrawn()
  depot = Economy.opening().chain.at(:quay_depot)
  point_on(tab, :quay_depot)
  expect card_title(tab) == "Quay Depot"
  [heard, forecast, wanted, owes, stock, ordered, gap, order] =
    card_figures(tab) else panic("a site's card has eight figures")
  expect (heard, stock) == (depot.office.heard, depot.office.stock)
  expect tab.is_visible("= short by") and gap == wanted + owes - stock - ordered
  expect order == forecast + gap / 4

  point_on(tab, :south_factory)
  expect tab.is_visible("= too many by") and card_figures(tab).last() == 0

  point_on_map(tab, wide_map.course(:quay_depot, 1).at(0.5))
  expect card_figures(tab) == [depot.road.slips.load, 0, depot.road.trucks.load]
  expect card_figures(tab).sum() == ordered + order
  expect card_notes(tab)
    == ["Slips take 3 days, and crates take 4.", "Click for a paved road: 5 days there and back."]

  wire(tab, :quay_depot, :south_warehouse)
  point_on_map(tab, wide_map.wire(:quay_depot).at(0.5))
  expect card_figures(tab) == [heard, order]

  point_on_map(tab, vec2(1200, 415))
  expect not has_card(tab)
}

test "in a shortage, the cards and the plate show what's owed, and to whom" {
  set_time_limit(8m)
  tab = open_undrawn()
  var expected = Economy.opening()
  for _ in 0..3 {
    click_on(tab, :corner_shop)
    expect expected.start_rush(:corner_shop)
  }

  wait(6s)
  for _ in 0..7 { expected.pass_day() }
  (office, road) = (expected.chain.at(:hill_depot).office, expected.chain.at(:corner_shop).road)
  (plan, debt) = (office.plan, expected.chain.owed_by(:hill_depot))
  expect tab.is_visible("Day 177") and 0 < road.owed < debt
  expect plate_texts(tab)[8] == "Hill Depot owes {debt}"

  point_on(tab, :hill_depot)
  gap = plan.wanted + debt - plan.on_order
  expect card_figures(tab) == [
    office.heard,
    plan.forecast,
    plan.wanted,
    debt,
    0,
    plan.on_order,
    gap,
    plan.forecast + gap / 4,
  ]

  point_on_map(tab, wide_map.course(:corner_shop, 1).at(0.5))
  expect card_figures(tab) == [road.slips.load, road.owed, road.trucks.load]
}

test "the advice leads from a rush to wires and roads, and the peaks are reported" {
  set_time_limit(8m)
  tab = open_undrawn()
  expect tab.has_text(css(".advice"), "Click the Corner Shop")
  click_on(tab, :corner_shop)
  expect tab.has_text(css(".advice"), "Follow the pink slips")

  var expected = Economy.opening()
  expect expected.start_rush(:corner_shop)
  for _ in 0..40 { expected.pass_day() }
  peaks =
    (expected.latest_ripple(:both) else panic("a rush has begun")).peaks.map(peak => peak.extra)
  tab.click("4×")
  wait(8s)
  expect tab.texts(css(".peaks")) == [
    "Daily peaks since the rush at Corner Shop: customers +11 → shop +{peaks[0]}"
      + " → depot +{peaks[1]} → warehouse +{peaks[2]} → factory +{peaks[3]}",
  ]

  expect tab.has_text(css(".advice"), "Drag a wire")
  wire(tab, :corner_shop, :north_factory)
  click_on(tab, :last_stop)
  expect tab.has_text(css(".advice"), "a shop that has a wire")
  click_on(tab, :corner_shop)
  expect tab.has_text(css(".advice"), "Click a road")
  click_on_map(tab, wide_map.course(:fen_depot, 1).at(0.5))
  expect tab.has_text(css(".advice"), "open the Books")
}

test "the keyboard can start a rush, rebuild a road, wire it and open the help" {
  set_time_limit(8m)
  tab = open_undrawn()
  tab.focus(plate(:hill_stores))
  expect card_title(tab) == "Hill Stores"
  for key in ["enter", "r", "w", "p"] { tab.press(key) }
  expect tab.has_text(css(".peaks"), "the rush at Hill Stores") and tab.is_visible("Play")
  point_on_map(tab, wide_map.course(:hill_stores, 0).at(0.5))
  expect card_title(tab) == "Paved road to Hill Stores"
  point_on_map(tab, wide_map.wire(:hill_stores).at(0.5))
  expect card_title(tab) == "Wire from Hill Stores"
  tab.press("w")
  point_on_map(tab, wide_map.wire(:hill_stores).at(0.45))
  expect not tab.is_visible("Wire from Hill Stores")

  tab.press("?")
  expect tab.has_text(css("dialog"), "This is the bullwhip effect.")
  tab.click("Back to the map")
  expect tab.count(css("dialog")) == 0
}

test "on a phone, a finger starts a rush even if it's a little off, and two fingers zoom" {
  set_time_limit(8m)
  phone = Lens { window: vec2(390, 800) }
  tab = open_undrawn(phone)
  center = phone.to_pixel(phone.atlas().center(:last_stop))
  tap_at(tab, center + vec2(24, 0), within: "canvas")
  expect tab.has_text(css(".peaks"), "the rush at Last Stop") and not has_card(tab)

  // The Corner Shop and the Last Stop are 325 pixels apart, until the fingers spread fourfold.
  expect spread_of_shops(tab).is_near(325.0, 1.0)
  shop = center.to_f64()
  tab.finger_down(css("canvas"), shop.x, shop.y)
  tab.finger_down(css("canvas"), shop.x, shop.y + 50.0, finger: 2)
  tab.finger_move(css("canvas"), shop.x, shop.y + 200.0, finger: 2)
  expect spread_of_shops(tab).is_near(4.0 * 325.0, 4.0)
}

fn spread_of_shops(tab: BrowserTab) -> F64 {
  plates = plate_boxes(tab)
  (plates[7].x + plates[7].width / 2.0) - (plates[0].x + plates[0].width / 2.0)
}

test "after a wired rush, the chart shows the whip that there would have been" {
  set_time_limit(8m)
  tab = open_undrawn()
  wire(tab, :corner_shop, :north_factory)
  click_on(tab, :corner_shop)
  tab.click("4×")
  skip(tab, 10100ms)

  var expected = Economy.opening()
  expect expected.string_wire(:corner_shop, :north_factory) and expected.start_rush(:corner_shop)
  for _ in 0..50 { expected.pass_day() }
  real = swing(expected.history.surges(:factories, :both))
  untouched = swing(expected.history.untouched_surges(:factories, :both))
  expect real < untouched
  expect tab.texts(css(".captions p"))[4] == "Swing {real}, or {untouched} if left alone"

  // High in the factories' chart there's only the pale line.
  high = List.filled_by(60, k => color_at_pixel(tab, vec2(F32(1038 + k), 696)))
  expect high.any(color => color.g > 100) and not high.any(color => looks_like(color, pink))
}
