// What the GPU draws on the map, read back from its pixels.
import shading { direction, vec2 }
import test_tabs { BrowserTab, TestColor, wait }
import ./helpers/driving {
  click_on, click_on_map, open_undrawn, open_world, pull_on_map, skip, wide_map,
}
import ./helpers/looking {
  brick, color_at_pixel, color_on_map, colors_along, dirt, green, is_blue, is_pale, is_red,
  is_straw, lilac, looks_like, paper, pink, red, shows_near, wood,
}
import ./helpers/reading { card_title }
import ./map/lens { Lens }
import ./rules/network { Place }

with test_tabs

test "the map has a river, roads and each kind of building" {
  set_time_limit(8m)
  tab = open_world()
  expect shows_near(tab, vec2(900, 404), 0x1b3d58)
  expect shows_near(tab, wide_map.course(:fen_grocer, 1).at(0.62), dirt)
  expect shows_near(tab, vec2(290, 68), 0xe2574c)
  expect shows_near(tab, vec2(608, 114), brick)
  expect shows_near(tab, vec2(1010, 203), 0x5f7c92)
  expect shows_near(tab, vec2(1466, 212), brick)
}

test "a tall window turns the chain to run downward" {
  set_time_limit(8m)
  phone = Lens { window: vec2(600, 1200) }
  tab = open_world(phone)
  expect looks_like(color_at_pixel(tab, phone.to_pixel(vec2(364, 874))), 0x5f7c92)
}

// The colors across a factory's ring chart, where its pen was on this day.
fn ring_colors(tab: BrowserTab, factory: Place, day: F32) -> List<TestColor> {
  (center, outward) = (wide_map.center(factory), direction((day * 6 - 90).to_radians()))
  colors_along(tab, center + outward * 48, center + outward * 144, 24)
}

test "a ring chart shows a thin red famine and a thick blue flood, and grows" {
  set_time_limit(8m)
  tab = open_world()

  // The south's rush began on day 138, and the north is calm.
  famine = ring_colors(tab, :south_factory, 154).count(is_red)
  flood = ring_colors(tab, :south_factory, 164).count(is_blue)
  expect famine >= 2 and flood > 2 * famine
  expect not ring_colors(tab, :north_factory, 164)[12..].any(is_blue)

  // The pen's arm is thinner than a pixel, so only some of the samples land on it.
  expect ring_colors(tab, :north_factory, 170.31).count(is_pale) >= 4
  expect ring_colors(tab, :north_factory, 168).count(is_pale) == 0

  before = ring_colors(tab, :north_factory, 176).count(is_straw)
  skip(tab, 8s)
  expect ring_colors(tab, :north_factory, 176).count(is_straw) >= before + 4
}

test "slips travel up a road while crates travel down it" {
  set_time_limit(8m)
  tab = open_world()
  road = wide_map.course(:fen_grocer, 1)
  (on_truck, beside_road) = (vec2(0, -8), vec2(0, 14))

  // A quarter of a second is 0.31 of a day. Slips take three days, and trucks take four.
  expect shows_near(tab, road.at(1.31 / 3) + beside_road, paper)
  expect shows_near(tab, road.at(1 - 1.31 / 4) + on_truck, wood)
  wait(300ms)
  expect shows_near(tab, road.at(1.69 / 3) + beside_road, paper)
  expect shows_near(tab, road.at(1 - 1.69 / 4) + on_truck, wood)
  expect not shows_near(tab, road.at(1 - 1.31 / 4) + on_truck, wood)
}

test "a flooded factory has a tall heap and a blue glow, and its works have stopped smoking" {
  set_time_limit(8m)
  tab = open_world()
  (north, south) = (wide_map.center(:north_factory), wide_map.center(:south_factory))
  expect shows_near(tab, south - vec2(0, 185), wood)
  expect color_on_map(tab, south + vec2(120, 120)).b
    > color_on_map(tab, north + vec2(120, 120)).b + 40
  expect shows_near(tab, north - vec2(0, 161), wood)
  expect not shows_near(tab, north - vec2(0, 185), wood)
  expect color_on_map(tab, wide_map.works(:north_factory) + vec2(13, -68)).r > 90
  expect color_on_map(tab, wide_map.works(:south_factory) + vec2(13, -68)).r < 60
}

test "a click on a shop brings a crowd, then a queue and pink slips, and then debts at the factory" {
  set_time_limit(8m)
  tab = open_world()
  shop = wide_map.center(:corner_shop)
  (pavement, head_of_queue) = (shop - vec2(73, 0), shop + vec2(-31, -44))
  factory_yard = wide_map.center(:north_factory) - vec2(0, 153)
  invitation = shop + vec2(57, 6)
  expect shows_near(tab, invitation, pink) and not shows_near(tab, pavement, pink, pixels: 6)
  for _ in 0..3 { click_on(tab, :corner_shop) }
  skip(tab, 100ms)
  expect shows_near(tab, pavement, pink, pixels: 6) and not shows_near(tab, invitation, pink)
  expect not shows_near(tab, head_of_queue, red) and not shows_near(tab, factory_yard, red)

  // It's then halfway through day 174.
  skip(tab, 3250ms)
  expect shows_near(tab, head_of_queue, red)
  expect shows_near(tab, wide_map.course(:corner_shop, 1).at(0.5) + vec2(-3, 18), pink)
  skip(tab, 8s)
  expect shows_near(tab, factory_yard, red, pixels: 4)
}

test "clicks on a track pave it, and then straighten it into a highway" {
  set_time_limit(8m)
  tab = open_world()
  straight = wide_map.course(:fen_depot, 0)
  click_on_map(tab, straight.at(0.5))
  skip(tab, 800ms)
  expect shows_near(tab, wide_map.course(:fen_depot, 0.45).at(0.35), 0x59646e)
  click_on_map(tab, straight.at(0.5))
  skip(tab, 800ms)
  expect shows_near(tab, straight.at(0.55), 0x272e3a)
  expect not shows_near(tab, wide_map.course(:fen_depot, 1).at(0.55), dirt)
  expect shows_near(tab, wide_map.course(:quay_depot, 1).at(0.55), dirt)
}

test "a highway's traffic stays as far along when it becomes a track, and goes on from there" {
  set_time_limit(8m)
  tab = open_undrawn()
  (highway, track) = (wide_map.course(:north_warehouse, 0), wide_map.course(:north_warehouse, 1))
  (on_truck, beside_road) = (vec2(0, -12), vec2(0, 20))
  for _ in 0..2 { click_on_map(tab, highway.at(0.5)) }

  // It's then 0.81 of the way through a day. Slips take one day, and trucks take two.
  wait(2250ms)
  tab.click("Pause")
  skip(tab, 100ms)
  expect shows_near(tab, highway.at(0.81) + beside_road, paper)
  expect shows_near(tab, highway.at(1 - 0.81 / 2) + on_truck, wood)

  click_on_map(tab, highway.at(0.3))
  skip(tab, 800ms)
  expect card_title(tab) == "Winding track to North Warehouse"
  expect shows_near(tab, track.at(0.81) + beside_road, paper)
  expect shows_near(tab, track.at(1 - 0.81 / 2) + on_truck, wood)

  // A day later, the slip has 1.19 of its 2.19 days to go, and the truck has 2.19 of its 3.19.
  tab.click("Play")
  skip(tab, 800ms)
  expect shows_near(tab, track.at(0.9) + beside_road, paper)
  expect shows_near(tab, track.at(0.41) + on_truck, wood)
  expect not shows_near(tab, track.at(0.81) + beside_road, paper)

  // Starting over forgets all that. An eighth of a day later, the first slip is at 2.13 of 3 days.
  tab.click("Start over")
  skip(tab, 100ms)
  expect shows_near(tab, track.at(2.13 / 3) + beside_road, paper)
  expect not shows_near(tab, track.at(0.91) + beside_road, paper)
}

test "a drag wires every road between two sites, and a click cuts one wire" {
  set_time_limit(8m)
  tab = open_world()
  warehouse = wide_map.center(:north_warehouse)
  pull_on_map(tab, wide_map.center(:corner_shop), warehouse)
  skip(tab, 100ms)
  expect shows_near(tab, warehouse + vec2(0, 112), green)
  expect not shows_near(tab, wide_map.center(:south_warehouse) + vec2(0, 112), green)

  tab.pointer_up()
  skip(tab, 100ms)
  spots =
    [Place.corner_shop, :hill_depot, :north_warehouse].map(buyer => wide_map.wire(buyer).at(0.25))
  expect spots.map(spot => shows_near(tab, spot, green)) == [true, true, false]

  // The spark is 0.69 of the way up its wire.
  skip(tab, 100ms)
  expect shows_near(tab, wide_map.wire(:hill_depot).at(0.69), paper)

  click_on_map(tab, wide_map.wire(:corner_shop).at(0.5))
  skip(tab, 100ms)
  expect spots.map(spot => shows_near(tab, spot, green)) == [false, true, false]
}

test "a site whose habits have been changed is ringed" {
  set_time_limit(8m)
  tab = open_undrawn()
  for control in ["Books", "Hill Depot: 5 days' cover", "Books"] { tab.click(control) }
  skip(tab, 100ms)
  expect shows_near(tab, wide_map.center(:hill_depot) + vec2(54, -54), lilac)
  expect not shows_near(tab, wide_map.center(:ferry_depot) + vec2(54, -54), lilac)
}
