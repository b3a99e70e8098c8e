// What clicks, taps, drags and pinches do.
import shading { vec2 }
import test_tabs { BrowserTab, css }
import ./helpers/driving { open_undrawn, open_world, tap_at, wire }
import ./helpers/reading { has_card, plate_boxes }
import ./map/lens { Lens }

with test_tabs

test "a wire to the other firm is refused" {
  set_time_limit(8m)
  tab = open_world()
  wire(tab, :corner_shop, :fen_depot)
  expect tab.has_text(css(".toast"), "Fen Depot isn't upstream or downstream of Corner Shop.")
}

fn spread_of_shops(tab: BrowserTab) -> F64 {
  plates = plate_boxes(tab)
  (plates[7].x + plates[7].width / 2.0) - (plates[0].x + plates[0].width / 2.0)
}

test "on a phone, a finger starts a rush even if it's a little off, and two fingers zoom" {
  set_time_limit(8m)
  phone = Lens { window: vec2(390, 800) }
  tab = open_undrawn(phone)
  center = phone.to_pixel(phone.atlas().center(:last_stop))
  tap_at(tab, center + vec2(24, 0), within: "canvas")
  expect tab.has_text(css(".peaks"), "the rush at Last Stop") and not has_card(tab)

  // The Corner Shop and the Last Stop are 325 pixels apart, until the fingers spread fourfold.
  expect spread_of_shops(tab).is_near(325.0, 1.0)
  shop = center.to_f64()
  tab.finger_down(css("canvas"), shop.x, shop.y)
  tab.finger_down(css("canvas"), shop.x, shop.y + 50.0, finger: 2)
  tab.finger_move(css("canvas"), shop.x, shop.y + 200.0, finger: 2)
  expect spread_of_shops(tab).is_near(4.0 * 325.0, 4.0)
}
