// What clicks, taps, drags and pinches do.
import test_tabs { BrowserTab, css, wait }
import ./helpers/driving {
  desk, open_undrawn, open_world, plate, pull_on_map, tap_at, wide_map, wire,
}
import ./helpers/reading { card_box, card_title, has_card, plate_boxes }
import ./map/lens { Lens }

with test_tabs

test "a click on the end of the Corner Shop's name plate starts a rush there" {
  set_time_limit(8m)
  tab = open_undrawn()
  box = plate_boxes(tab)[0]
  tab.point_at(css("canvas"), box.x + box.width * 0.9, box.y + box.height / 2.0)
  tab.pointer_down()
  tab.pointer_up()
  expect card_title(tab) == "Corner Shop"
  expect tab.has_text(css(".peaks"), "the rush at Corner Shop")
}

test "a wire to the other firm is refused" {
  set_time_limit(8m)
  tab = open_world()
  wire(tab, :corner_shop, :fen_depot)
  expect tab.has_text(css(".toast"), "Fen Depot isn't upstream or downstream of Corner Shop.")
}

fn spread_of_shops(tab: BrowserTab) -> F64 {
  plates = plate_boxes(tab)
  (plates[7].x + plates[7].width / 2.0) - (plates[0].x + plates[0].width / 2.0)
}

test "on a phone, a finger starts a rush even if it's a little off, and two fingers zoom" {
  set_time_limit(8m)
  phone = Lens { window: vec2(390, 800) }
  tab = open_undrawn(phone)
  center = phone.to_pixel(phone.atlas().center(:last_stop))
  tap_at(tab, center + vec2(24, 0), within: "canvas")
  expect tab.has_text(css(".peaks"), "the rush at Last Stop") and not has_card(tab)

  // The Corner Shop and the Last Stop are 325 pixels apart, until the fingers spread fourfold.
  expect spread_of_shops(tab).is_near(325.0, 1.0)
  shop = center.to_f64()
  tab.finger_down(css("canvas"), shop.x, shop.y)
  tab.finger_down(css("canvas"), shop.x, shop.y + 50.0, finger: 2)
  tab.finger_move(css("canvas"), shop.x, shop.y + 200.0, finger: 2)
  expect spread_of_shops(tab).is_near(4.0 * 325.0, 4.0)
}

// Only an enlarged map reaches under a card.
test "a tap on a card doesn't rebuild the road that it hides" {
  set_time_limit(8m)
  var tablet = Lens { window: vec2(1024, 768) }
  tab = open_undrawn(tablet)
  tab.focus(plate(:fen_grocer))
  for _ in 0..12 { tab.press("+") }
  tablet.follow(Vec2.zero(), Vec2.zero(), 5)
  tablet.center_on(wide_map.center(:fen_grocer))

  tap_at(tab, tablet.to_pixel(wide_map.course(:fen_grocer, 1).at(0.2)))
  expect card_title(tab) == "Paved road to Fen Grocer"
  hidden = tablet.to_pixel(wide_map.course(:last_stop, 1).at(0.3))
  tap_at(tab, hidden)
  expect not has_card(tab)
  tap_at(tab, hidden)
  expect card_title(tab) == "Paved road to Last Stop"
}

test "a tap anywhere on a card puts it away, and does nothing else" {
  set_time_limit(8m)
  phone = Lens { window: vec2(390, 760) }
  tab = open_undrawn(phone)
  before = tab.screen()
  for spot in 0..12 {
    tap_at(tab, phone.to_pixel(phone.atlas().center(:north_warehouse)))
    card = card_box(tab)
    share = vec2(F32(spot % 3) + 0.3, F32(spot / 3) + 0.5) / vec2(3, 4)
    tap_at(tab, vec2(F32(card.x), F32(card.y)) + vec2(F32(card.width), F32(card.height)) * share)
    expect tab.screen() == before
  }
}

test "a tap on a card doesn't press the control that it hides" {
  set_time_limit(8m)
  tablet = Lens { window: vec2(1280, 720), shows_books: true }
  tab = open_undrawn(tablet)
  tab.click("Books")
  tap_at(tab, tablet.to_pixel(wide_map.center(:north_warehouse)))
  hidden = tab.bounding_box("Ferry Kiosk: hasty pace")
  expect card_box(tab).y < hidden.y
  for marks in [0, 1] {
    // A second tap any sooner would be ignored as a double press.
    wait(1s)
    tap_at(tab, vec2(F32(hidden.x), F32(hidden.y)) + 10)
    expect (has_card(tab), tab.count(css(".mark"))) == (false, marks)
  }
}

test "a drag from a site that ends between the firms does nothing" {
  set_time_limit(8m)
  tab = open_undrawn()
  tab.click("Pause")
  (before, plates) = (tab.screen(), plate_boxes(tab))
  pull_on_map(tab, wide_map.center(:corner_shop), desk.to_map(vec2(592, 381)))
  tab.pointer_up()
  expect tab.screen() == before and plate_boxes(tab) == plates and tab.count(css(".toast")) == 0

  // A wire's card would come after the road's.
  for _ in 0..2 { tab.press_in(plate(:corner_shop), "c") }
  expect card_title(tab) == "Corner Shop"
}
