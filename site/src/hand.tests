import test_tabs { BrowserTab, css, wait }
import ./helpers/driving { desk, open_undrawn, plate, tap_at, wide_map }
import ./helpers/reading { card_box, card_title, has_card, plate_boxes, shown_as_shut }

with test_tabs

test "a click on the end of the Corner Shop's name plate starts a rush there" {
  set_time_limit(8m)
  tab = open_undrawn()
  box = plate_boxes(tab)[0]
  tab.point_at(css("canvas"), box.x + box.width * 0.9, box.y + box.height / 2.0)
  tab.pointer_down()
  tab.pointer_up()
  expect card_title(tab) == "Corner Shop"
  expect tab.has_text(css(".peaks"), "the rush at Corner Shop")
}

test "every part of every name plate stands for its own site" {
  set_time_limit(8m)
  tab = open_undrawn(Lens { window: each(vec2(1280, 720), vec2(390, 760)) })
  for k, box in plate_boxes(tab) {
    for (x, y) in [(0.05, 0.1), (0.95, 0.1), (0.05, 0.9), (0.5, 0.9), (0.95, 0.9)] {
      tab.point_at(css("canvas"), box.x + box.width * x, box.y + box.height * y)
      expect card_title(tab) == Place.all[k].title
    }
  }
}

const phone = Lens { window: vec2(390, 760) }

fn center_of(place: Place) -> Vec2 { phone.to_pixel(phone.atlas().center(place)) }

// Only an enlarged map reaches under a card.
test "a tap on a card doesn't rebuild the road that it hides" {
  set_time_limit(8m)
  var tablet = Lens { window: vec2(1024, 768) }
  tab = open_undrawn(tablet)
  tab.focus(plate(:fen_grocer))
  for _ in 0..12 { tab.press("+") }
  tablet.follow(Vec2.zero(), Vec2.zero(), 5)
  tablet.center_on(wide_map.center(:fen_grocer))

  tap_at(tab, tablet.to_pixel(wide_map.course(:fen_grocer, 1).at(0.2)))
  expect card_title(tab) == "Paved road to Fen Grocer"
  hidden = tablet.to_pixel(wide_map.course(:last_stop, 1).at(0.3))
  tap_at(tab, hidden)
  expect not has_card(tab)
  tap_at(tab, hidden)
  expect card_title(tab) == "Paved road to Last Stop"
}

test "a tap anywhere on a card puts it away, and does nothing else" {
  set_time_limit(8m)
  tab = open_undrawn(phone)
  before = tab.screen()
  for spot in 0..12 {
    tap_at(tab, center_of(:north_warehouse))
    card = card_box(tab)
    share = vec2(F32(spot % 3) + 0.3, F32(spot / 3) + 0.5) / vec2(3, 4)
    tap_at(tab, vec2(F32(card.x), F32(card.y)) + vec2(F32(card.width), F32(card.height)) * share)
    expect tab.screen() == before
  }
}

test "on a phone, the name plates leave some of every road and wire to touch" {
  set_time_limit(8m)
  seen = Lens { window: vec2(390, 800) }
  tab = open_undrawn(seen)
  buyers = Place.all.filter(place => place.tier != :factory)
  for buyer in buyers { tab.press_in(plate(buyer), "w") }
  for buyer in buyers {
    titles = [seen.atlas().course(buyer, 1).at(0.7), seen.atlas().wire(buyer).at(0.6)].map(spot => {
      pixel = seen.to_pixel(spot).to_f64()
      tab.point_at(css("canvas"), pixel.x, pixel.y)
      card_title(tab)
    })

    expect titles == ["Winding track to {buyer.title}", "Wire from {buyer.title}"]
  }
}

test "a tap on a card doesn't press the control that it hides" {
  set_time_limit(8m)
  tablet = Lens { window: vec2(1280, 720), shows_books: true }
  tab = open_undrawn(tablet)
  tab.click("Books")
  tap_at(tab, tablet.to_pixel(wide_map.center(:north_warehouse)))
  hidden = tab.bounding_box("Ferry Kiosk: hasty pace")
  expect card_box(tab).y < hidden.y
  for marks in [0, 1] {
    // A second tap any sooner would be ignored as a double press.
    wait(1s)
    tap_at(tab, vec2(F32(hidden.x), F32(hidden.y)) + 10)
    expect (has_card(tab), tab.count(css(".mark"))) == (false, marks)
  }
}

test "when + brings another site under a resting mouse, the card and H go to that site" {
  set_time_limit(8m)
  tab = open_undrawn()
  tab.point_at(css("canvas"), 91.0, 381.0)
  expect card_title(tab) == "Quay Market"
  for key in ["+", "h"] { tab.press(key) }
  expect card_title(tab) == "Quay Depot" and shown_as_shut(tab) == []
  expect tab.is_visible("Quay Depot isn't a shop, so it can't have a holiday.")
}

test "a site that's chosen by Tab takes over from a resting mouse, until the mouse moves" {
  set_time_limit(8m)
  tab = open_undrawn()
  tab.point_at(css("canvas"), 91.0, 381.0)
  for key in ["tab", "tab", "+", "h"] { tab.press(key) }
  expect card_title(tab) == "Hill Stores" and shown_as_shut(tab) == [:hill_stores]
  tab.press("0")
  expect card_title(tab) == "Hill Stores"
  tab.point_at(css("canvas"), 92.0, 381.0)
  expect card_title(tab) == "Quay Market"
}

test "a site that lost the focus along with the GPU is no longer chosen" {
  set_time_limit(8m)
  tab = open_undrawn()
  tab.focus(plate(:hill_stores))
  tab.lose_gpu(missing_for: 1s)
  wait(2400ms)
  tab.press("h")
  expect card_title(tab) == "" and shown_as_shut(tab) == []
  expect tab.is_visible("Choose a shop first, to give it a holiday.")
}

// All that can change what's under a mouse that doesn't move.
type Shift = key(Text) | resize(Int, Int) | start_over | days_pass

const shifts: List<Shift> = [
  :key("+"), :key("left"), :key("r"), :key("down"), :key("b"), :key("w"),
  :key("escape"), :key("right"), :start_over, :resize(880, 780), :key("up"), :key("b"), :key("-"),
  :key("b"), :days_pass, :resize(1440, 780), :key("0"),
]

fn make_shift(tab: BrowserTab, shift: Shift) {
  match shift {
    :key(key) => tab.press(key)
    :resize(width, height) => tab.resize(width, height)
    :start_over => tab.press_in("Start over", "enter")
    :days_pass => wait(2s)
  }
}

// The card's title, which mustn't change when the mouse is nudged and put back.
fn checked_title(tab: BrowserTab, x: F64, y: F64) -> Text {
  at_rest = card_title(tab)
  for nudge in [1.0, 0.0] { tab.point_at(css("body"), x + nudge, y) }
  expect card_title(tab) == at_rest
  at_rest
}

test "whatever changes under a resting mouse, its card is the one that moving there would bring" {
  set_time_limit(8m)
  tab = open_undrawn()
  var titles = Set<Text>()
  for spot in [
    wide_map.center(:quay_market),
    wide_map.center(:north_warehouse),
    wide_map.course(:ferry_depot, 1).at(0.4),
  ] {
    pixel = desk.to_pixel(spot).to_f64()
    tab.point_at(css("body"), pixel.x, pixel.y)
    for shift in shifts {
      make_shift(tab, shift)
      _ = titles.add(checked_title(tab, pixel.x, pixel.y))
    }
  }

  expect titles.has("") and titles.size >= 6
}

// A test turns the wheel in the middle of the window.
test "when the wheel slides the map back into view under a resting mouse, the card follows" {
  set_time_limit(8m)
  tab = open_undrawn()
  tab.focus(plate(:south_factory))
  for _ in 0..12 { tab.press("+") }
  tab.focus("Help")
  tab.point_at(css("canvas"), 720.0, 390.0)
  var titles = Set<Text>()
  for _ in 0..8 {
    tab.scroll_by(css("canvas"), 0.0, 240.0)
    _ = titles.add(checked_title(tab, 720.0, 390.0))
  }

  expect titles.size >= 2
}

test "a wire that comes down under a resting mouse or a finger leaves no card" {
  set_time_limit(8m)
  tab = open_undrawn()
  tab.press_in(plate(:south_warehouse), "w")
  tab.focus("Help")
  pixel = desk.to_pixel(wide_map.wire(:south_warehouse).at(0.5)).to_f64()
  if each(true, false) {
    tab.point_at(css("canvas"), pixel.x, pixel.y)
  } else {
    // A tap would cut it.
    tab.finger_down(css("canvas"), pixel.x - 30.0, pixel.y)
    tab.finger_move(css("canvas"), pixel.x, pixel.y)
    tab.finger_up()
  }

  expect card_title(tab) == "Wire from South Warehouse"
  tab.press("w")
  expect card_title(tab) == ""
}
