// Which site, road or wire the card and the keys are about.
import shading { vec2 }
import test_tabs { BrowserTab, css, role, wait }
import ./helpers/driving {
  click_on, click_on_map, desk, open_undrawn, plate, point_on_map, wide_map,
}
import ./helpers/reading { card_title, plate_boxes, shown_as_shut }
import ./map/lens { Lens }

with test_tabs

test "every part of every name plate stands for its own site" {
  set_time_limit(8m)
  tab = open_undrawn(Lens { window: each(vec2(1280, 720), vec2(390, 760)) })
  for k, box in plate_boxes(tab) {
    for (x, y) in [(0.05, 0.1), (0.95, 0.1), (0.05, 0.9), (0.5, 0.9), (0.95, 0.9)] {
      tab.point_at(css("canvas"), box.x + box.width * x, box.y + box.height * y)
      expect card_title(tab) == Place.all[k].title
    }
  }
}

test "on a phone, the name plates leave some of every road and wire to touch" {
  set_time_limit(8m)
  seen = Lens { window: vec2(390, 800) }
  tab = open_undrawn(seen)
  buyers = Place.all.filter(place => place.tier != :factory)
  for buyer in buyers { tab.press_in(plate(buyer), "w") }
  for buyer in buyers {
    titles = [seen.atlas().course(buyer, 1).at(0.7), seen.atlas().wire(buyer).at(0.6)].map(spot => {
      pixel = seen.to_pixel(spot).to_f64()
      tab.point_at(css("canvas"), pixel.x, pixel.y)
      card_title(tab)
    })

    expect titles == ["Winding track to {buyer.title}", "Wire from {buyer.title}"]
  }
}

test "when + brings another site under a resting mouse, the card and H go to that site" {
  set_time_limit(8m)
  tab = open_undrawn()
  tab.point_at(css("canvas"), 91.0, 381.0)
  expect card_title(tab) == "Quay Market"
  for key in ["+", "h"] { tab.press(key) }
  expect card_title(tab) == "Quay Depot" and shown_as_shut(tab) == []
  expect tab.is_visible("Quay Depot isn't a shop, so it can't have a holiday.")
}

test "a site that's chosen by Tab takes over from a resting mouse, until the mouse moves" {
  set_time_limit(8m)
  tab = open_undrawn()
  tab.point_at(css("canvas"), 91.0, 381.0)
  for key in ["tab", "tab", "+", "h"] { tab.press(key) }
  expect card_title(tab) == "Hill Stores" and shown_as_shut(tab) == [:hill_stores]
  tab.press("0")
  expect card_title(tab) == "Hill Stores"
  tab.point_at(css("canvas"), 92.0, 381.0)
  expect card_title(tab) == "Quay Market"
}

test "a site that lost the focus along with the GPU is no longer chosen" {
  set_time_limit(8m)
  tab = open_undrawn()
  tab.focus(plate(:hill_stores))
  tab.lose_gpu(missing_for: 1s)
  wait(2400ms)
  tab.press("h")
  expect card_title(tab) == "" and shown_as_shut(tab) == []
  expect tab.is_visible("Choose a shop first, to give it a holiday.")
}

// All that can change what's under a mouse that doesn't move.
type Shift = key(Text) | resize(Int, Int) | start_over | days_pass

const shifts: List<Shift> = [
  :key("+"), :key("left"), :key("r"), :key("down"), :key("b"), :key("w"),
  :key("escape"), :key("right"), :start_over, :resize(880, 780), :key("up"), :key("b"), :key("-"),
  :key("b"), :days_pass, :resize(1440, 780), :key("0"),
]

fn make_shift(tab: BrowserTab, shift: Shift) {
  match shift {
    :key(key) => tab.press(key)
    :resize(width, height) => tab.resize(width, height)
    :start_over => tab.press_in("Start over", "enter")
    :days_pass => wait(2s)
  }
}

// The card's title, which mustn't change when the mouse is nudged and put back.
fn checked_title(tab: BrowserTab, x: F64, y: F64) -> Text {
  at_rest = card_title(tab)
  for nudge in [1.0, 0.0] { tab.point_at(css("body"), x + nudge, y) }
  expect card_title(tab) == at_rest
  at_rest
}

test "whatever changes under a resting mouse, its card is the one that moving there would bring" {
  set_time_limit(8m)
  tab = open_undrawn()
  var titles = Set<Text>()
  for spot in [
    wide_map.center(:quay_market),
    wide_map.center(:north_warehouse),
    wide_map.course(:ferry_depot, 1).at(0.4),
  ] {
    pixel = desk.to_pixel(spot).to_f64()
    tab.point_at(css("body"), pixel.x, pixel.y)
    for shift in shifts {
      make_shift(tab, shift)
      _ = titles.add(checked_title(tab, pixel.x, pixel.y))
    }
  }

  expect titles.has("") and titles.size >= 6
}

// A test turns the wheel in the middle of the window.
test "when the wheel slides the map back into view under a resting mouse, the card follows" {
  set_time_limit(8m)
  tab = open_undrawn()
  tab.focus(plate(:south_factory))
  for _ in 0..12 { tab.press("+") }
  tab.focus("Help")
  tab.point_at(css("canvas"), 720.0, 390.0)
  var titles = Set<Text>()
  for _ in 0..8 {
    tab.scroll_by(css("canvas"), 0.0, 240.0)
    _ = titles.add(checked_title(tab, 720.0, 390.0))
  }

  expect titles.size >= 2
}

test "a wire that comes down under a resting mouse or a finger leaves no card" {
  set_time_limit(8m)
  tab = open_undrawn()
  tab.press_in(plate(:south_warehouse), "w")
  tab.focus("Help")
  pixel = desk.to_pixel(wide_map.wire(:south_warehouse).at(0.5)).to_f64()
  if each(true, false) {
    tab.point_at(css("canvas"), pixel.x, pixel.y)
  } else {
    // A tap would cut it.
    tab.finger_down(css("canvas"), pixel.x - 30.0, pixel.y)
    tab.finger_move(css("canvas"), pixel.x, pixel.y)
    tab.finger_up()
  }

  expect card_title(tab) == "Wire from South Warehouse"
  tab.press("w")
  expect card_title(tab) == ""
}

test "a card goes away when Tab leaves the last site" {
  set_time_limit(8m)
  tab = open_undrawn()
  tab.focus(plate(:south_factory))
  expect card_title(tab) == "South Factory"
  tab.press("tab")
  expect card_title(tab) == ""
}

type Move = focus_on_shop | focus_on_controls | point_at_depot | point_at_fields

// The keys act on whatever the card is about.
test "whatever the order of moves, the card is for the site that's pointed at, or else the focus" {
  set_time_limit(8m)
  tab = open_undrawn()
  var focused: Place? = none, hovered: Place? = none
  for k, move in Move.all.flat_map(first => Move.all.flat_map(second => [first, second])) {
    match move {
      :focus_on_shop => {
        tab.focus(plate(:elm_grocer))

        // A site that has just been tabbed to takes over from a pointer that's lying still.
        if focused is none { hovered = none }
        focused = :elm_grocer
      }
      :focus_on_controls => {
        tab.focus(role(:button, "Pause"))
        focused = none
      }
      :point_at_depot => {
        point_on_map(tab, wide_map.center(:fen_depot) + F32(k))
        hovered = :fen_depot
      }
      :point_at_fields => {
        point_on_map(tab, wide_map.size() / 2 + F32(k))
        hovered = none
      }
    }

    expect card_title(tab) == (hovered?.title else focused?.title else "")
  }
}

test "a click on the map works while a site has the focus, and takes the focus away" {
  set_time_limit(8m)
  tab = open_undrawn()
  tab.focus(plate(:elm_grocer))
  click_on_map(tab, wide_map.size() / 2)
  expect card_title(tab) == "" and tab.has_text(css(".peaks"), "the rush at Mill Pantry")
  tab.focus(plate(:elm_grocer))
  click_on(tab, :last_stop)
  expect tab.has_text(css(".peaks"), "the rush at Last Stop")
}
