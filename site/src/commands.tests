import shading { Vec2, vec2 }
import test_tabs { BrowserTab, css, role, wait }
import ./helpers/driving {
  click_on, click_on_map, desk, open_undrawn, plate, point_on_map, wide_map,
}
import ./helpers/reading { card_box, card_title, plate_boxes, point_at_pixel, scale_on_page }
import ./map/lens { Lens }

with test_tabs

fn hold(tab: BrowserTab, key: Str, repeats: Size) {
  tab.key_down(key)
  for _ in 0..repeats { tab.key_repeat(key) }
  tab.key_up(key)
}

test "holding R a moment too long rebuilds a road just once" {
  set_time_limit(8m)
  tab = open_undrawn()
  tab.focus(plate(:hill_stores))
  hold(tab, "r", 2)
  point_on_map(tab, wide_map.course(:hill_stores, 0).at(0.5))
  expect card_title(tab) == "Paved road to Hill Stores"
}

test "holding a key does just what one press does" {
  set_time_limit(8m)
  key = each("enter", "w", "p")
  screens = [0, 1].map(repeats => {
    tab = open_undrawn()
    tab.focus(plate(:hill_stores))
    hold(tab, key, Size(repeats))
    wait(1s)
    point_on_map(tab, wide_map.wire(:hill_stores).at(0.5))
    screen = tab.screen()
    tab.close()
    screen
  })

  expect screens[0] == screens[1]
}

test "a card goes away when Tab leaves the last site" {
  set_time_limit(8m)
  tab = open_undrawn()
  tab.focus(plate(:south_factory))
  expect card_title(tab) == "South Factory"
  tab.press("tab")
  expect card_title(tab) == ""
}

type Move = focus_on_shop | focus_on_controls | point_at_depot | point_at_fields

// The keys act on whatever the card is about.
test "whatever the order of moves, the card is for the site that's pointed at, or else the focus" {
  set_time_limit(8m)
  tab = open_undrawn()
  var focused: Place? = none, pointed: Place? = none
  for k, move in Move.all.flat_map(first => Move.all.flat_map(second => [first, second])) {
    match move {
      :focus_on_shop => {
        tab.focus(plate(:elm_grocer))

        // A site that has just been tabbed to takes over from a pointer that's lying still.
        if focused is none { pointed = none }
        focused = :elm_grocer
      }
      :focus_on_controls => {
        tab.focus(role(:button, "Pause"))
        focused = none
      }
      :point_at_depot => {
        point_on_map(tab, wide_map.center(:fen_depot) + F32(k))
        pointed = :fen_depot
      }
      :point_at_fields => {
        point_on_map(tab, wide_map.size() / 2 + F32(k))
        pointed = none
      }
    }

    expect card_title(tab) == (pointed?.title else focused?.title else "")
  }
}

test "a click on the map works while a site has the focus, and takes the focus away" {
  set_time_limit(8m)
  tab = open_undrawn()
  tab.focus(plate(:elm_grocer))
  click_on_map(tab, wide_map.size() / 2)
  expect card_title(tab) == "" and tab.has_text(css(".peaks"), "the rush at Mill Pantry")
  tab.focus(plate(:elm_grocer))
  click_on(tab, :last_stop)
  expect tab.has_text(css(".peaks"), "the rush at Last Stop")
}

test "the keyboard can find out what's on a road" {
  set_time_limit(8m)
  tab = open_undrawn()
  tab.press_in(plate(:quay_depot), "c")
  expect card_title(tab) == "Winding track to Quay Depot"
}

test "the keyboard can show every card that the pointer can" {
  set_time_limit(8m)
  tab = open_undrawn()
  for place in Place.all {
    tab.press_in(plate(place), "w")
    var spots: List<Vec2> = [wide_map.center(place), wide_map.course(place, 1).at(0.5)]
    if place.tier != :factory { spots.push(wide_map.wire(place).at(0.5)) }

    var by_key = List<List<Text>>()
    for _ in spots {
      by_key.push(tab.texts(css("aside")))
      tab.press("c")
    }

    expect card_title(tab) == place.title
    for k, spot in spots {
      point_on_map(tab, spot)
      expect tab.texts(css("aside")) == by_key[k]
    }
  }
}

test "the keyboard can zoom and move the map, and Tab keeps its site in sight" {
  set_time_limit(8m)
  tab = open_undrawn()
  at_first = plate_boxes(tab)
  tab.focus(plate(:corner_shop))
  for _ in 0..12 { tab.press("+") }
  zoomed = plate_boxes(tab)
  expect ((zoomed[15].y - zoomed[0].y) / (at_first[15].y - at_first[0].y)).is_near(5.0, 0.01)

  for place in Place.all {
    box = tab.bounding_box(plate(place))
    expect card_title(tab) == place.title
    expect 0.0 < box.x and box.x + box.width < F64(desk.window.x)
    (top, bottom) = (desk.header_height(), desk.window.y - desk.charts_height())
    expect point_at_pixel(tab, vec2(0, top)).y
      < wide_map.center(place).y
      < point_at_pixel(tab, vec2(0, bottom)).y

    // At this zoom, a larger site's rim is beyond the view, and its plate hangs there.
    if place.tier is :shop | :depot { expect F64(top) < box.y and box.y + box.height < F64(bottom) }
    tab.press("tab")
  }

  before = tab.bounding_box(plate(:south_factory))
  tab.press("left")
  expect tab.bounding_box(plate(:south_factory)).x > before.x + 50.0
  tab.press("0")
  expect plate_boxes(tab) == at_first
}

test "the keyboard zooms in on the North Warehouse's building, which stays there in a lower window" {
  set_time_limit(8m)
  tab = open_undrawn(Lens { window: vec2(1440, 900) })
  building = wide_map.center(:north_warehouse)
  tab.focus(plate(:north_warehouse))
  for _ in 0..5 { tab.press("+") }

  // The map's view is 1184 pixels wide, which sets its scale. It's from 66 to 694 pixels down, and
  // then from 66 to 678.
  scale = scale_on_page(tab)
  expect (point_at_pixel(tab, vec2(592, 380)) - building).length() < 0.5
  tab.resize(1440, 880)
  expect (point_at_pixel(tab, vec2(592, 372)) - building).length() < 0.5
  expect scale_on_page(tab).is_near(scale, 0.001)
}

test "the card of a site that's in the middle keeps to its side while the window is resized" {
  set_time_limit(8m)
  tab = open_undrawn(Lens { window: vec2(1440, 900) })
  tab.focus(plate(:north_warehouse))
  for _ in 0..5 { tab.press("+") }
  for less in 0..20 {
    tab.resize(1440 - less, 900 - less)
    expect card_box(tab).x > 720.0
  }
}

test "however the keyboard comes to a site, it's as near to the middle as the map can be dragged" {
  set_time_limit(8m)
  tab = open_undrawn(Lens { window: vec2(1440, 900) })
  tab.focus(plate(:corner_shop))
  for place in Place.all {
    expect_in_middle(tab, place)

    // Each site is left a little more zoomed in than the last, until that's at its limit.
    for keys in [["+", "+"], ["left", "-"], ["down", "c"]] {
      for key in keys { tab.press(key) }
      expect_in_middle(tab, place)
    }

    tab.press("tab")
  }
}

// The map can be dragged only as far as it has grown.
fn expect_in_middle(tab: BrowserTab, place: Place) {
  margin = wide_map.size() / 2 / (scale_on_page(tab) * 1800 / 1184)
  nearest = wide_map.center(place).max(margin).min(wide_map.size() - margin)
  expect (point_at_pixel(tab, vec2(592, 380)) - nearest).length() < 0.5

  // Its card is to the right of the map's view.
  expect card_box(tab).x > 1184.0
}

test "a wire's card gives way to its buyer's when the wire is cut" {
  set_time_limit(8m)
  tab = open_undrawn()
  tab.focus(plate(:quay_depot))
  titles = ["w", "c", "c", "w", "c", "c"].map(key => {
    tab.press(key)
    card_title(tab)
  })

  (site, road) = ("Quay Depot", "Winding track to Quay Depot")
  expect titles == [site, road, "Wire from Quay Depot", site, road, site]
}

test "the keyboard can start a rush, rebuild a road, wire it and open the help" {
  set_time_limit(8m)
  tab = open_undrawn()
  tab.focus(plate(:hill_stores))
  expect card_title(tab) == "Hill Stores"
  for key in ["enter", "r", "w", "p"] { tab.press(key) }
  expect tab.has_text(css(".peaks"), "the rush at Hill Stores") and tab.is_visible("Play")
  point_on_map(tab, wide_map.course(:hill_stores, 0).at(0.5))
  expect card_title(tab) == "Paved road to Hill Stores"
  point_on_map(tab, wide_map.wire(:hill_stores).at(0.5))
  expect card_title(tab) == "Wire from Hill Stores"
  tab.press("w")
  point_on_map(tab, wide_map.wire(:hill_stores).at(0.45))
  expect not tab.is_visible("Wire from Hill Stores")

  tab.press("?")
  expect tab.has_text(css("dialog"), "This is the bullwhip effect.")
  tab.click("Back to the map")
  expect tab.count(css("dialog")) == 0
}
