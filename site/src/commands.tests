// What the keys do to the world, and which cards they show.
import shading { Vec2 }
import test_tabs { BrowserTab, css, wait }
import ./helpers/driving { open_undrawn, plate, point_on_map, wide_map }
import ./helpers/reading { card_title }

with test_tabs

fn hold(tab: BrowserTab, key: Str, repeats: Size) {
  tab.key_down(key)
  for _ in 0..repeats { tab.key_repeat(key) }
  tab.key_up(key)
}

test "holding R a moment too long rebuilds a road just once" {
  set_time_limit(8m)
  tab = open_undrawn()
  tab.focus(plate(:hill_stores))
  hold(tab, "r", 2)
  point_on_map(tab, wide_map.course(:hill_stores, 0).at(0.5))
  expect card_title(tab) == "Paved road to Hill Stores"
}

test "holding a key does just what one press does" {
  set_time_limit(8m)
  key = each("enter", "w", "p")
  screens = [0, 1].map(repeats => {
    tab = open_undrawn()
    tab.focus(plate(:hill_stores))
    hold(tab, key, Size(repeats))
    wait(1s)
    point_on_map(tab, wide_map.wire(:hill_stores).at(0.5))
    screen = tab.screen()
    tab.close()
    screen
  })

  expect screens[0] == screens[1]
}

test "the keyboard can find out what's on a road" {
  set_time_limit(8m)
  tab = open_undrawn()
  tab.press_in(plate(:quay_depot), "c")
  expect card_title(tab) == "Winding track to Quay Depot"
}

test "the keyboard can show every card that the pointer can" {
  set_time_limit(8m)
  tab = open_undrawn()
  for place in Place.all {
    tab.press_in(plate(place), "w")
    var spots: List<Vec2> = [wide_map.center(place), wide_map.course(place, 1).at(0.5)]
    if place.tier != :factory { spots.push(wide_map.wire(place).at(0.5)) }

    var by_key = List<List<Text>>()
    for _ in spots {
      by_key.push(tab.texts(css("aside")))
      tab.press("c")
    }

    expect card_title(tab) == place.title
    for k, spot in spots {
      point_on_map(tab, spot)
      expect tab.texts(css("aside")) == by_key[k]
    }
  }
}

test "a wire's card gives way to its buyer's when the wire is cut" {
  set_time_limit(8m)
  tab = open_undrawn()
  tab.focus(plate(:quay_depot))
  titles = ["w", "c", "c", "w", "c", "c"].map(key => {
    tab.press(key)
    card_title(tab)
  })

  (site, road) = ("Quay Depot", "Winding track to Quay Depot")
  expect titles == [site, road, "Wire from Quay Depot", site, road, site]
}

test "the keyboard can start a rush, rebuild a road, wire it and open the help" {
  set_time_limit(8m)
  tab = open_undrawn()
  tab.focus(plate(:hill_stores))
  expect card_title(tab) == "Hill Stores"
  for key in ["enter", "r", "w", "p"] { tab.press(key) }
  expect tab.has_text(css(".peaks"), "the rush at Hill Stores") and tab.is_visible("Play")
  point_on_map(tab, wide_map.course(:hill_stores, 0).at(0.5))
  expect card_title(tab) == "Paved road to Hill Stores"
  point_on_map(tab, wide_map.wire(:hill_stores).at(0.5))
  expect card_title(tab) == "Wire from Hill Stores"
  tab.press("w")
  point_on_map(tab, wide_map.wire(:hill_stores).at(0.45))
  expect not tab.is_visible("Wire from Hill Stores")

  tab.press("?")
  expect tab.has_text(css("dialog"), "This is the bullwhip effect.")
  tab.click("Back to the map")
  expect tab.count(css("dialog")) == 0
}
