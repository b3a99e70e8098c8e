import test_tabs { BrowserTab, css, wait }
import ./looking { open_undrawn, point_on_map, wide_map }

with test_tabs

fn plate(place: Place) -> Text { css("#plate-{place.name}") }
fn card_title(tab: BrowserTab) -> Text { tab.texts(css("aside h2")).join("") }

fn hold(tab: BrowserTab, key: Str, repeats: Size) {
  tab.key_down(key)
  for _ in 0..repeats { tab.key_repeat(key) }
  tab.key_up(key)
}

test "holding R a moment too long rebuilds a road just once" {
  set_time_limit(8m)
  tab = open_undrawn()
  tab.focus(plate(:hill_stores))
  hold(tab, "r", 2)
  point_on_map(tab, wide_map.course(:hill_stores, 0).at(0.5))
  expect card_title(tab) == "Paved road to Hill Stores"
}

test "holding a key does just what one press does" {
  set_time_limit(8m)
  key = each("enter", "w", "p")
  screens = [0, 1].map(repeats => {
    tab = open_undrawn()
    tab.focus(plate(:hill_stores))
    hold(tab, key, Size(repeats))
    wait(1s)
    point_on_map(tab, wide_map.wire(:hill_stores).at(0.5))
    screen = tab.screen()
    tab.close()
    screen
  })

  expect screens[0] == screens[1]
}

test "a card goes away when Tab leaves the last site" {
  set_time_limit(8m)
  tab = open_undrawn()
  tab.focus(plate(:south_factory))
  expect card_title(tab) == "South Factory"
  tab.press("tab")
  expect card_title(tab) == ""
}
