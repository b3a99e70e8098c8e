// Holidays, as the page gives and shows them.
import shading { vec2 }
import test_tabs { BrowserTab, css }
import ./helpers/driving { open_undrawn, plate, play_until, point_on, point_on_map, skip, wide_map }
import ./helpers/looking { shows_near }
import ./helpers/reading { card_title, shown_as_shut }
import ./rules/economy { Economy }
import ./rules/network { Place }

with test_tabs

fn figures(tab: BrowserTab) -> List<Text> { tab.texts(css(".labels strong, .ledger, .bills dl")) }

test "H shuts the chosen shop for five days, and changes no other shop's customers" {
  set_time_limit(8m)
  tab = open_undrawn()
  tab.click("Pause")
  (at_first, commentary) = (figures(tab), tab.texts(css(".commentary")))
  tab.press_in(plate(:corner_shop), "h")
  expect tab.is_visible("Day 170") and figures(tab) == at_first
  expect tab.texts(css(".commentary")) == commentary and tab.count(css(".toast")) == 0

  var always_open = Economy.opening()
  for day in 171..=176 {
    tab.focus(plate(:corner_shop))
    expect shown_as_shut(tab) == [:corner_shop]
    expect tab.texts(css("aside .shut")) == ["Opens on day 176"]

    play_until(tab, day)
    always_open.pass_day()
    for shop in Place.all[..8] {
      tab.focus(plate(shop))
      asked = if shop == :corner_shop and day < 176 {
        0
      } else {
        always_open.chain.at(shop).till.today
      }

      expect tab.texts(css("aside dd"))[0] == "{asked}"
    }
  }

  tab.focus(plate(:corner_shop))
  expect shown_as_shut(tab) == [] and tab.count(css("aside .shut")) == 0
}

test "a holiday that can't be given brings a message, and changes nothing" {
  set_time_limit(8m)
  tab = open_undrawn()
  tab.press("p")
  point_on(tab, :last_stop)
  tab.press("h")
  at_first = figures(tab)
  tab.press("h")
  point_on_map(tab, wide_map.size() / 2)
  tab.press("h")
  tab.press_in(plate(:hill_depot), "h")
  for message in [
    "Last Stop is already shut. It opens on day 176.",
    "Choose a shop first, to give it a holiday.",
    "Hill Depot isn't a shop, so it can't have a holiday.",
  ] {
    expect tab.is_visible(message)
  }

  expect shown_as_shut(tab) == [:last_stop] and figures(tab) == at_first
}

test "the books go on charging a shut shop for its queue" {
  set_time_limit(8m)
  tab = open_undrawn()
  for key in ["p", "enter", "enter", "enter", "b"] { tab.press_in(plate(:corner_shop), key) }
  play_until(tab, 178)
  tab.click("Corner Shop: holiday")
  expect tab.texts(css("#books small span"))[1] == "waiting $29,650"
  play_until(tab, 183)
  expect tab.texts(css("#books small span"))[1] == "waiting $35,050"
  expect tab.texts(css("#bill-north dd")) == ["$95,745", "$95,745", "none"]
}

test "a shut shop has its awning in, and a rush brings it no crowd until it opens" {
  set_time_limit(8m)
  tab = open_undrawn()
  shop = wide_map.center(:corner_shop)
  for key in ["enter", "enter", "enter", "h"] { tab.press_in(plate(:corner_shop), key) }

  // The days are 170, 175 and 176.
  for (time, is_open) in [(200ms, false), (4400ms, false), (400ms, true)] {
    skip(tab, time)
    expect shows_near(tab, shop - vec2(0, 4), 0xe2574c) == is_open
    expect shows_near(tab, shop - vec2(73, 0), 0xff7ad0, pixels: 6) == is_open
  }
}

test "H on a road's card is for the site that the road supplies" {
  set_time_limit(8m)
  tab = open_undrawn()
  for place in [Place.last_stop, :fen_depot] {
    tab.press_in(plate(place), "c")
    expect card_title(tab) == "Winding track to {place.title}"
    tab.press("h")
    expect shown_as_shut(tab) == [:last_stop]
  }

  expect tab.is_visible("Fen Depot isn't a shop, so it can't have a holiday.")
}
