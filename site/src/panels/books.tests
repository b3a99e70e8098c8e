// What the books show, their habits and holidays, and how they open and close.
import shading { vec2 }
import test_tabs { BrowserTab, css, role, wait }
import ../helpers/driving { middle_of, open_undrawn, plate, point_on, tap_at, tap_on }
import ../helpers/reading { card_title, has_card, open_books, plate_boxes, shown_as_shut }
import ../map/lens { Lens }
import ../rules/economy { Economy }

with test_tabs

// Each row's pace and cover.
fn pressed(tab: BrowserTab) -> Text { tab.texts(css("#books [aria-pressed=true]")).join(" ") }

test "the books split a bill by kind and by site, and follow the world as it goes on" {
  set_time_limit(8m)
  tab = open_undrawn()
  var expected = Economy.opening()
  for _ in 0..3 {
    tab.press_in(plate(:corner_shop), "enter")
    expect expected.start_rush(:corner_shop)
  }

  tab.click("Books")
  tab.click("Whole firm: hasty pace")
  tab.click("Hill Depot: 1 day's cover")
  for place in Firm.north.places() { expected.choose_habit(place, :pace(:hasty)) }
  expected.choose_habit(:hill_depot, :cover(:one_day))
  tab.click("4×")
  wait(6100ms)
  for _ in 0..30 { expected.pass_day() }
  expect tab.texts(css("#bill-north .loss dd")) == [dollars(-expected.saving(:north))]

  for firm in Firm.all {
    tab.click("{firm.title}'s books")
    bill = expected.accounts.bill(firm)
    expect tab.texts(css("#books dd:not(.rate)"))
      == [bill.stock, bill.waiting, bill.overtime].map(dollars)[..]

    sites = firm.places().map(place => expected.accounts.site_bill(place))
    expect tab.texts(css(".charged span")) == firm.places().map(place => Text(place.title))
    expect tab.texts(css(".charged strong"))
      == ([bill][..] + sites).map(charges => dollars(charges.total()))
    expect tab.texts(css("#books small span"))
      == sites[..4].flat_map(shop => [
        "stock {dollars(shop.stock)}",
        "waiting {dollars(shop.waiting)}",
      ])
        + sites[4..].map(site => "stock {dollars(site.stock)}")
        + ["overtime {dollars(bill.overtime)}"]
  }
}

test "a habit is set for one site or a whole firm, and leaves the other habit as it was" {
  set_time_limit(8m)
  tab = open_undrawn()
  tab.click("Books")
  expect pressed(tab) == ["Usual 3"; 9].join(" ")
  tab.click("Corner Shop: 5 days' cover")
  tab.click("North Factory: hasty pace")
  expect pressed(tab) == "Usual 5 " + "Usual 3 ".repeat(6) + "Hasty 3"
  tab.click("Whole firm: patient pace")
  expect pressed(tab) == "Patient Patient 5" + " Patient 3".repeat(7)
  tab.click("South's books")
  expect pressed(tab) == ["Usual 3"; 9].join(" ")
  tab.click("North's books")
  tab.click("Start over")
  expect pressed(tab) == ["Usual 3"; 9].join(" ")
}

test "B opens the books of the firm in hand, and closing them gives the focus back" {
  set_time_limit(8m)
  tab = open_undrawn()
  world = tab.screen()
  tab.press("b")
  expect open_books(tab) == "North's books" and tab.is_focused(css("#books"))
  tab.press("b")
  expect open_books(tab) == "" and tab.is_focused("Books")

  tab.press_in(plate(:fen_depot), "b")
  expect open_books(tab) == "South's books"
  tab.press("escape")
  expect open_books(tab) == "" and tab.is_focused(plate(:fen_depot))

  tab.click("South")
  tab.click("Books")
  expect open_books(tab) == "South's books"
  tab.press_in(plate(:hill_depot), "b")
  expect open_books(tab) == "North's books"
  tab.click("Close the books")
  tab.click("Both")
  point_on(tab, :last_stop)
  tab.press("b")
  expect open_books(tab) == "South's books"
  tab.click("Books")
  expect tab.screen() == world
}

const tablet = Lens { window: vec2(1024, 768) }

test "a tap on Books opens the firm whose card is up, and North's if there's none" {
  set_time_limit(8m)
  tab = open_undrawn(tablet, has_touch_screen: true)
  tab.tap("Books")
  expect open_books(tab) == "North's books"
  tab.tap("Close the books")
  tap_on(tab, :south_warehouse)
  expect card_title(tab) == "South Warehouse"
  tab.tap("Books")
  expect open_books(tab) == "South's books"
}

type Hold = nothing | finger | focus | mouse
type Press = key | click | tap | enter

// The books that are open after a press, which is made with a site held in some way.
fn books_after(tab: BrowserTab, press: Press, hold: Hold, place: Place) -> Text {
  match hold {
    :nothing => {}
    :finger => tap_on(tab, place)
    :focus => tab.focus(plate(place))
    :mouse => {
      box = tab.bounding_box(plate(place))
      tab.point_at(css("canvas"), box.x + 5.0, box.y + 5.0)
    }
  }

  match press {
    :key => tab.press("b")
    :click => tab.click("Books")
    :tap => tab.tap("Books")
    :enter => tab.press_in("Books", "enter")
  }

  open_books(tab)
}

// A mouse lets go of its site on the way to Books, and so does the focus.
const ways_to_press: List<(Hold, Press)> = [
  (:nothing, :click), (:finger, :tap), (:finger, :enter), (:focus, :click), (:focus, :tap),
  (:mouse, :enter),
]

test "however a site is held and the button is pressed, Books does just what B does" {
  set_time_limit(8m)
  tab = open_undrawn(tablet, has_touch_screen: true)
  (scope, is_open) = each(("Both", false), ("South", false), ("Both", true))
  tab.click(scope)
  for (hold, press) in ways_to_press {
    for place in [Place.north_warehouse, :south_warehouse] {
      results = [Press.key, press].map(way => {
        tab.hover(css("h1"))
        tab.focus("Books")
        expect open_books(tab) == "" and not has_card(tab)
        if is_open { tab.press("b") }
        opened = books_after(tab, way, hold, place)
        tab.press("escape")
        opened
      })

      expect results[1] == results[0]
      if hold != :nothing and not is_open { expect results[1] == "{place.firm.title}'s books" }
    }
  }
}

test "in the books, an arrow changes the tab and leaves an enlarged map where it is" {
  set_time_limit(8m)
  tab = open_undrawn()
  for key in ["+", "+", "b", "tab"] { tab.press(key) }
  plates = plate_boxes(tab)
  tab.press("right")
  expect open_books(tab) == "South's books" and plate_boxes(tab) == plates
}

test "on a phone, a finger opens the books, sets a habit and closes them" {
  set_time_limit(8m)
  tab = open_undrawn(Lens { window: vec2(390, 800) })
  for control in ["South", "Books", "Whole firm: 1 day's cover", "South Factory: patient pace"] {
    tab.tap(control)
  }

  expect open_books(tab) == "South's books"
  expect pressed(tab) == "1 " + "Usual 1 ".repeat(7) + "Patient 1"
  tab.tap("Close the books")
  expect open_books(tab) == ""
}

test "on a phone that's on its side, a tap on a habit sets it, and leaves the charts alone" {
  set_time_limit(8m)
  tab = open_undrawn(Lens { window: vec2(915, 412) }, has_touch_screen: true)
  tab.tap("Books")
  tap_at(tab, middle_of(tab.bounding_box("Whole firm: 1 day's cover")))
  expect tab.texts(css(".scope [aria-pressed=true]")) == ["Both"]
  expect pressed(tab) == ["Usual 1"; 9].join(" ")
}

test "in a low window, every button in the books can be scrolled to and pressed" {
  set_time_limit(8m)
  (window, has_touch_screen) =
    each((vec2(915, 412), true), (vec2(320, 454), true), (vec2(1024, 500), false))
  tab = open_undrawn(Lens { window }, has_touch_screen: has_touch_screen)
  for control in ["Books", "South's books", "North's books"] { tab.click(control) }
  for row in 1..=9 {
    for habit in 2..=3 {
      for option in 1..=3 {
        button =
          css("#books tbody tr:nth-child({row}) > :nth-child({habit}) button:nth-child({option})")
        tab.click(button)
        expect tab.attribute(button, "aria-pressed") == "true"
      }
    }
  }

  for shop in Place.all[..4] { tab.click("{shop.title}: holiday") }
  tab.click("Close the books")
  expect shown_as_shut(tab) == Place.all[..4]
}

test "by keyboard alone, the whole south is made patient and marked, until it starts over" {
  set_time_limit(8m)
  tab = open_undrawn()
  tab.press("p")
  figures = tab.texts(css(".labels strong, .ledger, .bills dl, .captions"))
  for key in ["b", "tab", "right"] { tab.press(key) }
  tab_to(tab, "tab", "Whole firm: patient pace")
  tab.press("enter")
  wait(1s)
  expect marked(tab) == Firm.south.places()
  expect tab.texts(css(".labels strong, .ledger, .bills dl, .captions")) == figures

  // A site that's given its first habits again loses its mark, and cover alone earns one.
  for control in [
    "Quay Market: usual pace",
    "Mill Pantry: usual pace",
    "Mill Pantry: 1 day's cover",
  ] {
    tab_to(tab, "tab", control)
    tab.press("space")
  }

  expect marked(tab) == Firm.south.places()[1..]
  tab.press("escape")
  tab_to(tab, "shift+tab", "Start over")
  tab.press("enter")
  expect marked(tab) == []
}

test "on a phone, a finger shuts two shops, and they're open once it starts over" {
  set_time_limit(8m)
  tab = open_undrawn(Lens { window: vec2(390, 800) })
  for control in [
    "Books",
    "South's books",
    "Quay Market: holiday",
    "Last Stop: holiday",
    "Close the books",
  ] {
    tab.tap(control)
  }

  expect shown_as_shut(tab) == [:quay_market, :last_stop]
  tab.tap("Start over")
  expect shown_as_shut(tab) == []
}

test "just the shops have a Holiday button, which is lit while they're shut and says until when" {
  set_time_limit(8m)
  tab = open_undrawn()
  for key in ["p", "b", "tab"] { tab.press(key) }
  expect tab.count(css("#books button", text: "Holiday")) == 4
  tab_to(tab, "tab", "Whole firm: patient pace")
  tab_to(tab, "tab", "Corner Shop: holiday")
  tab.press("enter")
  tab.click("Ferry Kiosk: holiday")
  expect shown_as_shut(tab) == [:corner_shop, :ferry_kiosk]
  expect Place.all[..4].map(
    shop => tab.attribute("{shop.title}: holiday", "aria-pressed") == "true"
  ) == [true, false, false, true]
  tab.click("Corner Shop: holiday")
  expect tab.is_visible("Corner Shop is already shut. It opens on day 176.")
}

fn tab_to(tab: BrowserTab, key: Str, control: Str) {
  for _ in 0..8 {
    if not tab.is_focused(role(:button, control)) { tab.press(key) }
  }

  expect tab.is_focused(role(:button, control))
}

fn marked(tab: BrowserTab) -> List<Place> {
  Place.all.filter(place => tab.count(plate(place, " .mark")) == 1)
}
