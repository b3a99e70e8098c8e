// Whether the panels, their text and their controls fit windows of every size, and keep clear of
// each other and of the sites. The name plates are in panels/labels.tests.
import shading { vec2 }
import test_tabs { BoundingBox, BrowserTab, css, open_blank_tab, role, wait }
import ./helpers/driving { open_undrawn, plate }
import ./helpers/reading { card_box, plate_boxes }
import ./map/atlas { plaza_radius }
import ./map/lens { Lens }
import ./rules/network { Place }

with test_tabs

test "on a phone that's on its side, the top of a shop's card is in the window" {
  set_time_limit(8m)
  tab = open_undrawn(Lens { window: vec2(800, 360) })
  tab.focus(plate(:corner_shop))
  expect card_box(tab).y >= 0.0
}

// After these roadworks and rushes, a caption has two figures of three digits each.
fn lengthen_captions(tab: BrowserTab) {
  for buyer in [Place.corner_shop, :hill_depot, :north_warehouse] {
    for _ in 0..2 { tab.press_in(plate(buyer), "r") }
  }

  for _ in 0..3 { tab.press_in(plate(:corner_shop), "enter") }
  tab.click("4×")
  wait(4s)
  expect tab.texts(css(".captions p"))[3].size == "Swing 123, or 456 if left alone".size
}

// A card is at its longest while its site has habits that its order didn't follow, and is shut.
fn lengthen_cards(tab: BrowserTab) {
  tab.press_in(plate(:corner_shop), "h")
  for control in ["Books", "Whole firm: patient pace", "Whole firm: 5 days' cover", "Books"] {
    tab.click(control)
  }
}

test "on a tablet, a chart's caption doesn't run into the next" {
  set_time_limit(8m)
  tab = open_undrawn(Lens { window: vec2(960, 600) })
  lengthen_captions(tab)
  expect not tab.overflows_horizontally(css(".captions > div"))
}

// These include both sides of each size at which the styles change.
const widths: List<Int> = [320, 390, 640, 900, 901, 1024, 1100, 1101, 1280, 1920]
const heights: List<Int> = [340, 420, 540, 541, 700, 701, 760, 761, 1080]

test "in a window of any size, the text fits, and a card shows whole below the controls" {
  set_time_limit(8m)
  tab = open_undrawn()
  lengthen_captions(tab)
  tab.click("Pause")
  lengthen_cards(tab)
  for width in widths {
    for height in heights {
      tab.resize(width, height)
      expect not tab.overflows_horizontally(css("header, .commentary, .captions > div"))
      expect not tab.overflows_horizontally(css(".bills dl, .scope button"))
      switch = tab.bounding_box(css(".scope"))
      expect not tab.bounding_boxes(css(".bills dl")).any(bill => bill.overlaps(switch))
      for shop in [Place.corner_shop, :last_stop] {
        tab.focus(plate(shop))
        expect tab.is_visible(css("aside .shut")) == (shop == :corner_shop)
        card = card_box(tab)
        expect card.y >= tab.bounding_box(css("header")).height and card.x >= 0.0
        expect card.y + card.height <= F64(height) and card.x + card.width <= F64(width)
      }
    }
  }
}

// Every site's plaza and name plate, with the whole map in view.
fn site_boxes(tab: BrowserTab, lens: Lens) -> List<BoundingBox> {
  plate_boxes(tab) + Place.all.map(place => {
    center = lens.to_pixel(lens.atlas().center(place)).to_f64()
    radius = F64(plaza_radius(place.tier) * lens.scale())
    BoundingBox {
      x: center.x - radius,
      y: center.y - radius,
      width: 2.0 * radius,
      height: 2.0 * radius,
    }
  })
}

test "with the whole map in view, no card hides a site" {
  set_time_limit(8m)
  tab = open_undrawn()
  lengthen_cards(tab)
  for (width, height) in [
    (1440, 900), (1280, 720), (1024, 768), (768, 1024), (800, 360), (390, 800),
  ] {
    tab.resize(width, height)
    sites = site_boxes(tab, Lens { window: vec2(F32(width), F32(height)) })
    for place in [Place.corner_shop, :fen_depot, :north_warehouse, :south_factory] {
      tab.focus(plate(place))
      for _ in 0..2 {
        card = card_box(tab)
        expect not sites.any(site => site.overlaps(card))
        tab.press("c")
      }
    }
  }
}

test "on a desk, the books leave every site, the bills, the switch and the charts in sight" {
  set_time_limit(8m)
  tab = open_undrawn()
  tab.click("Books")
  for (width, height) in [(1920, 1080), (1440, 900), (1280, 720), (1024, 600), (1024, 1366)] {
    tab.resize(width, height)
    tab.focus(plate(:corner_shop))
    sites = site_boxes(tab, Lens { window: vec2(F32(width), F32(height)), shows_books: true })
    (books, card) = (tab.bounding_box(css("#books")), card_box(tab))
    expect not sites.any(site => site.overlaps(books) or site.overlaps(card))
    expect not tab.bounding_boxes(css(".bills, .scope, .captions")).any(box => box.overlaps(books))
  }
}

test "bills in the millions fit a window of any size, and so do the books" {
  set_time_limit(8m)
  tab = open_undrawn()
  tab.click("Books")
  tab.click("Whole firm: patient pace")
  tab.click("Whole firm: 1 day's cover")
  tab.click("4×")
  for _ in 0..5 {
    for shop in Place.all[..4] {
      tab.focus(plate(shop))
      for _ in 0..3 { tab.press("enter") }
    }

    wait(2s)
  }

  tab.click("Pause")
  expect tab.texts(css("#bill-north dd")).all(figure => figure.size >= "$1,000,000".size)
  for width in widths {
    for height in [340, 541, 1080] {
      tab.resize(width, height)
      expect not tab.overflows_horizontally(css(".bills dl, #books, #books dl div, .sites"))
      expect not tab.overflows_horizontally(css(".captions > div"))
      books = tab.bounding_box(css("#books"))
      expect books.height > 180.0 and books.y + books.height <= F64(height)
    }
  }
}

test "on the narrowest touch screen, all of the word Surprises shows" {
  set_time_limit(8m)
  tab = open_undrawn(Lens { window: vec2(320, 568) }, has_touch_screen: true)
  expect not tab.overflows_horizontally(css(".controls, .controls label"))
  expect not tab.bounding_box(css(".controls label"))
    .overlaps(tab.bounding_box(role(:group, "Speed")))
}

test "on a touch screen, neither the switch nor the books clip a firm's saving or loss" {
  set_time_limit(8m)
  (window, cover) = each((vec2(844, 340), ".scope"), (vec2(1024, 690), "#books"))
  tab = open_undrawn(Lens { window }, has_touch_screen: true)
  tab.tap("Books")
  box = tab.bounding_box(css(cover))
  expect not tab.bounding_boxes(css(".bills dl")).any(bill => bill.overlaps(box))
}

// The controls and the text round the map. None of these is inside another.
const parts: Text = "main > header :is(hgroup, .ledger, label, button), .commentary p, "
  + ".captions > div, .bills :is(button, dl), :is(.bills h2, .scope span):not(.sr-only), .scope button"

fn expect_apart(boxes: [BoundingBox], width: Int, height: Int) {
  for k, box in boxes {
    expect box.x >= 0.0
      and box.x + box.width <= F64(width) + 0.1
      and box.y + box.height <= F64(height)
    expect boxes[..k].filter(other => other.overlaps(box)) == []
  }
}

// `point_at` fails if anything else is on top at that point.
fn expect_books_on_top(tab: BrowserTab, books: BoundingBox, box: BoundingBox) {
  x = (max(books.x, box.x) + min(books.x + books.width, box.x + box.width)) / 2.0
  y = (max(books.y, box.y) + min(books.y + books.height, box.y + box.height)) / 2.0
  tab.point_at(css("#books"), x - books.x, y - books.y)
}

// These include both sides of each size at which the controls change.
const control_widths: List<Int> = [320, 380, 381, 560, 561, 575, 576, 900, 901, 1101]
const control_heights: List<Int> = [340, 360, 361, 454, 540, 541, 700, 701]

test "with a mouse or a touch screen, in a window of any size, no control is on another or on text" {
  set_time_limit(8m)

  // None of this is drawn by the GPU, and a window without one is far quicker to resize.
  tab = open_blank_tab()
  if each(true, false) { tab.add_touch_screen() }
  tab.visit("/")
  for has_books in [false, true] {
    if has_books { tab.click("Books") }
    for width in control_widths {
      for height in control_heights {
        tab.resize(width, height)
        boxes = tab.bounding_boxes(css(parts))
        expect_apart(boxes, width, height)
        expect not tab.overflows_horizontally(
          css("header, label, button:not(.plain), #books, .sites")
        )
        if not has_books { continue }

        // The books cover other things only where room is short, and then they take the taps.
        books = tab.bounding_box(css("#books"))
        for box in boxes.filter(box => box.overlaps(books)) {
          expect width <= 900 or (height <= 540 and box.y > books.y)
          expect_books_on_top(tab, books, box)
        }
      }
    }
  }
}
