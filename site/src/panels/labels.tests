// What the name plates say, and that they keep clear of each other.
import shading { vec2 }
import test_tabs { BoundingBox, BrowserTab, css, wait }
import ../helpers/driving { click_on, desk, open_undrawn, plate, plate_selector }
import ../helpers/reading { plate_boxes, plate_texts }
import ../map/lens { Lens }
import ../rules/economy { Economy }
import ../rules/network { Firm }

with test_tabs

test "each site's plate has its stock, or else its debts" {
  set_time_limit(8m)
  tab = open_undrawn()
  var expected = Economy.opening()
  for _ in 0..3 {
    click_on(tab, :corner_shop)
    expect expected.start_rush(:corner_shop)
  }

  wait(2800ms)
  for _ in 0..3 { expected.pass_day() }
  plates = plate_texts(tab)
  expect plates[0] == "Corner Shop owes {expected.chain.at(:corner_shop).till.waiting}"
  expect plates[15] == "South Factory {expected.chain.at(:south_factory).office.stock}"

  box = plate_boxes(tab)[15]
  foot = desk.to_pixel(vec2(1470, 792)).to_f64()
  expect box.x < foot.x < box.x + box.width and box.y < foot.y < box.y + box.height
}

// Each plate has its name, is whole in the window, and is clear of the others.
fn expect_clear_plates(tab: BrowserTab, width: Int) {
  plates = plate_boxes(tab)
  expect tab.count(css(".labels .sr-only")) == 0
  for k, box in plates {
    expect 0.0 <= box.x and box.x + box.width <= F64(width)
    expect not plates[..k].any(other => other.overlaps(box))
  }
}

test "on a phone, the map uses the width and every site is named, even when they owe" {
  set_time_limit(8m)
  tab = open_undrawn(Lens { window: vec2(390, 800) })
  plates = plate_boxes(tab)
  expect plates[0].x < 15.0 and plates[7].x + plates[7].width > 375.0
  for shop in Place.all[..8] {
    for _ in 0..3 { tab.press_in(plate(shop), "enter") }
  }

  wait(8s)
  expect tab.count(css(".labels .owes")) >= 12
  for (width, height) in [(390, 800), (390, 664), (360, 640), (768, 1024), (1024, 768)] {
    tab.resize(width, height)
    expect_clear_plates(tab, width)
  }

  tab.click("Books")
  expect_clear_plates(tab, 1024)
}

test "a phone that's a little wider than 360 by 640 names every site too" {
  set_time_limit(8m)
  tab = open_undrawn(Lens { window: vec2(360, 640) }, has_touch_screen: true)
  for (width, height) in [(360, 640), (393, 659), (375, 640), (390, 660), (412, 680), (430, 700)] {
    tab.resize(width, height)
    expect_clear_plates(tab, width)
  }
}

// Most sites then owe, every shop has a sign, and every plate has a mark.
fn lengthen_plates(tab: BrowserTab) {
  for control in ["Pause", "4×", "Books"] { tab.click(control) }
  for firm in Firm.all {
    tab.click("{firm.title}'s books")
    tab.click("Whole firm: hasty pace")
  }

  tab.click("Close the books")
  for shop in Place.all[..8] {
    for _ in 0..3 { tab.press_in(plate(shop), "enter") }
  }

  tab.click("Play")
  wait(2s)
  tab.click("Pause")
  for shop in Place.all[..8] { tab.press_in(plate(shop), "h") }
  tab.focus("Books")
  expect [".owes", ".shut", ".mark"].map(part => tab.count(css(".labels {part}"))) == [16, 8, 16]
}

// A plate has a border, and then a little room round its text.
fn inside_border(box: BoundingBox) -> BoundingBox {
  BoundingBox { x: box.x + 2.0, y: box.y + 2.0, width: box.width - 4.0, height: box.height - 4.0 }
}

// The widths include both sides of each at which the map turns, or its plates or the styles change.
test "in an upright window of any size, every site is named, and no plate or sign hides another" {
  set_time_limit(8m)
  tab = open_undrawn(has_touch_screen: true)
  lengthen_plates(tab)
  for width in [360, 375, 430, 539, 540, 637, 638, 810, 829, 900, 901, 1100, 1101] {
    for height in [640, 700, 701, 830, 902, 1102, 2000].filter(height => height > width) {
      tab.resize(width, height)
      expect_clear_plates(tab, width)
      words = plate_boxes(tab).map(inside_border)
      for sign in tab.bounding_boxes(css(".labels .shut")) {
        expect not words.any(box => box.overlaps(sign))
      }
    }
  }
}

test "a map that's too small for names has them once it's enlarged" {
  set_time_limit(8m)
  tab = open_undrawn(Lens { window: vec2(800, 360) })
  expect tab.count(css(".labels .sr-only")) == 16
  for _ in 0..12 { tab.press("+") }
  expect tab.count(css(".labels .sr-only")) == 0
}

// A plate is a control too. Its sign and its mark count as part of it.
fn shown_plates(tab: BrowserTab) -> List<List<BoundingBox>> {
  Place.all
    .map(place => plate_selector(place) + ":not(.crowded-out)")
    .filter(shown => tab.count(css(shown)) == 1)
    .map(shown => tab.bounding_boxes(css("{shown}, {shown} :is(.shut, .mark)")))
}

test "on a map that's too small for every plate, none that shows hides another's figure" {
  set_time_limit(8m)
  tab = open_undrawn(Lens { window: vec2(844, 340) }, has_touch_screen: true)
  expect shown_plates(tab).size == 16
  lengthen_plates(tab)
  for (width, height) in [(320, 340), (560, 360), (844, 340), (667, 375), (320, 568)] {
    tab.resize(width, height)
    plates = shown_plates(tab)
    expect plates.size >= 4
    for k, one in plates {
      for l, other in plates {
        expect k == l or not other.any(box => box.overlaps(inside_border(one[0])))
      }
    }
  }

  // A plate that has given way comes back for the keyboard, or when the map is enlarged.
  tab.resize(320, 340)
  for place in Place.all {
    tab.focus(plate(place))
    expect tab.count(plate(place, ".crowded-out")) == 0
  }

  for _ in 0..12 { tab.press("+") }
  expect shown_plates(tab).size == 16
}
