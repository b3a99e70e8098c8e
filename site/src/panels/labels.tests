// What the name plates say, and that they keep clear of each other.
import shading { vec2 }
import test_tabs { wait }
import ../helpers/driving { click_on, desk, open_undrawn }
import ../helpers/reading { plate_boxes, plate_texts }
import ../rules/economy { Economy }

with test_tabs

test "each site's plate has its stock, or else its debts" {
  set_time_limit(8m)
  tab = open_undrawn()
  var expected = Economy.opening()
  for _ in 0..3 {
    click_on(tab, :corner_shop)
    expect expected.start_rush(:corner_shop)
  }

  wait(2800ms)
  for _ in 0..3 { expected.pass_day() }
  plates = plate_texts(tab)
  expect plates[0] == "Corner Shop owes {expected.chain.at(:corner_shop).till.waiting}"
  expect plates[15] == "South Factory {expected.chain.at(:south_factory).office.stock}"

  box = plate_boxes(tab)[15]
  foot = desk.to_pixel(vec2(1470, 792)).to_f64()
  expect box.x < foot.x < box.x + box.width and box.y < foot.y < box.y + box.height
}
