import shading { vec2 }
import test_tabs { css }
import ./looking { open_undrawn }

with test_tabs

test "a click on the end of the Corner Shop's name plate starts a rush there" {
  set_time_limit(8m)
  tab = open_undrawn()
  plate = tab.bounding_boxes(css(".labels button"))[0]
  tab.point_at(css("canvas"), plate.x + plate.width * 0.9, plate.y + plate.height / 2.0)
  tab.pointer_down()
  tab.pointer_up()
  expect tab.texts(css("aside h2")) == ["Corner Shop"]
  expect tab.has_text(css(".peaks"), "the rush at Corner Shop")
}
