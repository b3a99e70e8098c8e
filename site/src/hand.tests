import shading { vec2 }
import test_tabs { css }
import ./looking { open_undrawn }
import ./map/lens { Lens }
import ./rules/network { Place }

with test_tabs

test "a click on the end of the Corner Shop's name plate starts a rush there" {
  set_time_limit(8m)
  tab = open_undrawn()
  plate = tab.bounding_boxes(css(".labels button"))[0]
  tab.point_at(css("canvas"), plate.x + plate.width * 0.9, plate.y + plate.height / 2.0)
  tab.pointer_down()
  tab.pointer_up()
  expect tab.texts(css("aside h2")) == ["Corner Shop"]
  expect tab.has_text(css(".peaks"), "the rush at Corner Shop")
}

test "every part of every name plate stands for its own site" {
  set_time_limit(8m)
  tab = open_undrawn(Lens { window: each(vec2(1280, 720), vec2(390, 760)) })
  for k, plate in tab.bounding_boxes(css(".labels button")) {
    for (x, y) in [(0.05, 0.1), (0.95, 0.1), (0.05, 0.9), (0.5, 0.9), (0.95, 0.9)] {
      tab.point_at(css("canvas"), plate.x + plate.width * x, plate.y + plate.height * y)
      expect tab.texts(css("aside h2")) == [Place.all[k].title]
    }
  }
}
