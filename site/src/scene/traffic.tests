import ../map/atlas { Atlas }

test "a slip for an order of none isn't drawn" {
  var road = Road.steady(:highway, 20), before = Sketch {}, after = Sketch {}
  add_traffic(edit before, Atlas {}.course(:corner_shop, 0), road, 20, 0.5)
  road.post(0)
  add_traffic(edit after, Atlas {}.course(:corner_shop, 0), road, 20, 0.5)
  expect before.shapes.size > 0 and after == before
}
