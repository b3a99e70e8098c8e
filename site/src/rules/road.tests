// What the buyer receives on each of these days, from a supplier that never runs short.
fn deliveries(edit road: Road, days: Size) -> List<Int> {
  var received = List<Int>()
  for _ in 0..days {
    received.push(road.travel())
    road.ship(road.owed)
  }

  received
}

test "an order comes back as crates after the round trip, and no sooner" {
  (grade, days) = each((Grade.track, 7), (Grade.paved, 5), (Grade.highway, 3), (Grade.line, 5))
  var road = Road.steady(grade, 0)
  road.post(9)
  expect deliveries(edit road, days + 1) == List.filled(days - 1, 0) + [9, 0]
}

test "a steady road has one day's trade for each day of its round trip" {
  var road = Road.steady(:paved, 20)
  expect deliveries(edit road, 6) == [20, 20, 20, 20, 20, 0]
}

test "an order that isn't filled stays owed" {
  var road = Road.steady(:track, 0)
  road.post(9)
  for _ in 0..100 { expect road.travel() == 0 }
  road.ship(4)
  expect (road.owed, road.trucks.load) == (5, 4)
}

test "shortening a road hurries its traffic and loses none" {
  var road = Road.steady(:track, 10)
  road.rebuild()
  road.rebuild()
  expect deliveries(edit road, 4) == [20, 20, 30, 0]
}
