fn steady_shop() -> Office { Office.steady(20, 7, 140) }

fn trade(edit office: Office, received: Crates, sold: Crates, round_trip: Size = 7) -> Crates {
  office.receive(received)
  office.release(sold)
  office.place_order(News { demand: sold, owes: 0, round_trip }, first_habits)
}

test "steady demand brings steady orders" {
  var office = steady_shop()
  for _ in 0..50 { expect trade(edit office, 20, 20) == 20 }
  expect office == steady_shop()
}

test "ten more sales raise both the forecast and the stock that's wanted" {
  var office = steady_shop()
  expect trade(edit office, 20, 30) == 29
  expect office.plan
    == Plan { forecast: 22, wanted: 198, stock: 50, on_order: 120, owes: 0, pace: :usual }
}

test "a site whose deliveries are late doesn't order the same crates again" {
  var office = steady_shop()
  for _ in 0..3 { expect trade(edit office, 0, 20) == 20 }
  expect office.stock == 0
  expect office.place_order(News { demand: 20, owes: 20, round_trip: 7 }, first_habits) == 20
}

test "a shorter road shrinks the pipeline gently, and a highway is trusted in 40 days" {
  var office = steady_shop()
  expect trade(edit office, 20, 20, round_trip: 3) == 20
  for day in 2..=101 {
    _ = office.place_order(News { demand: 20, owes: 0, round_trip: 3 }, first_habits)
    expect office.plan.wanted == if day < 40 { 180 - 2 * day } else { 100 }
  }
}
