import ./history { Stage, swing }

fn run(edit economy: Economy, days: Size) {
  for _ in 0..days { economy.pass_day() }
}

test "a rush brings ten more customers a day to one shop, for ten days" {
  var calm = Economy(7), rushed = Economy(7)
  expect rushed.start_rush(:fen_grocer)
  for day in 0..14 {
    calm.pass_day()
    rushed.pass_day()
    for place in Place.all {
      extra = rushed.chain.at(place).till.today - calm.chain.at(place).till.today
      expect extra == (if place == :fen_grocer and day < 10 { 10 } else { 0 })
    }
  }
}

test "only a shop can have a rush, and only three at once" {
  var economy = Economy(7)
  expect not economy.start_rush(:fen_depot)
  for _ in 0..3 { expect economy.start_rush(:last_stop) }
  expect not economy.start_rush(:last_stop)
}

test "a surprise comes after a long calm, unless they're turned off" {
  var economy = Economy(7)
  economy.has_surprises = each(true, false)
  run(edit economy, 80)
  expect economy.customers.rushes_at(:elm_grocer) == 0
  run(edit economy, 1)
  expect (economy.customers.rushes_at(:elm_grocer) == 1) == economy.has_surprises
}

test "the untouched history is what would have happened without wires or roadworks" {
  var plain = Economy(7), improved = Economy(7)
  expect improved.string_wire(:north_factory, :corner_shop)
  improved.rebuild_road(:hill_depot)
  expect plain.start_rush(:corner_shop) and improved.start_rush(:corner_shop)
  run(edit plain, 60)
  run(edit improved, 60)
  for stage in Stage.all {
    expect improved.history.untouched_surges(stage) == plain.history.surges(stage)
  }

  expect swing(improved.history.surges(:factories)) < swing(plain.history.surges(:factories)) / 2
}

test "one rush brings the factory both a famine and a flood" {
  var economy = Economy(7)
  expect economy.start_rush(:corner_shop)
  run(edit economy, 80)
  stocks = economy.history.days.map(day => day.net_stock[Int(Place.north_factory)])
  expect stocks[0] == 240
  expect stocks.any(stock => stock < 0) and stocks.any(stock => stock > 3 * 240)
}

test "history doesn't grow for ever" {
  var economy = Economy(7)
  run(edit economy, 600)
  expect (economy.history.days.size, economy.history.surges(:shops).size) == (480, 60)
}
