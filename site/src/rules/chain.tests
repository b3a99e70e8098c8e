import ./habits { Pace }

const upstream: List<Place> = [:corner_shop, :hill_depot, :north_warehouse, :north_factory]

fn demand_with(extra: Crates, at: Place = :corner_shop) -> List<Crates> {
  Place.all.map(place => if place == at { 20 + extra } else { 20 })
}

fn wired() -> Chain {
  var chain = Chain()
  for buyer in upstream[..3] { chain.set_wire(buyer, true) }
  chain
}

// A place's daily orders, when the corner shop sells ten extra crates a day for the first ten days.
fn orders_in_rush(take chain: Chain, place: Place) -> List<Int> {
  var orders = List<Int>()
  for day in 0..150 {
    chain.pass_day(demand_with(if day < 10 { 10 } else { 0 }))
    orders.push(chain.at(place).office.plan.order())
  }

  orders
}

fn swing(chain: Chain, place: Place) -> Int {
  orders = orders_in_rush(chain, place).sorted()
  orders[orders.size - 1] - orders[0]
}

// The first day on which a place hears of a rush that begins on day 0.
fn first_hears(take chain: Chain, place: Place) -> Int? {
  for day in 0..30 {
    chain.pass_day(demand_with(10))
    if chain.at(place).office != Chain().at(place).office { return day }
  }

  none
}

test "ordinary days change nothing but the totals" {
  var chain = Chain()
  for _ in 0..30 { chain.pass_day(demand_with(0)) }
  for place in Place.all { expect chain.at(place).office == Chain().at(place).office }
  expect (chain.stored(), chain.traveling(), chain.sold(), chain.made) == (1920, 2560, 4800, 9280)
}

test "a rush swells at every step upstream, and then dies away" {
  swings = upstream.map(place => swing(Chain(), place))

  // The last step grows least, since an order can't fall below zero.
  for tier in 1..4 { expect swings[tier] > swings[tier - 1] * 7 / 5 }
  expect swings[3] > 150
  expect orders_in_rush(Chain(), :north_factory)[140..] == [80; 10]
}

test "the other firm never feels it" { expect swing(Chain(), :south_factory) == 0 }

test "wires tame the whip, and so do highways once they have settled" {
  var quick = Chain()
  for buyer in upstream + upstream { quick.rebuild_road(buyer) }
  for _ in 0..250 { quick.pass_day(demand_with(0)) }

  wild = swing(Chain(), :north_factory)
  expect swing(wired(), :north_factory) < wild / 4
  expect swing(quick, :north_factory) < wild * 2 / 3
}

fn with_roadworks(take chain: Chain, clicks: Size, buyers: [Place] = upstream[..3]) -> Chain {
  for _ in 0..clicks {
    for buyer in buyers { chain.rebuild_road(buyer) }
  }

  chain
}

fn after_calm(take chain: Chain, days: Size) -> Chain {
  for _ in 0..days { chain.pass_day(demand_with(0)) }
  chain
}

// What the North Factory goes through in 200 days of steady demand. Its usual order is 80, and it's
// `unsettled` until the last day on which that's out by more than a tenth.
data Jolt {
  highest_order: Int = 80,
  lowest_order: Int = 80,
  most_owed: Int = 0,
  most_stock: Int = 240,
  days_unsettled: Int = 0,
}

fn jolt_of(take chain: Chain) -> Jolt {
  var jolt = Jolt {}
  for day in 1..=200 {
    chain.pass_day(demand_with(0))
    office = chain.at(:north_factory).office
    jolt.highest_order = max(jolt.highest_order, office.plan.order())
    jolt.lowest_order = min(jolt.lowest_order, office.plan.order())
    jolt.most_owed = max(jolt.most_owed, chain.owed_by(:north_factory))
    jolt.most_stock = max(jolt.most_stock, office.stock)
    if (office.plan.order() - 80).abs() > 8 { jolt.days_unsettled = day }
  }

  jolt
}

// The crates that set out for a buyer on the latest day.
fn shipped_to(chain: Chain, buyer: Place) -> Int {
  chain.at(buyer).road.trucks.parcels
    .filter(load => load.steps_left == lane.length)
    .sum(load => load.crates)
}

test "a new highway lands three days of slips at once, and all are filled, but only one is heard" {
  chain = after_calm(with_roadworks(Chain(), 2, buyers: [:corner_shop]), 1)
  expect (shipped_to(chain, :corner_shop), chain.owed_by(:hill_depot)) == (60, 0)
  expect chain.at(:hill_depot).office.heard == 40

  whole_line = after_calm(with_roadworks(Chain(), 2), 1)
  expect upstream.map(place => whole_line.at(place).office.heard) == [20, 40, 80, 80]
}

test "on a morning with no slip, a supplier ships nothing and hears the last order again" {
  var chain = after_calm(with_roadworks(Chain(), 2, buyers: [:corner_shop]), 300)
  chain.rebuild_road(:corner_shop)
  for shipped in [0, 0, 20] {
    chain.pass_day(demand_with(0))
    expect (shipped_to(chain, :corner_shop), chain.at(:hill_depot).office.heard) == (shipped, 40)
  }
}

test "of several slips that arrive together, a supplier hears the one that was posted last" {
  var chain = Chain()
  for order in [29, 34, 37] {
    chain.pass_day(demand_with(10))
    expect chain.at(:corner_shop).office.plan.order() == order
  }

  chain = with_roadworks(chain, 2, buyers: [:corner_shop])
  chain.pass_day(demand_with(10))
  expect shipped_to(chain, :corner_shop) + chain.at(:corner_shop).road.owed == 100
  expect chain.at(:hill_depot).office.heard == 37 + 20
}

test "an order of none is heard as none, on the morning when its slip arrives" {
  var chain = Chain(), ordered = Map<Int, Int>(), heard = Map<Int, Int>()
  for day in 1..=40 {
    chain.pass_day(demand_with(if day <= 10 { 30 } else { 0 }))
    ordered[day] = chain.at(:north_warehouse).office.plan.order()
    heard[day] = chain.at(:north_factory).office.heard
  }

  for k, order in [53][..] + [0; 17] + [19] {
    expect (ordered[19 + k], heard[22 + k]) == (order, order)
  }
}

test "a supplier notes each order while a wire is up, and hears the newest once it's cut" {
  var chain = after_calm(with_roadworks(Chain(), 2, buyers: [:corner_shop]), 300)
  chain.set_wire(:corner_shop, true)
  chain.pass_day(demand_with(10))
  expect chain.at(:corner_shop).office.plan.order() == 26
  chain.pass_day(demand_with(10))
  expect chain.at(:hill_depot).office.heard == 30 + 20

  // The road is a track again, so no slip comes on the morning after the cut.
  chain.set_wire(:corner_shop, false)
  chain.rebuild_road(:corner_shop)
  chain.pass_day(demand_with(10))
  expect (shipped_to(chain, :corner_shop), chain.at(:hill_depot).office.heard) == (0, 26 + 20)
}

test "building three highways swings the factory less than a rush does" {
  jolt = jolt_of(with_roadworks(Chain(), 2))
  expect jolt == Jolt {
    highest_order: 127,
    lowest_order: 43,
    most_owed: 0,
    most_stock: 368,
    days_unsettled: 57,
  }

  expect swing(Chain(), :north_factory) == 191
}

test "the jolt is smaller for paving or with wires, and larger for every road at once" {
  (chain, highest, lowest, owed) = each(
    (with_roadworks(Chain(), 1), 100, 47, 0),
    (with_roadworks(wired(), 2), 120, 66, 0),
    (with_roadworks(Chain(), 2, buyers: Place.all), 186, 0, 128),
  )
  jolt = jolt_of(chain)
  expect (jolt.highest_order, jolt.lowest_order, jolt.most_owed) == (highest, lowest, owed)
}

test "turning highways back into tracks leaves a gap in the slips, but not in what's heard" {
  chain = with_roadworks(after_calm(with_roadworks(Chain(), 2), 250), 1)
  expect after_calm(chain, 1).at(:north_factory).office.heard == 80
  jolt = jolt_of(chain)
  expect (jolt.highest_order, jolt.lowest_order, jolt.most_owed) == (114, 45, 0)
}

test "every site's order is back to normal within 82 days of any roadworks on one line" {
  var chain = Chain()
  for buyer in upstream[..3] { chain = with_roadworks(chain, each(0..3), buyers: [buyer]) }
  chain = after_calm(chain, 81)
  for _ in 0..90 {
    chain.pass_day(demand_with(0))
    for place in Place.all {
      expect (chain.at(place).office.plan.order(), chain.owed_by(place)) == (place.usual_trade(), 0)
    }
  }
}

test "no site ever owes a crate because the three roads were paved or made highways" {
  var chain = with_roadworks(Chain(), each(1, 2))
  for _ in 0..200 {
    chain.pass_day(demand_with(0))
    expect Place.all.all(place => chain.owed_by(place) == 0)
  }
}

test "new highways calm a rush at once, and more as they're trusted" {
  (clicks, days, lowest, highest) =
    each((0, 0, 0, 191), (2, 0, 0, 161), (2, 20, 0, 139), (2, 60, 18, 141), (2, 250, 18, 141))
  orders =
    orders_in_rush(after_calm(with_roadworks(Chain(), clicks), days), :north_factory).sorted()
  expect (orders[0], orders[orders.size - 1]) == (lowest, highest)
}

test "news takes three days for each track, and one for each wire" {
  expect upstream.filter_map(place => first_hears(Chain(), place)) == [0, 3, 6, 9]
  expect upstream.filter_map(place => first_hears(wired(), place)) == [0, 1, 2, 3]
}

// A shop, its depot, its warehouse and its factory.
fn line_from(shop: Int) -> List<Place> {
  [shop, 8 + shop / 2, 12 + shop / 4, 14 + shop / 4].map(at => Place.all[at])
}

test "word of a queue at any shop takes just as long as its roads and wires say" {
  line = line_from(each(0..8))
  (wires, roadworks) = (each(0..8), each([0, 1, 2], [1, 2, 0], [2, 0, 1]))
  var calm = Chain(), arrivals: List<Int> = [0]
  for tier, clicks in roadworks {
    is_wired = ((wires >> tier) & 1) == 1
    calm.set_wire(line[tier], is_wired)
    for _ in 0..clicks { calm.rebuild_road(line[tier]) }
    arrivals.push(arrivals[tier] + if is_wired { 1 } else { 3 - clicks })
  }

  var rushed = copy calm
  for day in 0..=arrivals[3] {
    calm.pass_day(demand_with(0))
    rushed.pass_day(demand_with(200, at: line[0]))
    expect rushed.at(line[0]).till.waiting > 0
    for tier, place in line {
      expect (rushed.at(place).office == calm.at(place).office) == (day < arrivals[tier])
    }
  }
}

test "a depot knows nothing of the queue at its shop, even over a wire" {
  var chain = Chain()
  chain.set_wire(:last_stop, each(false, true))
  chain.pass_day(demand_with(200, at: :last_stop))
  chain.pass_day(demand_with(0))
  expect (chain.at(:last_stop).till.waiting, chain.at(:fen_depot).office.plan.owes) == (140, 0)
}

test "a line of wires brings a shop's own figure to the factory, with those who had to wait" {
  var chain = wired(), heard = List<Int>()
  for extra in [200, 0, 0, 0, 0] {
    chain.pass_day(demand_with(extra))
    heard.push(chain.at(:north_factory).office.heard)
  }

  expect heard == [80, 80, 80, 280, 80]
}

test "a depot that runs out shares what it has, and owes the rest" {
  var chain = Chain()
  chain.pass_day(demand_with(200))
  expect chain.at(:corner_shop).office.plan.order() == 200
  for _ in 0..3 { chain.pass_day(demand_with(0)) }

  // It has 120 crates and receives 40, against orders for 200 and 20.
  expect (chain.at(:corner_shop).road.owed, chain.at(:hill_stores).road.owed) == (55, 5)
  expect (chain.at(:hill_depot).office.stock, chain.owed_by(:hill_depot)) == (0, 60)
}

fn with_habit(take chain: Chain, choice: Choice) -> Chain {
  chain.choose_habit(:corner_shop, choice)
  chain
}

test "a shop's pace sets how hard it orders in a rush" {
  orders = Pace.all.map(pace => orders_in_rush(with_habit(Chain(), :pace(pace)), :corner_shop))
  expect orders.map(daily => (daily[0], daily[1], daily[2]))
    == [(43, 49, 47), (29, 34, 37), (23, 26, 28)]
}

test "a new pace counts from the next order, and leaves the last one as it was placed" {
  var chain = Chain()
  chain.pass_day(demand_with(10))
  chain.choose_habit(:corner_shop, :pace(:patient))
  placed = chain.at(:corner_shop).office.plan
  expect (placed.order(), placed.pace) == (29, :usual)
  chain.pass_day(demand_with(10))
  next = chain.at(:corner_shop).office.plan
  expect (next.order(), next.pace) == (27, :patient)
}

// What the Corner Shop wants on each of the coming days, with no rush.
fn wants(edit chain: Chain, days: Size) -> List<Int> {
  var wanted = List<Int>()
  for _ in 0..days {
    chain.pass_day(demand_with(0))
    wanted.push(chain.at(:corner_shop).office.plan.wanted)
  }

  wanted
}

test "the cover that a site aims for moves 0.1 of a day at a time, from wherever it stands" {
  var chain = with_habit(Chain(), :cover(:five_days))
  expect wants(edit chain, 5) == [182, 184, 186, 188, 190]
  chain.choose_habit(:corner_shop, :cover(:one_day))
  expect wants(edit chain, 24) == List.filled_by(24, k => 188 - 2 * k)
  expect wants(edit chain, 50) == [140; 50]
}

test "cover and trust in a road move at the same time" {
  var chain = with_roadworks(with_habit(Chain(), :cover(:five_days)), 2, buyers: [:corner_shop])
  expect wants(edit chain, 20) == [180; 20]
  expect wants(edit chain, 19) == List.filled_by(19, k => 178 - 2 * k)
  expect wants(edit chain, 50) == [140; 50]
}

test "a depot learns of its shop's new habit only when a different slip arrives" {
  var plain = Chain()
  plain.set_wire(:corner_shop, each(false, true))

  // A tenth of a day's cover is lost in the rounding of the first order.
  (choice, first_day) =
    each((Choice.pace(:hasty), 0), (:pace(:patient), 0), (:cover(:five_days), 1))
  var changed = with_habit(plain, choice)
  for day in 0..=first_day + 3 {
    plain.pass_day(demand_with(10))
    changed.pass_day(demand_with(10))
    orders = [plain, changed].map(chain => chain.at(:corner_shop).office.plan.order())
    expect (orders[0] == orders[1]) == (day < first_day)
    expect (changed.at(:hill_depot).office == plain.at(:hill_depot).office) == (day < first_day + 3)
  }
}

type Meddling =
  | rush(Place, u8)
  | rebuild(Place)
  | wire(Place, Bool)
  | habit(Place, Choice)
  | closed_day

test "whatever is done, no crate sits beside a debt, and every debt is paid in the end" (
  meddlings: List<Meddling>,
) {
  var chain = Chain(), asked = 0
  for meddling in meddlings {
    var demand = demand_with(0)
    match meddling {
      :rush(place, extra) => demand = demand_with(extra, at: place)
      :rebuild(place) => chain.rebuild_road(place)
      :wire(place, is_wired) => chain.set_wire(place, is_wired)
      :habit(place, choice) => chain.choose_habit(place, choice)
      :closed_day => demand.fill(0)
    }

    chain.pass_day(demand)
    asked += demand[..8].sum()
    for place in Place.all {
      expect chain.at(place).office.stock == 0 or chain.owed_by(place) == 0
    }
  }

  for _ in 0..60 { chain.pass_day(List.filled(16, 0)) }
  expect chain.sold() == asked
  expect Place.all.all(place => chain.owed_by(place) == 0)
}
