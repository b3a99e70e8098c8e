import ./accounts { Charges }
import ./history { Stage, swing }

fn run(edit economy: Economy, days: Size) {
  for _ in 0..days { economy.pass_day() }
}

test "a rush brings ten more customers a day to one shop, for ten days" {
  var calm = Economy(7), rushed = Economy(7)
  expect rushed.start_rush(:fen_grocer)
  for day in 0..14 {
    calm.pass_day()
    rushed.pass_day()
    for place in Place.all {
      extra = rushed.chain.at(place).till.today - calm.chain.at(place).till.today
      expect extra == (if place == :fen_grocer and day < 10 { 10 } else { 0 })
    }
  }
}

test "only a shop can have a rush, and only three at once" {
  var economy = Economy(7)
  expect not economy.start_rush(:fen_depot)
  for _ in 0..3 { expect economy.start_rush(:last_stop) }
  expect not economy.start_rush(:last_stop)
}

test "rushes at one shop add up, each ends on its own day, and a refused one does nothing" {
  var calm = Economy(7), rushed = Economy(7), extras = List<Int>()
  for day in 0..21 {
    if day is 0 | 2 | 3 | 10 { expect rushed.start_rush(:last_stop) }
    if day == 9 {
      expect not rushed.start_rush(:last_stop) and rushed.days_since_rush() == 6
    }

    calm.pass_day()
    rushed.pass_day()
    extras.push(rushed.chain.at(:last_stop).till.today - calm.chain.at(:last_stop).till.today)
  }

  expect extras == [10, 10, 20][..] + [30; 9] + [20] + [10; 7] + [0]
}

test "with no rush, a shop's demand is within one crate of 20" (seed: u64) {
  var economy = Economy(seed)
  for _ in 0..10 {
    economy.pass_day()
    for shop in Place.all[..8] { expect 19 <= economy.chain.at(shop).till.today <= 21 }
  }
}

test "each rush puts off the next surprise by 80 days, and surprises take turns between the firms" {
  var economy = Economy(7), surprises = List<(Int, Place)>()
  run(edit economy, 50)
  expect economy.start_rush(:corner_shop)
  run(edit economy, 1)
  for day in 51..300 {
    economy.pass_day()
    if economy.latest_ripple(:both) is some(ripple) and ripple.age == 1 {
      surprises.push((day, ripple.shop))
    }
  }

  expect surprises == [(130, :elm_grocer), (210, :last_stop), (290, :hill_stores)]
}

test "a surprise comes after a long calm, unless they're turned off" {
  var economy = Economy(7)
  economy.has_surprises = each(true, false)
  run(edit economy, 80)
  expect economy.customers.rushes_at(:elm_grocer) == 0
  run(edit economy, 1)
  expect (economy.customers.rushes_at(:elm_grocer) == 1) == economy.has_surprises
}

fn wired_buyers(economy: Economy) -> List<Place> {
  Place.all.filter(place => economy.chain.at(place).is_wired)
}

fn is_at_or_below(low: Place, high: Place) -> Bool {
  low == high or (network.supplier_of(low) is some(next) and is_at_or_below(next, high))
}

test "a wire between any two places goes along just the roads between them" {
  (from, to) = (Place.all[each(0..16)], Place.all[each(0..16)])
  between = Place.all.filter(buyer => [(from, to), (to, from)].any(((low, high)) => {
    is_at_or_below(low, buyer) and is_at_or_below(buyer, high) and buyer != high
  }))

  var economy = Economy(7)
  expect economy.string_wire(from, to) == (between.size > 0)
  expect wired_buyers(economy) == between
}

test "wiring a road twice leaves its wire up, and a cut takes down just one" {
  var economy = Economy(7)
  expect economy.string_wire(:last_stop, :south_factory)
  expect economy.string_wire(:fen_grocer, :south_warehouse)
  expect wired_buyers(economy) == [:fen_grocer, :last_stop, :fen_depot, :south_warehouse]
  economy.cut_wire(:fen_depot)
  expect wired_buyers(economy) == [:fen_grocer, :last_stop, :south_warehouse]
}

test "each day moves the chain on once, and the history has that day's figures" {
  var economy = Economy(7), chain = Chain()
  for _ in 0..3 {
    expect economy.start_rush(:corner_shop) and economy.start_rush(:last_stop)
  }

  for _ in 0..70 {
    economy.pass_day()
    demand = Place.all.map(place => economy.chain.at(place).till.today)
    chain.pass_day(demand)
    expect economy.chain == chain

    // On an ordinary day, each stage asks for 160 crates.
    orders = Place.all.map(place => chain.at(place).office.plan.order())
    totals = [
      demand.sum(),
      orders[..8].sum(),
      orders[8..12].sum(),
      orders[12..14].sum(),
      orders[14..].sum(),
    ]
    for stage in Stage.all {
      expect economy.history.surges(stage, :both).last() == totals[Int(stage)] - 160
    }

    today = economy.history.days[economy.day - 1]
    expect today.net_stock
      == Place.all.map(place => chain.at(place).office.stock - chain.owed_by(place))
  }
}

test "the untouched history is what would have happened without wires or roadworks" {
  var plain = Economy(7), improved = Economy(7)
  expect improved.string_wire(:north_factory, :corner_shop)
  improved.rebuild_road(:hill_depot)
  expect plain.start_rush(:corner_shop) and improved.start_rush(:corner_shop)
  run(edit plain, 60)
  run(edit improved, 60)
  for stage in Stage.all {
    expect improved.history.untouched_surges(stage, :both) == plain.history.surges(stage, :both)
  }

  expect swing(improved.history.surges(:factories, :both))
    < swing(plain.history.surges(:factories, :both)) / 2
}

test "without roadworks, 400 days of surprises and wires come to just these figures" {
  var economy = Economy.opening()
  expect economy.string_wire(:corner_shop, :north_warehouse)
  run(edit economy, 90)
  economy.cut_wire(:hill_depot)
  run(edit economy, 310)
  expect (economy.chain.made, economy.chain.stored(), economy.chain.sold())
    == (96_535, 2_533, 91_979)
  expect economy.history.days.sum(day => day.net_stock.sum(stock => stock * stock)) == 200_049_541
}

test "one rush brings the factory both a famine and a flood" {
  var economy = Economy(7)
  expect economy.start_rush(:corner_shop)
  run(edit economy, 80)
  stocks = economy.history.days.map(day => day.net_stock[Int(Place.north_factory)])
  expect stocks[0] == 240
  expect stocks.any(stock => stock < 0) and stocks.any(stock => stock > 3 * 240)
}

test "history doesn't grow for ever" {
  var economy = Economy(7)
  run(edit economy, 600)
  expect (economy.history.days.size, economy.history.surges(:shops, :both).size) == (480, 60)

  // It's the oldest day that goes.
  before = copy economy.history.days
  run(edit economy, 1)
  expect economy.history.days[..479] == before[1..]
}

// Days on which the Corner Shop's customers ask for `asked`, and all the others for exactly 20.
fn trade_steadily(edit economy: Economy, days: Size, asked: Crates = 20) {
  for _ in 0..days {
    economy.trade(Place.all.map(place => if place == :corner_shop { asked } else { 20 }))
  }
}

// Sixty days that begin with a rush at the Corner Shop.
fn after_rush(take economy: Economy, asked: Crates = 30) -> Economy {
  expect economy.start_rush(:corner_shop)
  trade_steadily(edit economy, 10, asked: asked)
  trade_steadily(edit economy, 50)
  economy
}

fn with_whole_north(choice: Choice) -> Economy {
  var economy = Economy(7)
  for place in Firm.north.places() { economy.choose_habit(place, choice) }
  economy
}

fn statement(economy: Economy, firm: Firm) -> (Int, Int, Int) {
  (economy.bill(firm), economy.bill_if_left_alone(firm), economy.saving(firm))
}

test "a rush is billed for stock, waiting and overtime, and each day drops off after 60" {
  var economy = after_rush(Economy(7))
  expect economy.accounts.bill(:north)
    == Charges { stock: 60_909, waiting: 1_400, overtime: 13_420 }
  expect economy.accounts.site_bill(:corner_shop).total() == 5_395
  expect economy.accounts.site_bill(:north_factory).total() == 30_413
  expect statement(economy, :north) == (75_729, 75_729, 0)
  expect statement(economy, :south) == (57_600, 57_600, 0)
  trade_steadily(edit economy, 1)
  expect economy.bill(:north) == 75_780
  trade_steadily(edit economy, 9)
  expect (economy.bill(:north), economy.accounts.bill(:north).waiting) == (75_687, 0)
}

test "wires save their own firm money, and not the other" {
  var economy = Economy(7)
  expect economy.string_wire(:corner_shop, :north_factory)
  economy = after_rush(economy)
  expect statement(economy, :north) == (60_312, 75_729, 15_417)
  expect statement(economy, :south) == (57_600, 57_600, 0)
}

// The least and the most that the North Factory has lately ordered.
fn factory_orders(economy: Economy) -> (Int, Int) {
  surges = economy.history.surges(:factories, :north).sorted()
  (80 + surges[0], 80 + surges[59])
}

test "a patient firm trades overtime for waiting and saves, and a hasty one loses" {
  patient = after_rush(with_whole_north(:pace(:patient)))
  expect factory_orders(patient) == (61, 109) and patient.bill(:north) == 66_328
  expect patient.accounts.bill(:north) == Charges { stock: 60_648, waiting: 4_400, overtime: 1_280 }

  hasty = after_rush(with_whole_north(:pace(:hasty)))
  expect factory_orders(hasty) == (0, 606)
  expect statement(hasty, :north) == (111_633, 75_729, -35_904)
}

test "one day's cover saves money in a small rush, and loses it in a large one" {
  var economy = with_whole_north(:cover(:one_day))
  trade_steadily(edit economy, 100)
  expect statement(after_rush(economy), :north) == (47_592, 75_729, 28_137)
  expect statement(after_rush(economy, asked: 50), :north) == (249_327, 207_198, -42_129)
}

test "a firm's charts and peaks have only its own rush" {
  economy = after_rush(Economy(7))
  expect Scope.all.map(scope => swing(economy.history.surges(:factories, scope))) == [191, 0, 191]
  expect Scope.all.map(scope => economy.latest_ripple(scope)?.shop)
    == [:corner_shop, none, :corner_shop]
}

test "the peaks of each firm's latest rush go on growing, whatever begins across the river" {
  var alone = Economy(7), both = Economy(7)
  expect alone.start_rush(:elm_grocer)
  for shop in [Place.corner_shop, :last_stop, :elm_grocer, :quay_market] {
    expect both.start_rush(shop)
  }

  expect alone.start_rush(:corner_shop) and both.start_rush(:fen_grocer)
  run(edit alone, 30)
  run(edit both, 30)
  expect Scope.all.map(scope => both.latest_ripple(scope)?.shop)
    == [:elm_grocer, :fen_grocer, :fen_grocer]
  expect both.latest_ripple(:north)?.peaks.last() == alone.latest_ripple(:north)?.peaks.last()
}

test "the two firms' charts add up to Both, and only a changed firm has a pale line" {
  var economy = Economy.opening()
  economy.choose_habit(:quay_market, :pace(:hasty))
  expect economy.start_rush(:quay_market) and economy.start_rush(:corner_shop)
  run(edit economy, 30)
  for stage in Stage.all {
    [north, south, both] =
      Scope.all.map(scope => economy.history.surges(stage, scope)) else panic("there are three")
    expect both == List.filled_by(60, day => north[day] + south[day])
    expect economy.history.untouched_surges(stage, :north) == north
    expect (economy.history.untouched_surges(stage, :south) == south) == (stage == :customers)
  }
}

fn with_holiday(take economy: Economy) -> Economy {
  expect economy.start_holiday(:corner_shop)
  economy
}

test "on a holiday a shop sells nothing, and still takes deliveries and orders by its habits" {
  var economy = with_holiday(Economy(7))
  var stocks = List<Int>(), orders = List<Int>(), sold = List<Int>(), heard = List<Int>()
  for _ in 0..8 {
    trade_steadily(edit economy, 1)
    shop = economy.chain.at(:corner_shop)
    stocks.push(shop.office.stock)
    orders.push(shop.office.plan.order())
    sold.push(shop.till.sold)
    heard.push(shop.office.heard)
  }

  expect stocks[..5] == [80, 100, 120, 140, 160]
  expect orders == [2, 0, 0, 0, 0, 0, 0, 7]
  expect sold == [0, 0, 0, 0, 0, 20, 40, 60] and heard == [0, 0, 0, 0, 0, 20, 20, 20]
}

test "a holiday cracks the whip, and shows no saving or loss" {
  var economy = with_holiday(Economy(7))
  trade_steadily(edit economy, 60)
  expect factory_orders(economy) == (0, 202)
  expect economy.accounts.bill(:north) == Charges { stock: 58_042, waiting: 0, overtime: 13_960 }
  expect statement(economy, :north) == (72_002, 72_002, 0)
  expect statement(economy, :south) == (57_600, 57_600, 0)
}

test "wires tame a holiday's whip, against a chain that has the same holiday" {
  var economy = with_holiday(Economy(7))
  expect economy.string_wire(:corner_shop, :north_factory)
  trade_steadily(edit economy, 60)
  expect factory_orders(economy) == (48, 87)
  expect statement(economy, :north) == (56_725, 72_002, 15_277)
}

test "a rush that's started at a shut shop brings customers for just its last five days" {
  expect after_rush(with_holiday(Economy(7))).bill(:north) == 73_054

  // The public's whims are the same in both, so this is 0, then 30, and then 20 with no whims.
  var calm = Economy(7), economy = with_holiday(Economy(7))
  expect economy.start_rush(:corner_shop)
  for day in 1..=11 {
    calm.pass_day()
    economy.pass_day()
    usual = calm.chain.at(:corner_shop).till.today
    expect economy.chain.at(:corner_shop).till.today == match day {
      1..=5 => 0
      6..=10 => usual + 10
      else => usual
    }
  }
}

test "a second holiday is refused until the shop has opened, and one after that is in full" {
  var economy = with_holiday(Economy(7)), asked = List<Int>()
  for day in 0..12 {
    if day == 6 {
      expect economy.shut_until(:corner_shop) is none and economy.start_holiday(:corner_shop)
    }

    expect not economy.start_holiday(:corner_shop)
    expect economy.shut_until(:corner_shop) == (if day < 6 { 6 } else { 12 })
    trade_steadily(edit economy, 1)
    asked.push(economy.chain.at(:corner_shop).till.today)
  }

  expect asked == [0, 0, 0, 0, 0, 20, 0, 0, 0, 0, 0, 20]
}

test "every shop can be shut at once, and no other site" {
  var economy = Economy(7)
  for place in Place.all { expect economy.start_holiday(place) == (place.tier == :shop) }
  expect Place.all.filter(place => economy.is_shut(place)) == Place.all[..8]
  run(edit economy, 5)
  expect economy.chain.sold() == 0
}

test "a holiday puts off no surprise, even at its own shop, and starts no peaks" {
  var economy = Economy(7)
  run(edit economy, 78)
  expect economy.start_holiday(:elm_grocer)
  run(edit economy, 2)
  expect economy.latest_ripple(:both) is none
  run(edit economy, 1)
  expect economy.customers.rushes_at(:elm_grocer) == 1
  expect economy.chain.at(:elm_grocer).till.today == 0
}

test "a queue from before a holiday still gets its crates, and is charged for every day" {
  var economy = Economy(7), days = List<(Int, Int, Int)>()
  trade_steadily(edit economy, 1, asked: 200)
  expect economy.start_holiday(:corner_shop)
  for _ in 0..6 {
    trade_steadily(edit economy, 1)
    shop = economy.chain.at(:corner_shop)
    days.push((shop.till.waiting, shop.office.stock, economy.accounts.bill(:north).waiting))
  }

  // It had 80 crates for those 200, and 20 more come each day.
  expect days == [
    (100, 0, 11_000), (80, 0, 15_000), (60, 0, 18_000), (40, 0, 20_000), (20, 0, 21_000),
    (20, 0, 22_000),
  ]
  expect economy.saving(:north) == 0
}

test "shutting a shop doesn't make its queue free" {
  var economy = Economy.opening()
  for _ in 0..3 { expect economy.start_rush(:corner_shop) }
  run(edit economy, 8)
  expect economy.start_holiday(:corner_shop)
  expect economy.accounts.site_bill(:corner_shop).waiting == 29_650
  for owed in [90, 18, 0, 0, 0] {
    run(edit economy, 1)
    expect economy.chain.owed_by(:corner_shop) == owed
  }

  expect (economy.day, economy.accounts.site_bill(:corner_shop).waiting) == (183, 35_050)
  expect statement(economy, :north) == (95_745, 95_745, 0)
}

test "a holiday just after three rushes is billed for their queue, in both chains" {
  var economy = Economy(7)
  trade_steadily(edit economy, 10, asked: 50)
  economy = with_holiday(economy)
  trade_steadily(edit economy, 50)
  expect economy.accounts.bill(:north)
    == Charges { stock: 99_455, waiting: 51_700, overtime: 45_720 }
  expect statement(economy, :north) == (196_875, 196_875, 0)
}

type Move =
  | rush(Place)
  | holiday(Place)
  | rebuild(Place)
  | wire(Place, Place)
  | cut(Place)
  | habit(Place, Choice)

type Moves = List<Move> where it.size <= 40

// Rushes and holidays may be anywhere, but nothing else is done to a firm that's `spared`.
fn make_move(edit economy: Economy, move: Move, spared: Firm) {
  match move {
    :rush(shop) => _ = economy.start_rush(shop)
    :holiday(shop) => _ = economy.start_holiday(shop)
    :rebuild(buyer) => if buyer.firm != spared { economy.rebuild_road(buyer) }
    :wire(from, to) => if from.firm != spared { _ = economy.string_wire(from, to) }
    :cut(buyer) => if buyer.firm != spared { economy.cut_wire(buyer) }
    :habit(place, choice) => if place.firm != spared { economy.choose_habit(place, choice) }
  }
}

// A day's charges, straight from README.md.
fn plain_charge(chain: Chain, place: Place) -> Int {
  site = chain.at(place)
  site.office.stock + match place.tier {
    :shop => 50 * chain.owed_by(place)
    :factory if site.office.plan.order() > 100 => 20 * (site.office.plan.order() - 100)
    else => 0
  }
}

test "whatever is done, a bill is the last 60 days' charges, and a firm left alone saves nothing" (
  moves: Moves,
  spared: Firm,
) {
  var economy = Economy(7), charged = List<List<Int>>()
  for day in 0..70 {
    if moves.get(day) is some(move) { make_move(edit economy, move, spared) }
    economy.pass_day()
    charged.push(Place.all.map(place => plain_charge(economy.chain, place)))
    for firm in Firm.all {
      expect economy.bill(firm)
        == charged[max(day - 59, 0)..].sum(all => firm.places().sum(place => all[Int(place)]))
    }

    expect economy.saving(spared) == 0
  }
}

// Each spell gives some sites a rush and some a holiday, and then a day passes.
data Spell { rushes: FewPlaces, holidays: FewPlaces }
type FewPlaces = List<Place> where it.size <= 6
type Spells = List<Spell> where it.size <= 30

test "holidays take away five days of their own shops' customers, and no others" (spells: Spells) {
  var economy = Economy(7), always_open = Economy(7)

  // The days on which each place has no customers, straight from README.md.
  var days_off = Set<(Place, Int)>()
  for today in 0..40 {
    if spells.get(today) is some(spell) {
      for place in spell.holidays {
        is_shut = days_off.has((place, today)) or days_off.has((place, today + 1))
        is_given = place.tier == :shop and not is_shut
        expect economy.start_holiday(place) == is_given
        if is_given {
          for later in 1..=5 { _ = days_off.add((place, today + later)) }
        }
      }

      for place in spell.rushes {
        expect economy.start_rush(place) == always_open.start_rush(place)
      }
    }

    economy.pass_day()
    always_open.pass_day()
    for place in Place.all {
      expect economy.chain.at(place).till.today
        == (if days_off.has((place, today + 1)) {
          0
        } else {
          always_open.chain.at(place).till.today
        })
    }

    expect economy.saving(:north) == 0 and economy.saving(:south) == 0
  }
}
