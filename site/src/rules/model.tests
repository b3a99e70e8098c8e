// A slow, plain chain, written from README.md. It shares no arithmetic with the real one, and has
// no running totals: whatever it needs, it counts from the parcels and the debts.
import ./chain { Chain }
import ./habits { Choice }
import ./lane { Crates }
import ./network { Place }

// Places are numbered as in `Place.all`: eight shops, four depots, two warehouses and two
// factories.
const shop_count = 8
const first_factory = 14
const suppliers: List<Int> = [8, 8, 9, 9, 10, 10, 11, 11, 12, 12, 13, 13, 14, 15]
const usual_trades: List<Int> = [20, 20, 20, 20, 20, 20, 20, 20, 40, 40, 40, 40, 80, 80, 80, 80]

// `gone` is in sixtieths of the road, and `sent_on` is the day on which it set out.
data Traveler { crates: Int, gone: Int, sent_on: Int }

// `forecast`, `trusted_trip` and both covers are in hundredths, and `owed` is what its supplier
// owes it. `opened` has every slip of its own that has reached its supplier.
data PlainSite {
  stock: Int,
  forecast: Int,
  heard: Int,
  trusted_trip: Int,
  slip_days: Int,
  crate_days: Int,
  slips: List<Traveler>,
  opened: List<Traveler>,
  trucks: List<Traveler>,
  owed: Int = 0,
  waiting: Int = 0,
  order: Int = 0,
  is_wired: Bool = false,
  forecast_parts: Int = 5,
  gap_parts: Int = 4,
  chosen_cover: Int = 300,
  aimed_cover: Int = 300,
}

data PlainChain { sites: List<PlainSite>, made: Int, sold: Int = 0, day: Int = 0 }

fn plain_chain() -> PlainChain {
  sites = List.filled_by(16, at => {
    (daily, slip_days) = (usual_trades[at], if at < first_factory { 3 } else { 1 })
    PlainSite {
      stock: 3 * daily,
      forecast: 100 * daily,
      heard: daily,
      trusted_trip: 100 * (slip_days + 4),
      slip_days,
      crate_days: 4,
      slips: List.filled_by(slip_days, day => Traveler {
        crates: daily,
        gone: day * 60 / slip_days,
        sent_on: -day,
      }),
      opened: [Traveler { crates: daily, gone: 60, sent_on: -slip_days }],
      trucks: List.filled_by(4, day => Traveler { crates: daily, gone: day * 15, sent_on: -day }),
    }
  })

  PlainChain { sites, made: (3 + 4) * usual_trades.sum() }
}

fn total(travelers: [Traveler]) -> Int { travelers.sum(traveler => traveler.crates) }

// Returns those that arrive.
fn walk(edit travelers: List<Traveler>, days: Int) -> List<Traveler> {
  for edit traveler in travelers { traveler.gone += 60 / days }
  arrived = travelers.filter(traveler => traveler.gone >= 60)
  travelers.retain(traveler => traveler.gone < 60)
  arrived
}

fn buyers_of(at: Int) -> List<Int> {
  List.filled_by(first_factory, buyer => buyer).filter(buyer => suppliers[buyer] == at)
}

fn PlainChain.debt(self, at: Int) -> Int {
  @sites[at].waiting + buyers_of(at).sum(buyer => @sites[buyer].owed)
}

fn PlainChain.rebuild_road(edit self, at: Int) {
  if at >= first_factory { return }
  edit site = @sites[at]
  site.slip_days = if site.slip_days == 1 { 3 } else { site.slip_days - 1 }
  site.crate_days = site.slip_days + 1
}

fn PlainChain.choose_habit(edit self, at: Int, choice: Choice) {
  edit site = @sites[at]
  match choice {
    :pace(:hasty) => (site.forecast_parts, site.gap_parts) = (3, 2)
    :pace(:usual) => (site.forecast_parts, site.gap_parts) = (5, 4)
    :pace(:patient) => (site.forecast_parts, site.gap_parts) = (10, 8)
    :cover(:one_day) => site.chosen_cover = 100
    :cover(:three_days) => site.chosen_cover = 300
    :cover(:five_days) => site.chosen_cover = 500
  }
}

fn PlainChain.pass_day(edit self, demand: [Crates]) {
  @day += 1
  var heard = List.filled(16, 0)
  for at in 0..16 {
    edit site = @sites[at]
    opened = walk(edit site.slips, site.slip_days)
    site.owed += total(opened)
    site.opened.extend(opened)
    site.stock += total(walk(edit site.trucks, site.crate_days))
    newest = site.opened.max_by(slip => slip.sent_on) else panic("it began with one")
    if at < first_factory {
      heard[suppliers[at]] += if site.is_wired { site.heard } else { newest.crates }
    }
  }

  for shop in 0..shop_count {
    heard[shop] = demand[shop]
    @sell(shop, demand[shop])
  }

  for supplier in shop_count..16 { @share_out(supplier) }
  for factory in first_factory..16 {
    @made += @sites[factory].owed
    @send(factory, @sites[factory].owed)
  }

  for at in 0..16 { @order(at, heard[at]) }
}

fn PlainChain.sell(edit self, shop: Int, customers: Int) {
  edit site = @sites[shop]
  site.waiting += customers
  while site.waiting > 0 and site.stock > 0 {
    site.waiting -= 1
    site.stock -= 1
    @sold += 1
  }
}

// A supplier has one buyer or two, and in a shortage the last gets the odd crate.
fn PlainChain.share_out(edit self, supplier: Int) {
  debt = @debt(supplier)
  if debt == 0 { return }
  (buyers, crates) = (buyers_of(supplier), min(@sites[supplier].stock, debt))
  first_share = crates * @sites[buyers[0]].owed / debt
  @send(buyers[0], first_share)
  @send(buyers[buyers.size - 1], crates - first_share)
  @sites[supplier].stock -= crates
}

fn PlainChain.send(edit self, buyer: Int, crates: Int) {
  @sites[buyer].owed -= crates
  @sites[buyer].trucks.push(Traveler { crates, gone: 0, sent_on: @day })
}

fn PlainChain.order(edit self, at: Int, heard: Int) {
  debt = @debt(at)
  edit site = @sites[at]
  site.heard = heard
  site.forecast += (100 * heard - site.forecast) / site.forecast_parts
  trip = 100 * (site.slip_days + site.crate_days)
  if site.trusted_trip > trip { site.trusted_trip -= 10 }
  if site.trusted_trip < trip { site.trusted_trip += 10 }
  if site.aimed_cover > site.chosen_cover { site.aimed_cover -= 10 }
  if site.aimed_cover < site.chosen_cover { site.aimed_cover += 10 }

  // The pipeline is the round trip, less the day that today's order covers.
  wanted = (site.forecast * (site.trusted_trip - 100 + site.aimed_cover) + 5_000) / 10_000
  counted_on = site.stock + total(site.slips) + site.owed + total(site.trucks) - debt
  site.order = max((site.forecast + 50) / 100 + (wanted - counted_on) / site.gap_parts, 0)
  site.slips.push(Traveler { crates: site.order, gone: 0, sent_on: @day })
}

// Some roadworks, habits and wiring, and then a few days on which each shop has its own number of
// customers.
data Spell {
  rebuilt: List<Place>,
  chosen: List<(Place, Choice)> = [],
  wired: [Bool; 14],
  customers: [u8; 8],
  days: Days,
}

type Days = Int where 1 <= it <= 12
type Spells = List<Spell> where it.size <= 10

fn compare(spells: [Spell]) {
  var chain = Chain(), plain = plain_chain()
  for spell in spells {
    for place in spell.rebuilt {
      chain.rebuild_road(place)
      plain.rebuild_road(Int(place))
    }

    for (place, choice) in spell.chosen {
      chain.choose_habit(place, choice)
      plain.choose_habit(Int(place), choice)
    }

    for at, is_wired in spell.wired {
      chain.set_wire(Place.all[at], is_wired)
      plain.sites[at].is_wired = is_wired
    }

    // The entries beyond the shops' should never be read.
    var demand = List.filled(16, Crates(999))
    for shop, customers in spell.customers { demand[shop] = customers }
    for _ in 0..spell.days {
      chain.pass_day(demand)
      plain.pass_day(demand)
      expect_alike(chain, plain)
    }
  }
}

fn expect_alike(chain: Chain, plain: PlainChain) {
  expect (chain.made, chain.sold()) == (plain.made, plain.sold)
  for at, place in Place.all {
    (office, road, site) = (chain.at(place).office, chain.at(place).road, plain.sites[at])
    expect (office.heard, office.plan.order()) == (site.heard, site.order)
    expect (office.stock, chain.owed_by(place)) == (site.stock, plain.debt(at))
    expect (road.slips.load, road.owed, road.trucks.load)
      == (total(site.slips), site.owed, total(site.trucks))
  }
}

test "the chain agrees with a plain model, whatever is done to it" (spells: Spells) {
  compare(spells)
}

// Generated spells are too short and busy for a glut to clear, or for a road to be trusted.
test "the chain agrees with a plain model through a long calm after each upheaval" {
  choices: List<Choice> =
    each([], [:pace(:hasty), :cover(:one_day), :pace(:patient), :cover(:five_days), :pace(:usual)])
  var spells = List<Spell>(), wired = [false; 14]
  for upheaval in 0..3 {
    for at in 0..14 { wired[at] = at % 3 == upheaval }
    spells.push(Spell {
      rebuilt: Place.all,
      chosen: Place.all.filter_map(
        place => choices.get((Int(place) + upheaval) % 5).map(choice => (place, choice))
      ),
      wired,
      customers: [50, 20, 0, 31, 19, 20, 40, 90],
      days: 10,
    })

    for _ in 0..12 {
      spells.push(Spell { rebuilt: [], wired, customers: [20; 8], days: 12 })
    }
  }

  compare(spells)
}
