// The whole supply chain, and what happens in a day.
import ./lane { Crates }
import ./network { Place }
import ./office { News }
import ./site { Site }

// `made` includes the crates that the world began with.
pub type Chain { sites: List<Site>, pub readonly made: Int } where sites.size == Place.all.size
  // Crates made equal crates stored, traveling and sold.
  claim @made
    == @sites.sum(site => site.office.stock)
      + @sites.sum(site => site.road.trucks.load)
      + @sites.sum(site => site.till.sold)

// A chain that has only ever known ordinary days.
pub fn Chain.new() -> Chain {
  sites = Place.all.map(
    place => Site.steady(if place.tier == :factory { :line } else { :track }, place.usual_trade())
  )
  Chain {
    made: sites.sum(site => site.office.stock) + sites.sum(site => site.road.trucks.load),
    sites,
  }
}

pub fn Chain.at(self, place: Place) -> read Site { @sites[Int(place)] }
pub fn Chain.stored(self) -> Int { @sites.sum(site => site.office.stock) }
pub fn Chain.traveling(self) -> Int { @sites.sum(site => site.road.trucks.load) }
pub fn Chain.sold(self) -> Int { @sites.sum(site => site.till.sold) }

pub proof fn the_ledger_balances(chain: Chain) {
  claim chain.made == chain.stored() + chain.traveling() + chain.sold()
}

// All that a place has been asked for and hasn't handed over.
pub fn Chain.owed_by(self, place: Place) -> Crates {
  @at(place).till.waiting + place.buyers().sum(buyer => @at(buyer).road.owed)
}

pub fn Chain.rebuild_road(edit self, buyer: Place) { @sites[Int(buyer)].rebuild_road() }

pub fn Chain.set_wire(edit self, buyer: Place, is_wired: Bool) {
  @sites[Int(buyer)].is_wired = is_wired
}

// `demand` has what the public asks for at each place, and only the shops' entries are read.
pub fn Chain.pass_day(edit self, demand: [Crates]) {
  require demand.size == Place.all.size

  for place in Place.all { @take_deliveries(place) }
  for place in Place.all {
    if place.tier == :shop {
      @serve_customers(place, demand[Int(place)])
    } else {
      @serve_buyers(place)
    }

    if place.tier == :factory { @manufacture(place) }
  }

  // All the news is gathered before anyone acts on it, so word takes a day to cross each wire.
  news = Place.all.map(place => @news_for(place))
  for place in Place.all { @place_order(place, news[Int(place)]) }
}

fn Chain.take_deliveries(edit self, place: Place) { @sites[Int(place)].take_deliveries() }

fn Chain.serve_customers(edit self, shop: Place, demand: Crates) {
  @sites[Int(shop)].serve_customers(demand)
}

// A supplier that's short shares what it has in proportion to what each buyer is owed.
fn Chain.serve_buyers(edit self, supplier: Place) {
  var unserved = @owed_by(supplier)
  for buyer in supplier.buyers() {
    owed = @at(buyer).road.owed
    @ship(supplier, buyer, fair_share(@at(supplier).office.stock, owed, unserved))
    unserved -= owed
  }
}

fn fair_share(stock: Crates, owed: Crates, owed_to_all: Crates) -> Crates {
  require owed <= owed_to_all
  claim result <= stock and result <= owed
  claim if stock >= owed_to_all { result == owed }

  // The last buyer to be served gets all that's left, so rounding strands no crate.
  claim if owed == owed_to_all { result == min(stock, owed) }

  if stock >= owed_to_all { owed } else { stock * owed / owed_to_all }
}

fn Chain.ship(edit self, supplier: Place, buyer: Place, crates: Crates) {
  @sites[Int(supplier)].release(crates)
  @sites[Int(buyer)].load_truck(crates)
}

// The works make whatever their factory asks for. This is the only source of crates.
fn Chain.manufacture(edit self, factory: Place) {
  batch = @at(factory).road.owed
  @sites[Int(factory)].load_truck(batch)
  @made += batch
}

fn Chain.place_order(edit self, place: Place, news: News) { @sites[Int(place)].place_order(news) }

// A supplier still has to fill a wired buyer's slips, but it forecasts from the wire instead.
fn Chain.news_for(self, place: Place) -> News {
  from_buyers = place.buyers().sum(buyer => {
    site = @at(buyer)
    if site.is_wired { site.office.heard } else { site.road.opened }
  })

  News {
    demand: @at(place).till.today + from_buyers,
    owes: @owed_by(place),
    round_trip: @at(place).road.grade.round_trip(),
  }
}

// All that a supplier can know of a buyer: the slips that it opened today, what it still owes, and
// what comes over the wire if there is one.
spec fn look_alike_to_supplier(a: Site, b: Site) -> Bool {
  a.road.opened == b.road.opened
    and a.road.owed == b.road.owed
    and a.is_wired == b.is_wired
    and (not a.is_wired or a.office.heard == b.office.heard)
}

// Two chains may differ in everything else, such as slips still in the post or sales at a shop with
// no wire, and a place gets the same news in both.
pub proof fn news_is_only_what_has_arrived(a: Chain, b: Chain, place: Place) {
  require a.at(place).till == b.at(place).till and a.at(place).road.grade == b.at(place).road.grade
  require every buyer in place.buyers() { look_alike_to_supplier(a.at(buyer), b.at(buyer)) }
  claim a.news_for(place) == b.news_for(place)
}
