// The whole supply chain, and what happens in a day.
import ./debts { customers_at, handed_over, loaded, orders_due_at, part_of, stays_owed }
import ./habits { Choice }
import ./knowledge { knowledge_at, word_from }
import ./lane { Crates }
import ./network { Place, supplier_of }
import ./office { News }
import ./site { Site }

// `made` includes the crates that the world began with.
pub type Chain { sites: List<Site>, pub readonly made: Int } where sites.size == Place.all.size
  // Crates made equal crates stored, traveling and sold.
  claim @made
    == @sites.sum(site => site.office.stock)
      + @sites.sum(site => site.road.trucks.load)
      + @sites.sum(site => site.till.sold)
  // Only a shop has customers.
  claim every place: Place { place.tier == :shop or @sites[Int(place)].till.asked == 0 }
  // Between days, nothing that the visitor does can move a crate, a slip, a debt or any news.
  claim every pub method except [pass_day] {
    every place: Place {
      @sites[Int(place)].has_stood_still_since(old @sites[Int(place)])
    }
  }

// A chain that has only ever known ordinary days.
pub fn Chain.new() -> Chain {
  sites = Place.all.map(
    place => Site.steady(if place.tier == :factory { :line } else { :track }, place.usual_trade())
  )
  Chain {
    made: sites.sum(site => site.office.stock) + sites.sum(site => site.road.trucks.load),
    sites,
  }
}

pub fn Chain.at(self, place: Place) -> read Site { @sites[Int(place)] }
pub fn Chain.stored(self) -> Int { @sites.sum(site => site.office.stock) }
pub fn Chain.traveling(self) -> Int { @sites.sum(site => site.road.trucks.load) }
pub fn Chain.sold(self) -> Int { @sites.sum(site => site.till.sold) }

pub proof fn the_ledger_balances(chain: Chain) {
  claim chain.made == chain.stored() + chain.traveling() + chain.sold()
}

// All that a place has been asked for and hasn't handed over.
pub spec fn Chain.debt(self, place: Place) -> Int {
  @at(place).till.waiting + place.buyers().sum(buyer => @at(buyer).road.owed)
}

pub fn Chain.owed_by(self, place: Place) -> Crates {
  claim result == @debt(place)

  @at(place).till.waiting + place.buyers().sum(buyer => @at(buyer).road.owed)
}

pub fn Chain.rebuild_road(edit self, buyer: Place) { @sites[Int(buyer)].rebuild_road() }

pub fn Chain.set_wire(edit self, buyer: Place, is_wired: Bool) {
  @sites[Int(buyer)].is_wired = is_wired
}

pub fn Chain.choose_habit(edit self, place: Place, choice: Choice) {
  claim @at(place).habits == old @at(place).habits.after(choice)
  claim every other: Place { other == place or @at(other) == old @at(other) }

  edit site = @sites[Int(place)]
  site.habits = site.habits.after(choice)
}

// `demand` has what the public asks for at each place, and only the shops' entries are read.
pub fn Chain.pass_day(edit self, demand: [Crates]) {
  require demand.size == Place.all.size

  // Each site's debt is yesterday's, plus what it was asked for today, less what it handed over.
  claim every place: Place {
    asked = customers_at(place, demand) + orders_due_at(place, old self)
    @debt(place) == old @debt(place) + asked - handed_over(place, old self, self)
  } by {
    debts.debts_add_up(place.buyers(), old self, self)
  }

  // The same goes for each buyer's part of that debt, so none is paid to the wrong buyer.
  claim every buyer: Place { stays_owed(old @at(buyer).road, @at(buyer).road) }

  // What a site handed over came off its own shelves, which gained only what reached them by road.
  claim every place: Place {
    on_hand = old @at(place).office.stock + old @at(place).road.crates_due()
    @at(place).office.stock == on_hand - handed_over(place, old self, self)
  }

  // A shortage is shared by the debts alone. This gives the first buyer's part, and the claims
  // above leave the rest for the second.
  claim every place: Place {
    if place.buyers().first() is some(buyer) {
      road = old @at(buyer).road
      on_hand = old @at(place).office.stock + old @at(place).road.crates_due()
      owed_to_all = old @debt(place) + orders_due_at(place, old self)
      loaded(road, @at(buyer).road) == part_of(on_hand, road.owed + road.orders_due(), owed_to_all)
    }
  }

  // A factory's works start on all that they've been asked for.
  claim every place: Place { place.tier != :factory or @at(place).road.owed == 0 }

  // No crate sits beside a debt.
  claim every place: Place { @at(place).office.stock == 0 or @debt(place) == 0 }

  // Each site's forecast, books and order come from what has reached it, and from nothing else.
  claim every place: Place {
    known = knowledge_at(place, old self, demand)
    @at(place).office == known.books().after_ordering(known.news(), known.habits)
  }

  // The order allows for the site's real stock and debts, and for all that it has already ordered.
  claim every place: Place {
    (site, plan) = (@at(place), @at(place).office.plan)
    (plan.stock, plan.owes) == (site.office.stock, @debt(place))
      and plan.on_order + plan.order() == site.road.outstanding()
  }

  // Every slip and truck goes one day's journey. A new one has the whole road to go, and a new slip
  // asks for just the site's order. The newest order to arrive is noted, with a wire or without.
  claim every place: Place {
    @at(place).road.is_a_day_on_from(old @at(place).road, @at(place).office.plan.order())
  }

  // No wire goes up or comes down by itself, and no habit changes.
  claim every place: Place { @at(place).is_wired == old @at(place).is_wired }
  claim every place: Place { @at(place).habits == old @at(place).habits }

  // Each till records its own customers.
  claim every place: Place { @at(place).till.today == customers_at(place, demand) }

  @move_traffic()
  @fill_orders(demand)
  news = @gather_news()
  prove every buyer: Place { @heard_from(buyer) == word_from(buyer, old self) }
  prove every place: Place {
    place.buyers().sum(buyer => @heard_from(buyer))
      == place.buyers().sum(buyer => word_from(buyer, old self))
  }

  prove every place: Place {
    news[Int(place)] == knowledge_at(place, old self, demand).news()
  }

  prove every place: Place {
    @at(place).office == knowledge_at(place, old self, demand).books()
  }

  @place_orders(news)
}

fn Chain.move_traffic(edit self) {
  claim every place: Place { @at(place).has_taken_deliveries_since(old @at(place)) }
  claim every place: Place {
    @debt(place) == old @debt(place) + orders_due_at(place, old self)
  } by {
    debts.opened_slips_add_up(place.buyers(), old self, self)
  }

  for done, place in Place.all {
    invariant every other: Place {
      if Int(other) < done {
        @at(other).has_taken_deliveries_since(old @at(other))
      } else {
        @at(other) == old @at(other)
      }
    }

    @take_deliveries(place)
  }
}

fn Chain.take_deliveries(edit self, place: Place) { @sites[Int(place)].take_deliveries() }

// A place has met its debts and its customers as far as its stock would go, and owes the rest.
spec fn has_served(before: Chain, after: Chain, place: Place, customers: Int) -> Bool {
  spare = before.at(place).office.stock - before.debt(place) - customers
  after.at(place).office.stock == max(spare, 0)
    and after.debt(place) == max(-spare, 0)
    and has_shared(before, after, place)
    and (place.tier != :factory or after.at(place).road.owed == 0)
    and after.at(place).till.today == customers
    and after.at(place).till.asked == before.at(place).till.asked + customers
}

spec fn has_shared(before: Chain, after: Chain, supplier: Place) -> Bool {
  first = supplier.buyers().first() else return true
  owed = before.at(first).road.owed
  owed - after.at(first).road.owed
    == part_of(before.at(supplier).office.stock, owed, before.debt(supplier))
}

fn Chain.fill_orders(edit self, demand: [Crates]) {
  proved require demand.size == Place.all.size
  claim every place: Place { @at(place).has_only_traded_since(old @at(place)) }
  claim every place: Place {
    has_served(old self, self, place, customers_at(place, demand))
  }

  for done, place in Place.all {
    invariant every other: Place {
      if Int(other) < done {
        has_served(old self, self, other, customers_at(other, demand))
      } else {
        (@at(other).office, @at(other).till, @debt(other))
          == old (@at(other).office, @at(other).till, @debt(other))
      }
    }

    invariant every other: Place {
      if Int(supplier_of(other) else other) >= done { @at(other).road == old @at(other).road }
    }

    @serve(place, demand)
  }
}

fn Chain.serve(edit self, seller: Place, demand: [Crates]) {
  proved require demand.size == Place.all.size
  claim has_served(old self, self, seller, customers_at(seller, demand))
  claim every place: Place { only_touched_by(seller, place, old @at(place), @at(place)) }
  claim every place: Place { place == seller or @debt(place) == old @debt(place) } by {
    debts.same_debt(place, old self, self)
  }

  if seller.tier == :shop {
    @serve_customers(seller, demand[Int(seller)])
  } else {
    @serve_buyers(seller)
  }

  if seller.tier == :factory { @manufacture(seller) }
}

fn Chain.serve_customers(edit self, shop: Place, demand: Crates) {
  proved require shop.tier == :shop

  @sites[Int(shop)].serve_customers(demand)
}

// A seller takes crates from its own shelves alone, for its own till and its own buyers' roads.
spec fn only_touched_by(seller: Place, place: Place, before: Site, after: Site) -> Bool {
  after.has_only_traded_since(before)
    and (place == seller or (after.office, after.till) == (before.office, before.till))
    and ((supplier_of(place) else place) == seller or after.road == before.road)
}

// A supplier that's short shares what it has in proportion to what each buyer is owed.
fn Chain.serve_buyers(edit self, supplier: Place) {
  spec stock = old @at(supplier).office.stock
  proved require supplier.tier != :shop

  // It hands over all that it can, and its debt falls by just as much as its stock.
  claim @at(supplier).office.stock == max(stock - old @debt(supplier), 0)
  claim @debt(supplier) == max(old @debt(supplier) - stock, 0)
  claim has_shared(old self, self, supplier)
  claim every place: Place { only_touched_by(supplier, place, old @at(place), @at(place)) }
  claim @at(supplier).road == old @at(supplier).road

  var unserved = @owed_by(supplier)
  buyers = supplier.buyers()
  for done, buyer in buyers {
    invariant every place: Place { only_touched_by(supplier, place, old @at(place), @at(place)) }
    invariant @at(supplier).road == old @at(supplier).road
    invariant every k in done..buyers.size { @at(buyers[k]).road == old @at(buyers[k]).road }
    invariant if done == 0 {
      @at(supplier).office.stock == stock
    } else {
      has_shared(old self, self, supplier)
    }

    invariant unserved == buyers[done..].sum(other => old @at(other).road.owed)
    invariant @at(supplier).office.stock - @debt(supplier) == stock - old @debt(supplier)
    invariant max(@at(supplier).office.stock - unserved, 0) == max(stock - old @debt(supplier), 0)

    owed = @at(buyer).road.owed
    @ship(supplier, buyer, fair_share(@at(supplier).office.stock, owed, unserved))
    unserved -= owed
  }
}

fn fair_share(stock: Crates, owed: Crates, owed_to_all: Crates) -> Crates {
  proved require owed <= owed_to_all
  claim result <= stock and result <= owed
  claim if stock >= owed_to_all { result == owed }

  // In a shortage it's the buyer's part of the stock, rounded down.
  claim result == part_of(stock, owed, owed_to_all)
  claim if stock < owed_to_all {
    result * owed_to_all <= stock * owed < (result + 1) * owed_to_all
  }

  // The other buyers can use all that it leaves.
  claim if stock <= owed_to_all { stock - result <= owed_to_all - owed }

  // The last buyer to be served gets all that's left, so rounding strands no crate.
  claim if owed == owed_to_all { result == min(stock, owed) }

  if stock >= owed_to_all { owed } else { stock * owed / owed_to_all }
}

fn Chain.ship(edit self, supplier: Place, buyer: Place, crates: Crates) {
  proved require supplier_of(buyer) == supplier
  proved require crates <= @at(supplier).office.stock and crates <= @at(buyer).road.owed
  claim @debt(supplier) == old @debt(supplier) - crates
  claim @at(supplier).road == old @at(supplier).road

  @sites[Int(supplier)].release(crates)
  @sites[Int(buyer)].load_truck(crates)
}

// The works make whatever their factory asks for. This is the only source of crates.
fn Chain.manufacture(edit self, factory: Place) {
  proved require factory.tier == :factory
  claim every place: Place { @debt(place) == old @debt(place) }
  claim every place: Place { place == factory or @at(place) == old @at(place) }
  claim @at(factory).road.owed == 0

  batch = @at(factory).road.owed
  @sites[Int(factory)].load_truck(batch)
  @made += batch
}

fn Chain.place_orders(edit self, news: [News]) {
  proved require news.size == Place.all.size
  claim every place: Place {
    @at(place).has_only_ordered_since(old @at(place), news[Int(place)])
  }

  claim every place: Place { @debt(place) == old @debt(place) } by {
    debts.same_debt(place, old self, self)
  }

  for done, place in Place.all {
    invariant every other: Place {
      if Int(other) < done {
        @at(other).has_only_ordered_since(old @at(other), news[Int(other)])
      } else {
        @at(other) == old @at(other)
      }
    }

    @place_order(place, news[Int(place)])
  }
}

fn Chain.place_order(edit self, place: Place, news: News) {
  claim @at(place).has_only_ordered_since(old @at(place), news)
  claim every other: Place { other == place or @at(other) == old @at(other) }

  @sites[Int(place)].place_order(news)
}

// All the news is gathered before anyone acts on it, so word takes a day to cross each wire.
fn Chain.gather_news(self) -> List<News> {
  claim result.size == Place.all.size
  claim every place: Place { @is_news_for(place, result[Int(place)]) }

  Place.all.map(place => @news_for(place))
}

spec fn Chain.is_news_for(self, place: Place, news: News) -> Bool {
  news.demand == @at(place).till.today + place.buyers().sum(buyer => @heard_from(buyer))
    and news.owes == @debt(place)
    and news.round_trip == @at(place).road.grade.round_trip()
}

fn Chain.news_for(self, place: Place) -> News {
  claim @is_news_for(place, result)

  News {
    demand: @at(place).till.today + place.buyers().sum(buyer => @heard_from(buyer)),
    owes: @owed_by(place),
    round_trip: @at(place).road.grade.round_trip(),
  }
}

// A supplier has to fill every slip, but it forecasts from just the newest, or else from the wire.
fn Chain.heard_from(self, buyer: Place) -> Crates {
  site = @at(buyer)
  if site.is_wired { site.office.heard } else { site.road.newest_order }
}
