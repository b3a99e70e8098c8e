// Follows one rush upstream, for the commentary. No site ever reads this.
import ./chain { Chain }
import ./network { Place, supplier_of }

// The most that a place has ordered in a day since the rush began, beyond its usual trade.
pub data Peak { key place: Place, extra: Int = 0 }

pub type Ripple {
  pub readonly shop: Place,
  pub readonly age: Size = 0,
  pub readonly extra_demand: Int = 0,
  pub readonly peaks: List<Peak>,
}

pub fn Ripple.new(shop: Place) -> Ripple {
  var peaks = List<Peak>(), place = shop
  loop {
    peaks.push(Peak { place })
    place = supplier_of(place) else return Ripple { shop, peaks }
  }
}

pub fn Ripple.follow(edit self, chain: Chain) {
  @age += 1
  @extra_demand = max(@extra_demand, chain.at(@shop).till.today - @shop.usual_trade())
  for edit peak in @peaks {
    order = chain.at(peak.place).office.plan.order()
    peak.extra = max(peak.extra, order - peak.place.usual_trade())
  }
}

test "a ripple remembers each peak on the way from its shop to the factory" {
  var chain = Chain(), ripple = Ripple(:corner_shop)
  for sales in [30, 20] {
    chain.pass_day(Place.all.map(place => if place == :corner_shop { sales } else { 20 }))
    ripple.follow(chain)
  }

  expect (ripple.age, ripple.extra_demand) == (2, 10)
  expect ripple.peaks.map(peak => (peak.place, peak.extra))
    == [(:corner_shop, 9), (:hill_depot, 0), (:north_warehouse, 0), (:north_factory, 0)]
}
