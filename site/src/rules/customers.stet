// The public, whose demand is nearly the same every day unless there's a rush on.
import random
import ./lane { Crates }
import ./network { Place }

pub const rush_crates = 10
pub const rush_days = 10
pub const most_rushes_at_a_shop = 3

data Rush { shop: Place, days_left: Int }

pub type Customers { rushes: List<Rush> = [], chance: random.Rng }

pub fn Customers.new(seed: u64) -> Customers { Customers { chance: random.new(seed) } }

pub fn Customers.rushes_at(self, shop: Place) -> Size { @rushes.count(rush => rush.shop == shop) }

// Rushes at one shop add up. Returns false if there's no room for another, or it isn't a shop.
pub fn Customers.start_rush(edit self, shop: Place) -> Bool {
  if shop.tier != :shop or @rushes_at(shop) >= most_rushes_at_a_shop { return false }
  @rushes.push(Rush { shop, days_left: rush_days })
  true
}

// Returns the day's demand at each place.
pub fn Customers.go_shopping(edit self) -> List<Crates> {
  claim result.size == Place.all.size
  claim every place: Place { place.tier != :shop or result[Int(place)] > 0 }

  var demand = List<Crates>()
  for place in Place.all {
    demand.push(if place.tier == :shop { @demand_at(place) } else { 0 })
  }

  for edit rush in @rushes { rush.days_left -= 1 }
  @rushes.retain(rush => rush.days_left > 0)
  demand
}

fn Customers.demand_at(edit self, shop: Place) -> Crates {
  whim = match @chance.below(10) {
    0 => -1
    1 => 1
    else => 0
  }

  network.usual_sales + whim + @rushes_at(shop) * rush_crates
}
