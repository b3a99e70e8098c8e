// The words and the steps of the proof that a firm that's left alone does just what its twin in
// the untouched chain does, whatever happens across the river.
import ./accounts { Accounts }
import ./chain { Chain }
import ./debts { loaded, orders_due_at, part_of, stays_owed }
import ./knowledge { knowledge_at, word_from }
import ./lane { Crates }
import ./network { Firm, Place, supplier_of }
import ./site { Site }

// This has all of a site that bears on its later days, or on its charges.
pub spec fn are_twins(a: Site, b: Site) -> Bool {
  (a.office, a.till.waiting, a.is_wired, a.habits)
      == (b.office, b.till.waiting, b.is_wired, b.habits)
    and (a.road.grade, a.road.newest_order, a.road.owed)
      == (b.road.grade, b.road.newest_order, b.road.owed)
    and a.road.slips.parcels == b.road.slips.parcels
    and a.road.trucks.parcels == b.road.trucks.parcels
}

pub spec fn are_in_step(firm: Firm, a: Chain, b: Chain) -> Bool {
  every place: Place { place.firm != firm or are_twins(a.at(place), b.at(place)) }
}

pub spec fn are_billed_alike(firm: Firm, a: Accounts, b: Accounts) -> Bool {
  every place: Place { place.firm != firm or a.days_at(place) == b.days_at(place) }
}

// No road crosses the river, so twins have twins for buyers.
proof fn twins_are_asked_the_same(place: Place, a: Chain, b: Chain) {
  require are_in_step(place.firm, a, b)
  claim every buyer in place.buyers() { are_twins(a.at(buyer), b.at(buyer)) }
  claim a.debt(place) == b.debt(place) and orders_due_at(place, a) == orders_due_at(place, b)

  prove every buyer in place.buyers() { are_twins(a.at(buyer), b.at(buyer)) }

  sum_same(place.buyers(), buyer => a.at(buyer).road.owed, buyer => b.at(buyer).road.owed)
  sum_same(
    place.buyers(),
    buyer => a.at(buyer).road.orders_due(),
    buyer => b.at(buyer).road.orders_due(),
  )
}

pub proof fn twins_know_the_same(place: Place, a: Chain, b: Chain, demand: [Crates]) {
  require demand.size == Place.all.size and are_in_step(place.firm, a, b)
  claim knowledge_at(place, a, demand) == knowledge_at(place, b, demand)

  twins_are_asked_the_same(place, a, b)
  sum_same(place.buyers(), buyer => word_from(buyer, a), buyer => word_from(buyer, b))
}

// The claims of `Chain.pass_day` that settle a site's road and debts, once its order is known.
pub spec fn has_had_a_day(place: Place, before: Chain, after: Chain) -> Bool {
  (was, site) = (before.at(place), after.at(place))
  site.road.is_a_day_on_from(was.road, site.office.plan.order())
    and stays_owed(was.road, site.road)
    and (site.is_wired, site.habits) == (was.is_wired, was.habits)
    and site.office.plan.owes == after.debt(place)
    and (place.tier != :factory or site.road.owed == 0)
    and has_served_first_buyer(place, before, after)
}

spec fn has_served_first_buyer(place: Place, before: Chain, after: Chain) -> Bool {
  buyer = place.buyers().first() else return true
  road = before.at(buyer).road
  on_hand = before.at(place).office.stock + before.at(place).road.crates_due()
  owed_to_all = before.debt(place) + orders_due_at(place, before)
  loaded(road, after.at(buyer).road) == part_of(on_hand, road.owed + road.orders_due(), owed_to_all)
}

proof fn debt_in_parts(place: Place, chain: Chain) {
  spec buyers = place.buyers()
  claim buyers.size <= 2 and (buyers.is_empty() or chain.at(place).till.waiting == 0)
  claim if buyers.size == 2 {
    chain.debt(place) == chain.at(buyers[0]).road.owed + chain.at(buyers[1]).road.owed
  }
}

// A supplier has two buyers at most, so its debt and the first one's part settle the other's.
proof fn twins_owe_the_same(place: Place, a: Chain, b: Chain, next_a: Chain, next_b: Chain) {
  require are_in_step(place.firm, a, b) and next_a.debt(place) == next_b.debt(place)
  require has_served_first_buyer(place, a, next_a) and has_served_first_buyer(place, b, next_b)
  require every buyer: Place { stays_owed(a.at(buyer).road, next_a.at(buyer).road) }
  require every buyer: Place { stays_owed(b.at(buyer).road, next_b.at(buyer).road) }
  claim every buyer in place.buyers() { next_a.at(buyer).road.owed == next_b.at(buyer).road.owed }
  claim next_a.at(place).till.waiting == next_b.at(place).till.waiting

  twins_are_asked_the_same(place, a, b)
  debt_in_parts(place, next_a)
  debt_in_parts(place, next_b)
}

pub proof fn twins_stay_twins(place: Place, a: Chain, b: Chain, next_a: Chain, next_b: Chain) {
  require are_in_step(place.firm, a, b)
  require every site: Place { has_had_a_day(site, a, next_a) }
  require every site: Place { has_had_a_day(site, b, next_b) }
  require every site: Place {
    site.firm != place.firm or next_a.at(site).office == next_b.at(site).office
  }

  claim are_twins(next_a.at(place), next_b.at(place))

  twins_owe_the_same(place, a, b, next_a, next_b)
  if supplier_of(place) is some(supplier) { twins_owe_the_same(supplier, a, b, next_a, next_b) }
  prove next_a.at(place).road.owed == next_b.at(place).road.owed
}

// Each pair is the chain on show and the untouched one, which have just had the same day's
// `demand`. `Chain.pass_day` claims all that this requires.
pub proof fn firms_stay_in_step(before: (Chain, Chain), after: (Chain, Chain), demand: [Crates]) {
  require demand.size == Place.all.size
  require every place: Place { has_had_a_day(place, before.0, after.0) }
  require every place: Place { has_had_a_day(place, before.1, after.1) }
  require every place: Place {
    if knowledge_at(place, before.0, demand) == knowledge_at(place, before.1, demand) {
      after.0.at(place).office == after.1.at(place).office
    }
  }

  claim every firm: Firm {
    if are_in_step(firm, before.0, before.1) { are_in_step(firm, after.0, after.1) }
  }

  // Twins know the same, so they order the same, and that settles the rest.
  prove every place: Place {
    if are_in_step(place.firm, before.0, before.1) {
      after.0.at(place).office == after.1.at(place).office
    }
  } by {
    if are_in_step(place.firm, before.0, before.1) {
      twins_know_the_same(place, before.0, before.1, demand)
    }
  }

  prove every place: Place {
    if are_in_step(place.firm, before.0, before.1) {
      are_twins(after.0.at(place), after.1.at(place))
    }
  } by {
    if are_in_step(place.firm, before.0, before.1) {
      twins_stay_twins(place, before.0, before.1, after.0, after.1)
    }
  }
}
