// The words in which `Chain.pass_day` claims that every unfilled order stays owed.
import ./chain { Chain }
import ./lane { Crates }
import ./network { Place }
import ./road { Road }

pub spec fn customers_at(place: Place, demand: [Crates]) -> Int {
  require demand.size == Place.all.size

  if place.tier == :shop { demand[Int(place)] } else { 0 }
}

// The total of the slips that will reach a place on the coming day.
pub spec fn orders_due_at(place: Place, chain: Chain) -> Int {
  place.buyers().sum(buyer => chain.at(buyer).road.orders_due())
}

// What a place sold or put on trucks in a day. This counts crates, and reads nobody's debts.
pub spec fn handed_over(place: Place, before: Chain, after: Chain) -> Int {
  sold = after.at(place).till.sold - before.at(place).till.sold
  sold + place.buyers().sum(buyer => loaded(before.at(buyer).road, after.at(buyer).road))
}

pub spec fn loaded(before: Road, after: Road) -> Int {
  after.trucks.load - (before.trucks.load - before.crates_due())
}

// A day adds the slips that arrived to what a buyer is owed, and only crates take anything off it.
pub spec fn stays_owed(before: Road, after: Road) -> Bool {
  loaded(before, after) >= 0
    and after.owed == before.owed + before.orders_due() - loaded(before, after)
}

// All that a buyer is owed, or in a shortage its part of the stock, rounded down.
pub spec fn part_of(stock: Int, owed: Int, owed_to_all: Int) -> Int {
  opaque

  if 0 <= stock < owed_to_all { stock * owed / owed_to_all } else { owed }
}

pub proof fn debts_add_up(buyers: [Place], before: Chain, after: Chain) {
  require every buyer: Place { stays_owed(before.at(buyer).road, after.at(buyer).road) }
  claim buyers.sum(buyer => after.at(buyer).road.owed)
    == buyers.sum(buyer => before.at(buyer).road.owed)
      + buyers.sum(buyer => before.at(buyer).road.orders_due())
      - buyers.sum(buyer => loaded(before.at(buyer).road, after.at(buyer).road))
}

pub proof fn opened_slips_add_up(buyers: [Place], before: Chain, after: Chain) {
  require every buyer: Place {
    after.at(buyer).road.owed == before.at(buyer).road.owed + before.at(buyer).road.orders_due()
  }

  claim buyers.sum(buyer => after.at(buyer).road.owed)
    == buyers.sum(buyer => before.at(buyer).road.owed)
      + buyers.sum(buyer => before.at(buyer).road.orders_due())
}

pub proof fn same_debt(place: Place, before: Chain, after: Chain) {
  require after.at(place).till == before.at(place).till
  require every buyer in place.buyers() { after.at(buyer).road.owed == before.at(buyer).road.owed }
  claim after.debt(place) == before.debt(place)
}
