// What the sites have been charged lately. No site ever reads this.
import ./chain { Chain }
import ./network { Firm, Place }

pub const billed_days = 60

// Dollars for each crate, each day.
pub const stock_rate = 1
pub const waiting_rate = 50
pub const overtime_rate = 20

// A factory can make this many crates in a day without overtime.
pub const regular_batch = 100

// These are in dollars.
pub data Charges { stock: Int, waiting: Int, overtime: Int }

pub fn Charges.total(self) -> Int { @stock + @waiting + @overtime }

fn sum_of(charges: [Charges]) -> Charges {
  Charges {
    stock: charges.sum(part => part.stock),
    waiting: charges.sum(part => part.waiting),
    overtime: charges.sum(part => part.overtime),
  }
}

// A site's charges for the chain's latest day. Only a shop has anyone waiting at its till.
fn charges_at(chain: Chain, place: Place) -> Charges {
  site = chain.at(place)
  beyond_regular = max(site.office.plan.order() - regular_batch, 0)
  Charges {
    stock: site.office.stock * stock_rate,
    waiting: site.till.waiting * waiting_rate,
    overtime: if place.tier == :factory { beyond_regular * overtime_rate } else { 0 },
  }
}

// Each place has its charges for each of the billed days, oldest first.
pub type Accounts { sites: List<List<Charges>> } where sites.size == Place.all.size

pub fn Accounts.new() -> Accounts {
  Accounts { sites: List.filled(Place.all.size, List<Charges>()) }
}

pub fn Accounts.close_day(edit self, chain: Chain) {
  for place in Place.all {
    edit days = @sites[Int(place)]
    if days.size == billed_days { _ = days.remove(0) }
    days.push(charges_at(chain, place))
  }
}

pub fn Accounts.site_bill(self, place: Place) -> Charges { sum_of(@sites[Int(place)]) }

pub fn Accounts.bill(self, firm: Firm) -> Charges {
  sum_of(firm.places().map(place => @site_bill(place)))
}
