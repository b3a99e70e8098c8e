// What the sites have been charged lately. No site ever reads this.
import ./chain { Chain }
import ./network { Firm, Place }

pub const billed_days = 60

// Dollars for each crate, each day.
pub const stock_rate = 1
pub const waiting_rate = 50
pub const overtime_rate = 20

// A factory can make this many crates in a day without overtime.
pub const regular_batch = 100

// These are in dollars.
pub data Charges { stock: Int, waiting: Int, overtime: Int }

pub fn Charges.total(self) -> Int { @stock + @waiting + @overtime }

fn sum_of(charges: [Charges]) -> Charges {
  Charges {
    stock: charges.sum(part => part.stock),
    waiting: charges.sum(part => part.waiting),
    overtime: charges.sum(part => part.overtime),
  }
}

// A site's charges for the chain's latest day. Only a shop has anyone waiting at its till.
fn charges_at(chain: Chain, place: Place) -> Charges {
  site = chain.at(place)
  beyond_regular = max(site.office.plan.order() - regular_batch, 0)
  Charges {
    stock: site.office.stock * stock_rate,
    waiting: site.till.waiting * waiting_rate,
    overtime: if place.tier == :factory { beyond_regular * overtime_rate } else { 0 },
  }
}

// Each place has its charges for each of the billed days, oldest first.
pub type Accounts { sites: List<List<Charges>> } where sites.size == Place.all.size
  claim every place: Place { @sites[Int(place)].size <= 60 }

pub spec fn Accounts.days_at(self, place: Place) -> [Charges] { @sites[Int(place)] }

// These are the latest 59 days that there were before, and then the chain's latest day. The rates
// are written out again, so that one slip can't change both the code and its claim.
pub spec fn Accounts.has_billed(self, place: Place, before: Accounts, chain: Chain) -> Bool {
  (days, earlier, site) = (@days_at(place), before.days_at(place), chain.at(place))
  today = days.last() else return false
  days == earlier[max(earlier.size - 59, 0)..] + [today]
    and today.stock == site.office.stock
    and today.waiting == (if place.tier == :shop { 50 * site.till.waiting } else { 0 })
    and today.overtime
      == (if place.tier == :factory { 20 * max(site.office.plan.order() - 100, 0) } else { 0 })
}

pub fn Accounts.new() -> Accounts {
  claim every place: Place { result.days_at(place).is_empty() }

  Accounts { sites: List.filled(Place.all.size, List<Charges>()) }
}

pub fn Accounts.close_day(edit self, chain: Chain) {
  claim every place: Place { @has_billed(place, old self, chain) }

  for done, place in Place.all {
    invariant every other: Place {
      if Int(other) < done {
        @has_billed(other, old self, chain)
      } else {
        @days_at(other) == old @days_at(other)
      }
    }

    edit days = @sites[Int(place)]
    if days.size == billed_days { _ = days.remove(0) }
    days.push(charges_at(chain, place))
  }
}

pub fn Accounts.site_bill(self, place: Place) -> Charges {
  claim result.stock == @days_at(place).sum(day => day.stock)
  claim result.waiting == @days_at(place).sum(day => day.waiting)
  claim result.overtime == @days_at(place).sum(day => day.overtime)

  sum_of(@sites[Int(place)])
}

pub fn Accounts.bill(self, firm: Firm) -> Charges {
  claim result.stock == firm.places().sum(place => @days_at(place).sum(day => day.stock))
  claim result.waiting == firm.places().sum(place => @days_at(place).sum(day => day.waiting))
  claim result.overtime == firm.places().sum(place => @days_at(place).sum(day => day.overtime))

  sum_of(firm.places().map(place => @site_bill(place)))
}
