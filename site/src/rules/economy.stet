// The chain, its customers and its history, a day at a time.
import ./accounts { Accounts }
import ./chain { Chain }
import ./customers { Customers }
import ./debts { handed_over, orders_due_at }
import ./habits { Choice, first_habits }
import ./history { History }
import ./lane { Crates }
import ./network { Firm, Place, Scope }
import ./ripple { Ripple }
import ./twins { are_billed_alike, are_in_step }

// If nobody starts a rush for this long, one starts by itself.
const days_between_surprises = 80

// A shop is back on the day after these. The claims write that out as 6 on purpose, and not as
// `holiday_days + 1`, so that one slip can't change both them and the code.
pub const holiday_days = 5

// Surprises take turns between the two firms.
const surprised_shops: List<Place> = [
  :elm_grocer, :last_stop, :hill_stores, :quay_market, :ferry_kiosk, :fen_grocer,
]

// `untouched` has the same customers as `chain`, but never gets a wire, a better road or a new
// habit. It shows what those are worth. `ripples` follow each firm's latest rush, and the newer is
// last. `meddled_with` has the firm of each wire, roadworks and choice of habit so far.
// `holiday_ends` has the day on which each shop is back from its latest holiday, in both chains.
pub type Economy {
  pub readonly chain: Chain,
  untouched: Chain,
  pub readonly accounts: Accounts = Accounts(),
  untouched_accounts: Accounts = Accounts(),
  pub readonly customers: Customers,
  pub readonly history: History = History(),
  ripples: List<Ripple> = [],
  holiday_ends: Map<Place, Int> = Map(),
  pub readonly day: Int = 0,
  pub has_surprises: Bool = true,
  surprise_count: Size = 0,
  meddled_with: ProofOnly<List<Firm>> = proof_only([]),
}
  // A firm whose wires, roads and habits have never been touched trades as its untouched twin does,
  // and is charged the same.
  claim every firm: Firm {
    @meddled_with.has(firm)
      or (are_in_step(firm, @chain, @untouched)
        and are_billed_alike(firm, @accounts, @untouched_accounts))
  }
  claim every pub method except [rebuild_road, string_wire, cut_wire, choose_habit] {
    @meddled_with == old @meddled_with
  }
  // The comparison is fair.
  claim every place: Place {
    @untouched.at(place).till.today == @chain.at(place).till.today
  }
  claim every place: Place {
    site = @untouched.at(place)
    not site.is_wired and site.road.grade == if place.tier == :factory { :line } else { :track }
  }
  claim every place: Place { @untouched.at(place).habits == first_habits }
  // A factory has no supplier to be wired to, and its production line can't be shortened.
  claim every place: Place {
    if place.tier == :factory {
      not @chain.at(place).is_wired and @chain.at(place).road.grade == :line
    }
  }
  // Only a shop is ever shut, and never for more than five days to come. See `holiday_days`.
  claim every place, day_back in @holiday_ends { place.tier == :shop and day_back <= @day + 6 }
  // Nothing but a day's passing uses up a holiday, and nothing moves the day on which it ends.
  claim every pub method except [pass_day] { @day == old @day }
  claim every pub method except [start_holiday] { identical(@holiday_ends, old @holiday_ends) }
  // Only the end of a day is charged for.
  claim every pub method except [pass_day] {
    (@accounts, @untouched_accounts) == old (@accounts, @untouched_accounts)
  }
  // A rush, a holiday, a wire, roadworks or a habit tell no site anything, and move no crate, until
  // a day passes.
  claim every pub method except [pass_day] {
    every place: Place { @chain.at(place).has_stood_still_since(old @chain.at(place)) }
  }

pub fn Economy.new(seed: u64) -> Economy {
  claim result.meddled_with.is_empty()
  claim every place: Place { not result.is_shut(place) }

  chain = Chain()
  Economy { chain, untouched: chain, customers: Customers(seed) }
}

// The world as a visitor finds it. The north has got over two old rushes, and the south is in the
// middle of one.
pub fn Economy.opening() -> Economy {
  claim result.meddled_with.is_empty()
  claim every place: Place { not result.is_shut(place) }

  var economy = Economy(1)
  for day in 0..170 {
    if day == 35 { _ = economy.start_rush(:corner_shop) }
    if day == 70 { _ = economy.start_rush(:elm_grocer) }
    if day == 138 { _ = economy.start_rush(:mill_pantry) }
    economy.pass_day()
  }

  economy
}

pub fn Economy.latest_ripple(self, scope: Scope) -> Ripple? {
  @ripples.last_where(ripple => scope.has(ripple.shop.firm))
}

pub fn Economy.days_since_rush(self) -> Int { @ripples.last()?.age else @day }

// The day on which a shop opens, from when it's given a holiday until that day has passed.
pub fn Economy.shut_until(self, place: Place) -> Int? {
  day_back = try @holiday_ends.get(place)
  if @day < day_back { day_back } else { none }
}

pub fn Economy.is_shut(self, place: Place) -> Bool { @shut_until(place) is not none }

pub fn Economy.bill(self, firm: Firm) -> Int {
  claim result == firm.places()
    .sum(place => @accounts.days_at(place).sum(day => day.stock + day.waiting + day.overtime))

  @accounts.bill(firm).total()
}

pub fn Economy.bill_if_left_alone(self, firm: Firm) -> Int {
  @untouched_accounts.bill(firm).total()
}

// A loss is negative.
pub fn Economy.saving(self, firm: Firm) -> Int {
  claim @meddled_with.has(firm) or result == 0

  @bill_if_left_alone(firm) - @bill(firm)
}

pub fn Economy.pass_day(edit self) {
  // The chain on show moves on by one day and nothing else, so no crate, slip or debt is dropped
  // between its days.
  claim every place: Place {
    (before, after) = (old @chain.at(place), @chain.at(place))
    after.road.is_a_day_on_from(before.road, after.office.plan.order())
      and after.is_wired == before.is_wired
  }

  claim every place: Place {
    asked = @chain.at(place).till.today + orders_due_at(place, old @chain)
    @chain.debt(place) == old @chain.debt(place) + asked - handed_over(place, old @chain, @chain)
  }

  claim every place: Place {
    before = old @chain.at(place)
    on_hand = before.office.stock + before.road.crates_due()
    @chain.at(place).office.stock == on_hand - handed_over(place, old @chain, @chain)
  }

  // A shop stays shut until its day comes, and has customers on just the days when it's open.
  claim @day == old @day + 1
  claim every place: Place {
    @is_shut(place) == (old @is_shut(place) and old @shut_until(place) != @day)
  }

  claim every place: Place {
    place.tier != :shop or @is_shut(place) == (@chain.at(place).till.today == 0)
  }

  // A holiday changes no open shop's customers, on that day or any later one.
  spec public = public_after_a_day(old @customers, old @due_surprise())
  claim identical(@customers, public.0)
  claim every place: Place {
    if place.tier == :shop and not @is_shut(place) {
      @chain.at(place).till.today == public.1[Int(place)]
    }
  }

  // A shut shop sells only to those who were already waiting, and its queue never grows.
  claim every place: Place {
    (before, after) = (old @chain.at(place).till, @chain.at(place).till)
    if @is_shut(place) {
      after.sold - before.sold == before.waiting - after.waiting and after.waiting <= before.waiting
    }
  } by {
    if @is_shut(place) {
      // It's a shop, so it has no buyers, and its only debt is its queue.
      prove old @is_shut(place)
      prove old @holiday_ends.has(place)
      prove place.tier == :shop
      prove place.buyers().is_empty()
      prove @chain.at(place).till.today == 0 and orders_due_at(place, old @chain) == 0
      prove @chain.debt(place) == @chain.at(place).till.waiting
      prove old @chain.debt(place) == old @chain.at(place).till.waiting
      prove handed_over(place, old @chain, @chain)
        == @chain.at(place).till.sold - old @chain.at(place).till.sold
      prove @chain.at(place).office.stock == 0 or @chain.debt(place) == 0
      prove old @chain.at(place).road.crates_due() >= 0
    }
  }

  // Each site is charged just once, for how the day left it, in either chain.
  claim every place: Place { @accounts.has_billed(place, old @accounts, @chain) }

  claim every place: Place {
    @untouched_accounts.has_billed(place, old @untouched_accounts, @untouched)
  }

  // Nobody waits for free, whatever has been done to their shop.
  claim every place: Place {
    if place.tier == :shop {
      @accounts.days_at(place).last()?.waiting == 50 * @chain.at(place).till.waiting
        and @untouched_accounts.days_at(place).last()?.waiting
          == 50 * @untouched.at(place).till.waiting
    }
  }

  @trade(@gather_customers())
}

// What the public would ask for today if every shop were open, after any surprise has begun.
fn Economy.gather_customers(edit self) -> List<Crates> {
  claim identical((@customers, result), public_after_a_day(old @customers, old @due_surprise()))
  claim result.size == Place.all.size
  claim every place: Place { place.tier != :shop or result[Int(place)] > 0 }
  claim identical(self, Economy {
    ..old self,
    customers: @customers,
    ripples: @ripples,
    surprise_count: @surprise_count,
  })

  if @due_surprise() is some(shop) {
    _ = @start_rush(shop)
    @surprise_count += 1
  }

  @customers.go_shopping()
}

// The public after one more day, and what it asks for if every shop is open. This is given nothing
// of the holidays.
spec fn public_after_a_day(customers: Customers, surprise: Place?) -> (Customers, List<Crates>) {
  opaque

  var next = customers
  if surprise is some(shop) { _ = next.start_rush(shop) }
  demand = next.go_shopping()
  (next, demand)
}

fn Economy.due_surprise(self) -> Place? {
  if not @has_surprises or @days_since_rush() < days_between_surprises { return none }
  surprised_shops[@surprise_count % surprised_shops.size]
}

// A day's work. `if_open` has what the public would ask for at each place.
fn Economy.trade(edit self, if_open: [Crates]) {
  require if_open.size == Place.all.size

  @day += 1
  demand = @demand_at_open_shops(if_open)
  @chain.pass_day(demand)
  @untouched.pass_day(demand)
  proof twins.firms_stay_in_step(old (@chain, @untouched), (@chain, @untouched), demand)

  @charge_sites()
  @history.record(@chain, @untouched)
  for edit ripple in @ripples { ripple.follow(@chain) }
}

// Those who find a shop shut are lost to it, and go nowhere else.
fn Economy.demand_at_open_shops(self, if_open: [Crates]) -> List<Crates> {
  proved require if_open.size == Place.all.size
  claim result.size == Place.all.size
  claim every place: Place {
    result[Int(place)] == (if @is_shut(place) { 0 } else { if_open[Int(place)] })
  }

  Place.all.map(place => if @is_shut(place) { 0 } else { if_open[Int(place)] })
}

fn Economy.charge_sites(edit self) {
  claim every place: Place { @accounts.has_billed(place, old @accounts, @chain) }

  claim every place: Place {
    @untouched_accounts.has_billed(place, old @untouched_accounts, @untouched)
  }

  claim identical(self, Economy {
    ..old self,
    accounts: @accounts,
    untouched_accounts: @untouched_accounts,
  })

  @accounts.close_day(@chain)
  @untouched_accounts.close_day(@untouched)
}

// Returns whether the rush began.
pub fn Economy.start_rush(edit self, shop: Place) -> Bool {
  if not @customers.start_rush(shop) { return false }
  @ripples.retain(ripple => ripple.shop.firm != shop.firm)
  @ripples.push(Ripple(shop))
  true
}

// Shuts a shop for the coming days. Returns false if it's shut already, or isn't a shop.
pub fn Economy.start_holiday(edit self, shop: Place) -> Bool {
  claim result == (shop.tier == :shop and not old @is_shut(shop))

  // The 6 is written out on purpose, to check `holiday_days`.
  claim if result { @shut_until(shop) == @day + 6 } else { identical(self, old self) }
  claim every other: Place {
    other == shop or @shut_until(other) == old @shut_until(other)
  }

  claim identical(self, Economy { ..old self, holiday_ends: @holiday_ends })

  if shop.tier != :shop or @is_shut(shop) { return false }
  @holiday_ends[shop] = @day + holiday_days + 1
  true
}

pub fn Economy.rebuild_road(edit self, buyer: Place) {
  claim @meddled_with == old @meddled_with + [buyer.firm]

  @meddled_with = proof_only(@meddled_with + [buyer.firm])
  @chain.rebuild_road(buyer)
}

// Wires every road between two places. Returns false if neither is upstream of the other.
pub fn Economy.string_wire(edit self, from: Place, to: Place) -> Bool {
  claim @meddled_with == old @meddled_with + (if result { [from.firm] } else { [] })

  route = network.route(from, to)
  if route.is_empty() { return false }
  @meddled_with = proof_only(@meddled_with + [from.firm])
  for buyer in route { @chain.set_wire(buyer, true) }
  true
}

pub fn Economy.cut_wire(edit self, buyer: Place) {
  claim @meddled_with == old @meddled_with + [buyer.firm]

  @meddled_with = proof_only(@meddled_with + [buyer.firm])
  @chain.set_wire(buyer, false)
}

pub fn Economy.choose_habit(edit self, place: Place, choice: Choice) {
  claim @meddled_with == old @meddled_with + [place.firm]

  @meddled_with = proof_only(@meddled_with + [place.firm])
  @chain.choose_habit(place, choice)
}
