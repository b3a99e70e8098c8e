// One site, together with the road that supplies it.
import ./habits { Habits, first_habits }
import ./lane { Crates }
import ./office { News, Office }
import ./road { Grade, Road }

// A shop's dealings with the public. `today` is what they asked for on the latest day.
pub type Till {
  pub readonly today: Crates = 0,
  pub readonly asked: Crates = 0,
  pub readonly sold: Crates = 0,
  pub readonly waiting: Crates = 0,
}
  // No customer is ever turned away.
  claim @asked == @sold + @waiting
  claim @today <= @asked

// If it `is_wired`, a wire along its road tells its supplier of the demand that it hears. Its
// `habits` are those that its next order will follow.
pub type Site {
  pub readonly office: Office,
  pub readonly road: Road,
  pub readonly till: Till = Till {},
  pub is_wired: Bool = false,
  pub habits: Habits = first_habits,
}
  // What the office counts as on order is exactly what's in the post, owed to it or on a truck.
  claim @office.on_order == @road.outstanding()

pub fn Site.steady(grade: Grade, daily: Crates) -> Site {
  road = Road.steady(grade, daily)
  Site {
    office: Office.steady(daily, grade.round_trip(), road.slips.load + road.trucks.load),
    road,
  }
}

pub fn Site.has_new_habits(self) -> Bool { @habits != first_habits }

// Every crate that has ever been sent to this site.
spec fn Site.crates(self) -> Int { @road.trucks.load + @office.stock + @till.sold }

// The traffic has gone a day's journey, and nothing else has happened.
pub spec fn Site.has_taken_deliveries_since(self, before: Site) -> Bool {
  @road.has_traveled_since(before.road)
    and @office.stock == before.office.stock + before.road.crates_due()
    and @office.on_order == before.office.on_order - before.road.crates_due()
    and @office == before.office.with_counts(@office.stock, @office.on_order)
    and (@till, @is_wired, @habits) == (before.till, before.is_wired, before.habits)
}

// Crates may have left its shelves or set out on its road, but no news has come.
pub spec fn Site.has_only_traded_since(self, before: Site) -> Bool {
  @road.has_shipped_since(before.road)
    and @office == before.office.with_counts(@office.stock, before.office.on_order)
    and (@is_wired, @habits) == (before.is_wired, before.habits)
}

// It has posted the order that this news calls for. No crate has moved, and no debt has changed.
pub spec fn Site.has_only_ordered_since(self, before: Site, news: News) -> Bool {
  @office == before.office.after_ordering(news, before.habits)
    and (@office.plan.stock, @office.plan.owes) == (@office.stock, news.owes)
    and @office.plan.on_order + @office.plan.order() == @road.outstanding()
    and @road.slips.parcels == before.road.slips.parcels + lane.setting_out(@office.plan.order())
    and (@office.stock, @till, @is_wired, @habits)
      == (before.office.stock, before.till, before.is_wired, before.habits)
    and (@road.grade, @road.newest_order, @road.owed, @road.trucks)
      == (before.road.grade, before.road.newest_order, before.road.owed, before.road.trucks)
}

pub fn Site.take_deliveries(edit self) {
  claim @has_taken_deliveries_since(old self)
  claim @crates() == old @crates()

  @office.receive(@road.travel())
}

pub fn Site.serve_customers(edit self, demand: Crates) {
  claim @crates() == old @crates()
  claim @till.asked == old @till.asked + demand

  // Nobody is kept waiting while there's a crate on the shelf.
  claim @till.waiting == 0 or @office.stock == 0

  queue = @till.waiting + demand
  sold = min(queue, @office.stock)
  @office.release(sold)
  @till = Till {
    today: demand,
    asked: @till.asked + demand,
    sold: @till.sold + sold,
    waiting: queue - sold,
  }
}

// Takes crates off the shelves, for a buyer's truck.
pub fn Site.release(edit self, crates: Crates) {
  proved require crates <= @office.stock

  @office.release(crates)
}

// Starts some of the crates that this site is owed on their way to it.
pub fn Site.load_truck(edit self, crates: Crates) {
  proved require crates <= @road.owed

  @road.ship(crates)
}

pub fn Site.place_order(edit self, news: News) {
  claim @has_only_ordered_since(old self, news)
  claim @crates() == old @crates()

  // The order allows for everything that's really outstanding.
  claim @office.plan.on_order == old @road.outstanding()
  claim @road.slips.load == old @road.slips.load + @office.plan.order()

  @road.post(@office.place_order(news, @habits))
}

// Its habits, its wire or its road's grade may have changed.
pub spec fn Site.has_stood_still_since(self, before: Site) -> Bool {
  (@office, @till) == (before.office, before.till)
    and (@road.slips, @road.newest_order, @road.owed, @road.trucks)
      == (before.road.slips, before.road.newest_order, before.road.owed, before.road.trucks)
}

pub fn Site.rebuild_road(edit self) { @road.rebuild() }
