// How a site decides what to order. This module can't see the roads or any other site, so all that
// an office knows is its own books, its own habits and the day's `News`.
import ./habits { Habits, Pace, first_habits }
import ./lane { Crates }

// A site comes to trust a rebuilt road slowly, by this many hundredths of a day each day, so that
// it doesn't cut its pipeline all at once, on top of the jolt that the roadworks give.
const trust_per_day = 10

// The cover that it aims for moves as slowly toward the one that's chosen.
const cover_per_day = 10

type Hundredths = Int where it >= 0

// This is in hundredths of a day, and never leaves the range of the covers that can be chosen.
type AimedCover = Int where 100 <= it <= 500

// What has reached a site today: the demand that it heard of, all that it owes its buyers, and how
// many days the road at its own gate takes, there and back.
pub data News { demand: Crates, owes: Crates, round_trip: Size }

// The figures behind one day's order. `wanted` is for the shelves and the pipeline together, and
// `pace` is the one at which it was placed, whatever has been chosen since.
pub data Plan {
  forecast: Crates,
  wanted: Crates,
  stock: Crates,
  on_order: Crates,
  owes: Crates,
  pace: Pace,
}

// The claims take their figures from here and not from `Pace`, so that one slip can't change both.
spec fn by_pace(pace: Pace, hasty: Int, usual: Int, patient: Int) -> Int {
  match pace {
    :hasty => hasty
    :usual => usual
    :patient => patient
  }
}

pub fn Plan.shortfall(self) -> Int { @wanted + @owes - @stock - @on_order }

pub fn Plan.order(self) -> Crates {
  spec counted_on = @stock + @on_order - @owes
  spec parts = by_pace(@pace, 2, 4, 8)

  // A site that's short asks for a day's demand at least, and never overshoots what it wants.
  claim if counted_on <= @wanted { @forecast <= result <= @forecast + @wanted - counted_on }

  // One that has enough coming adds nothing for its shelves, however bare they are.
  claim if counted_on >= @wanted { result <= @forecast }

  // One that has two, four or eight days too much, by its pace, stops ordering.
  claim if counted_on >= @wanted + parts * @forecast { result == 0 }

  // It's the forecast plus a half, a quarter or an eighth of the gap, to within a crate, unless
  // that's less than none.
  claim (parts * result - max(parts * @forecast + @wanted - counted_on, 0)).abs() < parts

  max(@forecast + @shortfall() / @pace.catch_up_days, 0)
}

// `heard`, `plan` and `aimed_cover` are from the last time that it ordered.
pub type Office {
  pub readonly stock: Crates,
  pub readonly on_order: Crates,
  pub readonly heard: Crates,
  pub readonly plan: Plan,
  pub readonly aimed_cover: AimedCover,
  forecast: Hundredths,
  trusted_trip: Hundredths,
}

// An office that has heard the same demand every day.
pub fn Office.steady(daily: Crates, round_trip: Size, on_order: Crates) -> Office {
  claim result.on_order == on_order

  Habits { pace, cover } = first_habits
  (forecast, trusted_trip, aimed_cover) = (daily * 100, round_trip * 100, cover.days * 100)
  (stock, wanted) = (daily * cover.days, wanted_for(forecast, trusted_trip, aimed_cover))
  plan = Plan { forecast: daily, wanted, stock, on_order: on_order - daily, owes: 0, pace }
  Office { stock, on_order, heard: daily, plan, aimed_cover, forecast, trusted_trip }
}

// Today's order covers one day of the round trip, so that day is left out here.
fn wanted_for(forecast: Hundredths, trip: Hundredths, cover: AimedCover) -> Crates {
  (forecast * (trip + cover - 100) + 5_000) / 10_000
}

// The same office after crates have come and gone, but no news has.
pub spec fn Office.with_counts(self, stock: Crates, on_order: Crates) -> Office {
  Office { ..self, stock, on_order }
}

pub fn Office.receive(edit self, crates: Crates) {
  proved require crates <= @on_order

  @on_order -= crates
  @stock += crates
}

pub fn Office.release(edit self, crates: Crates) {
  proved require crates <= @stock

  @stock -= crates
}

// Forecasts from the news, and returns today's order.
pub fn Office.place_order(edit self, news: News, habits: Habits) -> Crates {
  spec parts = by_pace(habits.pace, 3, 5, 10)
  claim result == @plan.order() and @plan.pace == habits.pace
  claim (@plan.stock, @plan.on_order, @plan.owes) == (old @stock, old @on_order, news.owes)
  claim @on_order == old @on_order + result and @stock == old @stock

  // Its wire will carry the demand that it heard, and not its order.
  claim @heard == news.demand

  // The forecast goes a third, a fifth or a tenth of the way toward that demand, to within a
  // hundredth of a crate.
  claim (parts * (@forecast - old @forecast) - (100 * news.demand - old @forecast)).abs() < parts

  // Rounding never takes it away from the demand, or past it.
  claim min(old @forecast, 100 * news.demand) <= @forecast <= max(old @forecast, 100 * news.demand)

  // It orders from that forecast, to the nearest crate.
  claim (100 * @plan.forecast - @forecast).abs() <= 50

  // Its trust goes 0.1 of a day toward the real round trip, or all the way if that's nearer.
  claim @trusted_trip
    == (100 * news.round_trip).clamp(old @trusted_trip - 10, old @trusted_trip + 10)

  // So does the cover that it aims for, toward the one that's chosen.
  claim @aimed_cover
    == (100 * habits.cover.days).clamp(old @aimed_cover - 10, old @aimed_cover + 10)

  // To the nearest crate, it wants its forecast for each day of that trip but today, and of that
  // cover. So what it has, owes or has ordered makes no difference to what it wants.
  claim (10_000 * @plan.wanted - @forecast * (@trusted_trip - 100 + @aimed_cover)).abs() <= 5_000

  @heard = news.demand
  @forecast += (news.demand * 100 - @forecast) / habits.pace.memory_days
  @trusted_trip += (news.round_trip * 100 - @trusted_trip).clamp(-trust_per_day, trust_per_day)
  @aimed_cover += (habits.cover.days * 100 - @aimed_cover).clamp(-cover_per_day, cover_per_day)
  @plan = Plan {
    forecast: (@forecast + 50) / 100,
    wanted: wanted_for(@forecast, @trusted_trip, @aimed_cover),
    stock: @stock,
    on_order: @on_order,
    owes: news.owes,
    pace: habits.pace,
  }

  @on_order += @plan.order()
  @plan.order()
}

pub spec fn Office.after_ordering(self, news: News, habits: Habits) -> Office {
  opaque

  var office = self
  _ = office.place_order(news, habits)
  office
}

// Late deliveries never make a site order the same crates again: however its crates are split
// between its shelves and its road, it orders the same, and with more of them it orders no more.
// Two offices with the same total meet this both ways round, so their orders are equal.
pub proof fn no_crate_is_ordered_twice(one: Office, other: Office, news: News, habits: Habits) {
  require other == one.with_counts(other.stock, other.on_order)
  require one.stock + one.on_order <= other.stock + other.on_order
  claim order_from(other, news, habits) <= order_from(one, news, habits)
}

fn order_from(office: Office, news: News, habits: Habits) -> Crates {
  var ordering = copy office
  ordering.place_order(news, habits)
}
