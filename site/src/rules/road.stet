// The road between a buyer and its supplier. An order goes up it as a slip, waits at the top as a
// debt for as long as it has to, and comes back down as crates.
import ./lane { Crates, Lane, Parcel, Steps }

// A factory has no supplier, so its road is the production line from its own works.
pub table Grade | title: Str        | slip_days: Steps | crate_days: Steps {
  track         | "Winding track"   | 3                | 4
  paved         | "Paved road"      | 2                | 3
  highway       | "Highway"         | 1                | 2
  line          | "Production line" | 1                | 4
}

pub fn Grade.round_trip(self) -> Int { @slip_days + @crate_days }
pub fn Grade.slip_pace(self) -> Steps { lane.length / @slip_days }
pub fn Grade.crate_pace(self) -> Steps { lane.length / @crate_days }

pub proof fn a_journey_takes_its_stated_days(grade: Grade) {
  claim grade.slip_pace() * grade.slip_days == lane.length
  claim grade.crate_pace() * grade.crate_days == lane.length
}

// A highway goes back to being a track, so that every experiment can be undone.
pub table rebuilt(grade: Grade) -> Grade {
  :track   => :paved
  :paved   => :highway
  :highway => :track
  :line    => :line
}

// `newest_order` is the figure on the newest slip that has reached the supplier, and `owed` is all
// that the supplier has been asked for and hasn't sent.
pub type Road {
  pub readonly grade: Grade,
  pub readonly slips: Lane,
  pub readonly newest_order: Crates,
  pub readonly owed: Crates = 0,
  pub readonly trucks: Lane,
}

// A road that has carried the same trade every day.
pub fn Road.steady(grade: Grade, daily: Crates) -> Road {
  claim result.grade == grade and result.owed == 0

  Road {
    grade,
    slips: Lane.steady(daily, grade.slip_days),
    newest_order: daily,
    trucks: Lane.steady(daily, grade.crate_days),
  }
}

// All that the buyer has ordered and not yet received.
pub spec fn Road.outstanding(self) -> Int { @slips.load + @owed + @trucks.load }

// The orders that will reach the supplier on the coming day, and the crates that will reach the
// buyer.
pub spec fn Road.orders_due(self) -> Int { @slips.due(@grade.slip_pace()) }
pub spec fn Road.crates_due(self) -> Int { @trucks.due(@grade.crate_pace()) }

// The newest order that will have reached the supplier by then.
pub spec fn Road.newest_order_due(self) -> Crates {
  arriving = @slips.parcels.filter(slip => slip.steps_left <= @grade.slip_pace())
  arriving.last()?.crates else @newest_order
}

// An order of none goes in the post like any other, so that the supplier hears of it in its turn.
pub fn Road.post(edit self, order: Crates) {
  claim @outstanding() == old @outstanding() + order

  @slips.send(order)
}

// No truck sets out empty.
spec fn truck_for(crates: Crates) -> [Parcel] {
  if crates > 0 { lane.setting_out(crates) } else { [] }
}

// All that has changed is that some of the debt has set out on one new truck.
pub spec fn Road.has_shipped_since(self, before: Road) -> Bool {
  @owed <= before.owed
    and @trucks.parcels == before.trucks.parcels + truck_for(before.owed - @owed)
    and @trucks.load == before.trucks.load + before.owed - @owed
    and (@grade, @slips, @newest_order) == (before.grade, before.slips, before.newest_order)
}

pub fn Road.ship(edit self, crates: Crates) {
  proved require crates <= @owed
  claim @has_shipped_since(old self) and @owed == old @owed - crates
  claim @outstanding() == old @outstanding()

  @owed -= crates
  if crates > 0 { @trucks.send(crates) }
}

// Each end has got just what was within a day of it, and the rest has gone a day's journey.
pub spec fn Road.has_traveled_since(self, before: Road) -> Bool {
  @grade == before.grade
    and @newest_order == before.newest_order_due()
    and @owed == before.owed + before.orders_due()
    and @trucks.load == before.trucks.load - before.crates_due()
    and @slips.parcels == before.slips.moved_on(@grade.slip_pace())
    and @trucks.parcels == before.trucks.moved_on(@grade.crate_pace())
}

// Moves the traffic on by a day, and returns the crates that reach the buyer.
pub fn Road.travel(edit self) -> Crates {
  claim @outstanding() + result == old @outstanding()
  claim @has_traveled_since(old self) and result == old @crates_due()

  for slip in @slips.parcels {
    if slip.steps_left <= @grade.slip_pace() { @newest_order = slip.crates }
  }

  @owed += @slips.advance(@grade.slip_pace())
  @trucks.advance(@grade.crate_pace())
}

// A whole day has passed, in which the buyer posted this order.
pub spec fn Road.is_a_day_on_from(self, before: Road, order: Crates) -> Bool {
  shipped = before.owed + before.orders_due() - @owed
  @grade == before.grade
    and @slips.parcels == before.slips.moved_on(@grade.slip_pace()) + lane.setting_out(order)
    and @newest_order == before.newest_order_due()
    and 0 <= shipped <= @trucks.load
    and @trucks.parcels == before.trucks.moved_on(@grade.crate_pace()) + truck_for(shipped)
}

// The traffic stays where it is, and goes on at the new pace. So on a quicker road, several days'
// slips arrive together, and on a slower one there are mornings with none.
pub fn Road.rebuild(edit self) { @grade = rebuilt(@grade) }
