// What has happened lately, for the charts. No site ever reads this.
import ./chain { Chain }
import ./network { Place, Tier }

pub const kept_days = 480

// Swings are measured over this many days. One whip fits in that, and the one before it has gone.
pub const recent_days = 60

// The stages that demand passes through: the public, and then each tier.
pub table Stage | title: Str         | tier: Tier? {
  customers     | "Customers buy"    | none
  shops         | "Shops order"      | :shop
  depots        | "Depots order"     | :depot
  warehouses    | "Warehouses order" | :warehouse
  factories     | "Factories make"   | :factory
}

// `net_stock` is each place's stock less its debts. The other two have how many more crates than
// usual each stage asked for, in the real chain and in one with no wires or roadworks.
pub data Day { net_stock: List<Int>, surge: List<Int>, untouched_surge: List<Int> }

pub type History { pub readonly days: List<Day> }

pub fn History.new() -> History { History { days: [] } }

pub fn History.record(edit self, chain: Chain, untouched: Chain) {
  if @days.size == kept_days { _ = @days.remove(0) }
  @days.push(Day {
    net_stock: Place.all.map(place => chain.at(place).office.stock - chain.owed_by(place)),
    surge: Stage.all.map(stage => surge_of(chain, stage)),
    untouched_surge: Stage.all.map(stage => surge_of(untouched, stage)),
  })
}

fn surge_of(chain: Chain, stage: Stage) -> Int {
  Place.all.filter(place => place.tier == (stage.tier else Tier.shop)).sum(place => {
    site = chain.at(place)
    asked = if stage == :customers { site.till.today } else { site.office.plan.order() }
    asked - place.usual_trade()
  })
}

fn History.recent(self) -> [Day] { @days[max(@days.size - recent_days, 0)..] }

pub fn History.surges(self, stage: Stage) -> List<Int> {
  @recent().map(day => day.surge[Int(stage)])
}

pub fn History.untouched_surges(self, stage: Stage) -> List<Int> {
  @recent().map(day => day.untouched_surge[Int(stage)])
}

// The gap between the busiest day and the quietest.
pub fn swing(surges: [Int]) -> Int { (surges.max() else 0) - (surges.min() else 0) }

expect swing([3, -4, 9, 0]) == 13
expect swing([]) == 0
