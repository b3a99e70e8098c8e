// What has happened lately, for the charts. No site ever reads this.
import ./chain { Chain }
import ./network { Firm, Place, Scope, Tier }

pub const kept_days = 480

// Swings are measured over this many days. One whip fits in that, and the one before it has gone.
pub const recent_days = 60

// The stages that demand passes through: the public, and then each tier.
pub table Stage | title: Str         | tier: Tier? {
  customers     | "Customers buy"    | none
  shops         | "Shops order"      | :shop
  depots        | "Depots order"     | :depot
  warehouses    | "Warehouses order" | :warehouse
  factories     | "Factories make"   | :factory
}

// How many more crates than usual each stage of each firm asked for on one day.
pub type Surges { by_firm: List<List<Int>> }

fn Surges.new(chain: Chain) -> Surges {
  Surges { by_firm: Firm.all.map(firm => Stage.all.map(stage => surge_of(chain, firm, stage))) }
}

pub fn Surges.at(self, stage: Stage, scope: Scope) -> Int {
  Firm.all.sum(firm => if scope.has(firm) { @by_firm[Int(firm)][Int(stage)] } else { 0 })
}

// `net_stock` is each place's stock less its debts. The surges are those of the real chain, and of
// one that was left alone.
pub data Day { net_stock: List<Int>, surge: Surges, untouched_surge: Surges }

pub type History { pub readonly days: List<Day> }

pub fn History.new() -> History { History { days: [] } }

pub fn History.record(edit self, chain: Chain, untouched: Chain) {
  if @days.size == kept_days { _ = @days.remove(0) }
  @days.push(Day {
    net_stock: Place.all.map(place => chain.at(place).office.stock - chain.owed_by(place)),
    surge: Surges(chain),
    untouched_surge: Surges(untouched),
  })
}

fn surge_of(chain: Chain, firm: Firm, stage: Stage) -> Int {
  firm.places().filter(place => place.tier == (stage.tier else Tier.shop)).sum(place => {
    site = chain.at(place)
    asked = if stage == :customers { site.till.today } else { site.office.plan.order() }
    asked - place.usual_trade()
  })
}

fn History.recent(self) -> [Day] { @days[max(@days.size - recent_days, 0)..] }

pub fn History.surges(self, stage: Stage, scope: Scope) -> List<Int> {
  @recent().map(day => day.surge.at(stage, scope))
}

pub fn History.untouched_surges(self, stage: Stage, scope: Scope) -> List<Int> {
  @recent().map(day => day.untouched_surge.at(stage, scope))
}

// The gap between the busiest day and the quietest.
pub fn swing(surges: [Int]) -> Int { (surges.max() else 0) - (surges.min() else 0) }

expect swing([3, -4, 9, 0]) == 13
expect swing([]) == 0
