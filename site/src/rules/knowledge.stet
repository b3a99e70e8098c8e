// The words in which `Chain.pass_day` claims that a site uses only what has reached it. They're
// kept apart from `Chain.news_for` on purpose, so that one slip can't change both.
import ./chain { Chain }
import ./debts { customers_at, orders_due_at }
import ./habits { Habits }
import ./lane { Crates }
import ./network { Place }
import ./office { News, Office }
import ./road { Grade }

// All that a site can know by the end of a day. `office` and `debt` are its own books from the
// night before. `asked` is what it's asked to hand over, and `heard` is the demand that it's told
// of.
pub spec data Knowledge {
  office: Office,
  debt: Int,
  delivered: Int,
  asked: Int,
  heard: Int,
  grade: Grade,
  habits: Habits,
}

// This has nothing from further along a road than a day's journey, and nothing from inside another
// site but the one figure that a buyer's wire carries, which is a day old.
pub spec fn knowledge_at(place: Place, last_night: Chain, demand: [Crates]) -> Knowledge {
  require demand.size == Place.all.size

  Knowledge {
    office: last_night.at(place).office,
    debt: last_night.debt(place),
    delivered: last_night.at(place).road.crates_due(),
    asked: customers_at(place, demand) + orders_due_at(place, last_night),
    heard: customers_at(place, demand) + place.buyers().sum(buyer => word_from(buyer, last_night)),
    grade: last_night.at(place).road.grade,
    habits: last_night.at(place).habits,
  }
}

pub spec fn word_from(buyer: Place, last_night: Chain) -> Int {
  site = last_night.at(buyer)
  if site.is_wired { site.office.heard } else { site.road.newest_order_due() }
}

// However many slips arrive together, and whatever is still in the post, the word from a buyer with
// no wire is the figure on one slip that has arrived: today's, or the one that was already noted.
pub proof fn only_one_order_is_heard(buyer: Place, last_night: Chain) {
  require not last_night.at(buyer).is_wired

  spec (road, word) = (last_night.at(buyer).road, word_from(buyer, last_night))
  claim word == road.newest_order or any slip in road.slips.parcels {
    slip.steps_left <= road.grade.slip_pace() and slip.crates == word
  }
}

// What would be left if every order were filled. It's negative if the site is short.
spec fn Knowledge.spare(self) -> Int { @office.stock + @delivered - @debt - @asked }

// The office once it has taken in its deliveries, and handed over all that it can.
pub spec fn Knowledge.books(self) -> Office {
  require 0 <= @delivered <= @office.on_order and @spare() <= Int.max_value()

  @office.with_counts(max(@spare(), 0), @office.on_order - @delivered)
}

pub spec fn Knowledge.news(self) -> News {
  require 0 <= @heard <= Int.max_value() and -@spare() <= Int.max_value()

  News { demand: @heard, owes: max(-@spare(), 0), round_trip: @grade.round_trip() }
}
