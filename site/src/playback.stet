// The rules move a day at a time, and the picture glides between. This has how far it has got.
import ./rules/chain { Chain }
import ./rules/economy { Economy }
import ./rules/lane { Crates, Lane, Parcel, Steps }
import ./rules/network { Place }

// A slip or a load as it's drawn. `ahead` is the share of its road that it has still to go.
pub data Traveler { crates: Crates, ahead: F32 }

// One road's travelers, in the same order as the parcels in its lanes.
pub data Traffic { slips: List<Traveler>, trucks: List<Traveler> }

// `phase` is how much of the day has gone, from 0 up to 1. Only time moves a traveler, so it stays
// where it's drawn when its road is rebuilt.
pub type Playback { pub readonly phase: F32, roads: List<Traffic> }

// The start of the chain's latest day.
pub fn Playback.new(chain: Chain) -> Playback {
  roads = Place.all.map(buyer => Traffic {
    slips: travelers_in(chain.at(buyer).road.slips),
    trucks: travelers_in(chain.at(buyer).road.trucks),
  })

  Playback { phase: 0, roads }
}

fn travelers_in(way: Lane) -> List<Traveler> { way.parcels.map(traveler_for) }

fn traveler_for(parcel: Parcel) -> Traveler {
  Traveler { crates: parcel.crates, ahead: F32(parcel.steps_left) / lane.length }
}

pub fn Playback.traffic_to(self, buyer: Place) -> read Traffic { @roads[Int(buyer)] }

// Moves on to a later phase of the same day.
pub fn Playback.glide_to(edit self, phase: F32, chain: Chain) {
  for buyer in Place.all {
    road = chain.at(buyer).road
    edit traffic = @roads[Int(buyer)]
    glide(edit traffic.slips, road.slips, road.grade.slip_pace(), @phase, phase)
    glide(edit traffic.trucks, road.trucks, road.grade.crate_pace(), @phase, phase)
  }

  @phase = phase
}

// Each traveler spreads what's ahead of it evenly over the time until the rules deliver it. So
// after roadworks it dawdles or hurries, and it has nothing ahead just when it arrives.
fn glide(edit travelers: List<Traveler>, way: Lane, pace: Steps, from: F32, to: F32) {
  for k, parcel in way.parcels {
    arrival = F32(parcel.steps_left.ceil_div(pace))
    travelers[k].ahead *= (arrival - to) / (arrival - from)
  }
}

// Plays out the rest of the day, and starts the next.
pub fn Playback.pass_day(edit self, edit economy: Economy) {
  @glide_to(1, economy.chain)
  economy.pass_day()
  @phase = 0
  for buyer in Place.all {
    road = economy.chain.at(buyer).road
    edit traffic = @roads[Int(buyer)]
    turn_over(edit traffic.slips, road.slips)
    turn_over(edit traffic.trucks, road.trucks)
  }
}

// Those that have arrived leave the road, and those that set out this morning join it.
fn turn_over(edit travelers: List<Traveler>, way: Lane) {
  travelers.retain(traveler => traveler.ahead > 0)
  for parcel in way.parcels[travelers.size..] { travelers.push(traveler_for(parcel)) }
}
