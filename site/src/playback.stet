// The rules move a day at a time, and the picture glides between. This has how far it has got.
import shading { mix }
import ./rules/chain { Chain }
import ./rules/economy { Economy }
import ./rules/lane { Crates, Lane, Steps }
import ./rules/network { Place }

// A slip or a load as it's drawn. `ahead` is the share of its road that it has still to go.
pub data Traveler { crates: Crates, ahead: F32 }

// One road's travelers, in the same order as the parcels in its lanes.
pub data Traffic { slips: List<Traveler>, trucks: List<Traveler> }

// `phase` is how much of the day has gone, from 0 up to 1.
pub type Playback { pub readonly phase: F32 }

pub fn Playback.new() -> Playback { Playback { phase: 0 } }

pub fn Playback.traffic_to(self, buyer: Place, chain: Chain) -> Traffic {
  road = chain.at(buyer).road
  Traffic {
    slips: travelers_in(road.slips, road.grade.slip_pace(), @phase),
    trucks: travelers_in(road.trucks, road.grade.crate_pace(), @phase),
  }
}

fn travelers_in(way: Lane, pace: Steps, phase: F32) -> List<Traveler> {
  way.parcels.map(parcel => Traveler {
    crates: parcel.crates,
    ahead: mix(F32(parcel.steps_left), F32(max(parcel.steps_left - pace, 0)), phase) / lane.length,
  })
}

// Moves on to a later phase of the same day.
pub fn Playback.glide_to(edit self, phase: F32) { @phase = phase }

// Plays out the rest of the day, and starts the next.
pub fn Playback.pass_day(edit self, edit economy: Economy) {
  economy.pass_day()
  @phase = 0
}
