// One direction of a road. Order slips and loads of crates both travel this way.

pub type Crates = Int where it >= 0

// A lane is this many steps long, which a journey of one, two, three or four days divides evenly.
pub const length = 12

pub type Steps = Int where 1 <= it <= length

// A load of crates, or a slip that asks for that many.
pub data Parcel { crates: Crates, steps_left: Steps }

pub type Lane { pub readonly parcels: List<Parcel>, pub readonly load: Crates }
  claim @load == @parcels.sum(parcel => parcel.crates)

// A lane onto which the same parcel has been sent every day, for a journey of this many days.
pub fn Lane.steady(crates: Crates, days: Steps) -> Lane {
  parcels = List.filled_by(days, day => Parcel { crates, steps_left: (day + 1) * length / days })
  Lane { load: parcels.sum(parcel => parcel.crates), parcels }
}

pub fn Lane.send(edit self, crates: Crates) {
  claim @load == old @load + crates
  claim if crates > 0 {
    @parcels == old @parcels + [Parcel { crates, steps_left: length }]
  }

  if crates > 0 { @parcels.push(Parcel { crates, steps_left: length }) }
  @load += crates
}

// Moves every parcel along, and returns the total of those that reach the end.
pub fn Lane.advance(edit self, pace: Steps) -> Crates {
  // Nothing falls off on the way, and nothing arrives before it has gone the whole distance.
  claim @load + result == old @load
  claim result
    == (old @parcels).sum(parcel => if parcel.steps_left <= pace { parcel.crates } else { 0 })

  var arrived = 0, moving = List<Parcel>()
  for done, parcel in @parcels {
    invariant arrived + moving.sum(p => p.crates) == @parcels[..done].sum(p => p.crates)

    if parcel.steps_left <= pace {
      arrived += parcel.crates
    } else {
      moving.push(Parcel { ..parcel, steps_left: parcel.steps_left - pace })
    }
  }

  @parcels = moving
  @load -= arrived
  arrived
}
