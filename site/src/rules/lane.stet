// One direction of a road. Order slips and loads of crates both travel this way.

pub type Crates = Int where it >= 0

// A lane is this many steps long, which a journey of one, two, three or four days divides evenly.
pub const length = 12

pub type Steps = Int where 1 <= it <= length

// A load of crates, or a slip that asks for that many, which may be none.
pub data Parcel { crates: Crates, steps_left: Steps }

// Its parcels are in the order in which they were sent.
pub type Lane { pub readonly parcels: List<Parcel>, pub readonly load: Crates }
  claim @load == @parcels.sum(parcel => parcel.crates)

// A lane onto which the same parcel has been sent every day, for a journey of this many days.
pub fn Lane.steady(crates: Crates, days: Steps) -> Lane {
  parcels = List.filled_by(days, day => Parcel { crates, steps_left: (day + 1) * length / days })
  Lane { load: crates * days, parcels }
}

// The total of the parcels that are within a day of the end.
pub spec fn Lane.due(self, pace: Steps) -> Int {
  @parcels.sum(parcel => if parcel.steps_left <= pace { parcel.crates } else { 0 })
}

// The other parcels, a day further on.
pub spec fn Lane.moved_on(self, pace: Steps) -> [Parcel] {
  @parcels.flat_map(parcel => if parcel.steps_left > pace {
    [Parcel { crates: parcel.crates, steps_left: parcel.steps_left - pace }]
  } else {
    []
  })
}

// What sets out when this many crates are sent. It has the whole lane to go.
pub spec fn setting_out(crates: Crates) -> [Parcel] { [Parcel { crates, steps_left: length }] }

pub fn Lane.send(edit self, crates: Crates) {
  claim @load == old @load + crates
  claim @parcels == old @parcels + setting_out(crates)

  @parcels.push(Parcel { crates, steps_left: length })
  @load += crates
}

// Moves every parcel along, and returns the total of those that reach the end.
pub fn Lane.advance(edit self, pace: Steps) -> Crates {
  // Nothing falls off on the way, and nothing arrives before it has gone the whole distance.
  claim @load + result == old @load
  claim result == old @due(pace)
  claim @parcels == old @moved_on(pace)

  var arrived = 0, moving = List<Parcel>()
  for parcel in @parcels {
    if parcel.steps_left <= pace {
      arrived += parcel.crates
    } else {
      moving.push(Parcel { ..parcel, steps_left: parcel.steps_left - pace })
    }
  }

  @parcels = moving
  @load -= arrived
  arrived
}
