// A world and its picture. Time is in sixtieths of a day.
data Show { economy: Economy, playback: Playback, time: Int = 0 }

fn opening_show() -> Show {
  economy = Economy.opening()
  Show { playback: Playback(economy.chain), economy }
}

// Something that's drawn, with the days that the rules give it until it arrives.
data Sighting { ahead: F32, days_left: F32 }

// What's drawn in each lane of each road, which has to be just what the rules have there.
fn Show.lanes(self) -> List<List<Sighting>> {
  var lanes = List<List<Sighting>>()
  for buyer in Place.all {
    (road, traffic) = (@economy.chain.at(buyer).road, @playback.traffic_to(buyer))
    lanes.push(sightings(traffic.slips, road.slips, road.grade.slip_pace(), @playback.phase))
    lanes.push(sightings(traffic.trucks, road.trucks, road.grade.crate_pace(), @playback.phase))
  }

  lanes
}

fn sightings(travelers: [Traveler], way: Lane, pace: Steps, phase: F32) -> List<Sighting> {
  expect travelers.map(traveler => traveler.crates) == way.parcels.map(parcel => parcel.crates)
  List.filled_by(travelers.size, k => {
    var mornings = 1
    while mornings * pace < way.parcels[k].steps_left { mornings += 1 }
    Sighting { ahead: travelers[k].ahead, days_left: F32(mornings) - phase }
  })
}

fn Show.places(self) -> List<List<F32>> {
  @lanes().map(seen => seen.map(sighting => sighting.ahead))
}

fn Show.rebuild_road(edit self, buyer: Place) {
  before = @places()
  @economy.rebuild_road(buyer)
  expect @places() == before
}

// It's no further back, isn't there early, and has gone no faster than the whole road would need.
fn expect_went_on(before: Sighting, after: Sighting) {
  expect 0 < after.ahead <= before.ahead
  expect before.ahead - after.ahead <= 1 - after.days_left / before.days_left + 0.0001
}

fn Show.glide_to(edit self, phase: F32) {
  before = @lanes()
  @playback.glide_to(phase, @economy.chain)
  for way, seen in @lanes() {
    for k, sighting in seen {
      expect_went_on(before[way][k], sighting)
      expect k == 0 or seen[k - 1].ahead <= sighting.ahead
    }
  }
}

// What the rules deliver has reached the end, the rest carries on, and what's new is at the start.
fn Show.pass_day(edit self) {
  @glide_to(0.99999)
  before = @lanes()
  @playback.pass_day(edit @economy)
  for way, seen in @lanes() {
    expect before[way].all(sighting => sighting.days_left > 1 or sighting.ahead < 0.001)
    staying = before[way].filter(sighting => sighting.days_left > 1)
    for k, sighting in staying { expect_went_on(sighting, seen[k]) }
    expect seen[staying.size..].all(sighting => sighting.ahead == 1)
  }
}

fn Show.play(edit self, sixtieths: Int) {
  for _ in 0..(@time % 60 + sixtieths) / 60 { @pass_day() }
  @time += sixtieths
  @glide_to(F32(@time % 60) / 60)
}

test "the South Warehouse's slip and trucks go on from where they were when its highway goes" {
  var show = opening_show()
  for _ in 0..2 { show.rebuild_road(:south_warehouse) }
  show.play(20 * 60 + 54)
  traffic = show.playback.traffic_to(:south_warehouse)
  expect traffic.slips.size == 1 and traffic.slips[0].crates > 0 and traffic.trucks.size == 2
  show.rebuild_road(:south_warehouse)
  for _ in 0..4 * 60 { show.play(1) }
}

// The south opens in a glut, so some of these roads have orders of none, and days with no truck.
type Buyer = Place where it is :corner_shop | :quay_depot | :south_warehouse | :north_factory
type Sixtieths = Int where 0 <= it <= 75
data Turn { rebuilt: List<Buyer>, played: Sixtieths } where rebuilt.size <= 4
type Turns = List<Turn> where it.size <= 24

test "whenever roads are rebuilt, traffic goes only onward, never jumps, and arrives on its day" (
  turns: Turns,
) {
  var show = opening_show()
  for turn in turns {
    for buyer in turn.rebuilt { show.rebuild_road(buyer) }
    show.play(turn.played)
  }

  show.play(4 * 60)
}

test "on a road that's left alone, traffic keeps an even pace" {
  var show = opening_show()
  for _ in 0..60 {
    show.play(7)
    for way, seen in show.lanes() {
      grade = show.economy.chain.at(Place.all[way / 2]).road.grade
      journey = F32(if way % 2 == 0 { grade.slip_days } else { grade.crate_days })
      for sighting in seen {
        expect sighting.ahead.is_near(sighting.days_left / journey, 0.0001)
      }
    }
  }
}
